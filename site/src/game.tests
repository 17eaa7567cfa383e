import random
import test_tabs { BrowserTab, css, open_tab }

import ./helpers {
  appraise, close_early, day_1_estimates, open_saved, progress, saved_day, saved_diary, start_day_1,
  wait_for_question, write_down,
}

with test_tabs

// A tab that's asleep doesn't hear what the others save.
fn save_unheard(tab: BrowserTab, latest: [Text]) {
  tab.store(:local, "diary", saved_diary(latest), is_heard: false)
}

fn has_saved(tab: BrowserTab, latest: [Text]) -> Bool {
  tab.stored(:local, "diary") == saved_diary(latest)
}

test "an answer is saved with its own day and cart" {
  tab = open_saved([saved_day(1, [90]), saved_day(2, [100], is_closed: false)])
  appraise(tab, [110])
  expect has_saved(tab, [saved_day(1, [90]), saved_day(2, [100, 110], is_closed: false)])
}

test "a late answer from a tab that slept doesn't land on the next cart" {
  tab = start_day_1()
  wait_for_question(tab)
  tab.click("Less")
  latest = [saved_day(1, [100], is_closed: false)]
  save_unheard(tab, latest)
  write_down(tab, "7")
  expect has_saved(tab, latest) and progress(tab) == "Cart 2 of 12"
}

test "nor does it land on the same cart of the next day" {
  tab = start_day_1()
  wait_for_question(tab)
  tab.click("Less")
  latest = [saved_day(1, []), saved_day(2, [], is_closed: false)]
  save_unheard(tab, latest)
  write_down(tab, "7")
  expect has_saved(tab, latest) and not tab.is_visible("Write it down")
}

test "a yes to closing one day doesn't close the next, which another tab has begun" {
  tab = start_day_1()
  tab.click("Close early")
  latest = [saved_day(1, []), saved_day(2, [100], is_closed: false)]
  tab.store(:local, "diary", saved_diary(latest), is_heard: each(true, false))
  tab.click("Close the bridge")
  expect has_saved(tab, latest) and progress(tab) == "Cart 2 of 12"
}

test "nor does an answer or a yes land on the market day of the same number" {
  tab = start_day_1()
  wait_for_question(tab)
  tab.click("Less")
  latest = [saved_day(1, []), saved_day(1, [], is_closed: false, kind: :market)]
  save_unheard(tab, latest)
  if each(true, false) { write_down(tab, "7") } else { close_early(tab) }
  expect has_saved(tab, latest) and not tab.is_visible("Write it down")
}

test "a link with both kinds is read by its ordinary day alone" {
  tab = open_tab(each("/?day=77&market=5", "/?market=5&day=77"))
  tab.click("Open the bridge")
  expect has_saved(tab, [saved_day(77, [], is_closed: false)])
  close_early(tab)
  tab.visit(each("/?day=77&market=5", "/?day=goose&market=5"))
  tab.click("New day")
  expect tab.count(css(".invitation")) == 0
}

test "opening the bridge in a tab that slept joins the day that's under way" {
  tab = open_tab("/?day=1")
  latest = [saved_day(2, [100], is_closed: false)]
  save_unheard(tab, latest)
  tab.click("Open the bridge")
  expect has_saved(tab, latest) and progress(tab) == "Cart 2 of 12"
}

test "a link's day that another tab has played meanwhile isn't dealt again" {
  tab = open_tab("/?day=1")
  latest = [saved_day(1, day_1_estimates)]
  save_unheard(tab, latest)
  tab.click("Open the bridge")
  expect has_saved(tab, latest)
  expect tab.is_visible("The troll gained 112 coins merely by speaking first.")
}

test "a day under way comes before a friend's link, which is offered afterward" {
  tab = open_saved([saved_day(2, [100], is_closed: false)])
  tab.visit("/?day=1")
  expect progress(tab) == "Cart 2 of 12"
  close_early(tab)
  tab.click("Work another day")
  tab.click("Open the bridge")
  expect has_saved(tab, [saved_day(2, [100]), saved_day(1, [], is_closed: false)])
}

test "a day ends at its ledger, though the diary was cleared at the first screen" {
  tab = open_saved([saved_day(1, [])])
  tab.click("New day")
  tab.store(:local, "diary", none)
  tab.click("Open the bridge")
  appraise(tab, day_1_estimates)
  expect tab.count(css(".twins")) == 6
}

type Move = ask_for_day | open_bridge | close_bridge | clear_storage

fn try_move(tab: BrowserTab, move: Move) {
  match move {
    :ask_for_day => if tab.is_visible("New day") { tab.click("New day") }
    :open_bridge => if tab.is_visible("Open the bridge") { tab.click("Open the bridge") }
    :close_bridge => if tab.is_visible("Close early") { close_early(tab) }
    :clear_storage => tab.store(:local, "diary", none)
  }
}

test "whatever two tabs did before, a day ends at the ledger in both" {
  set_time_limit(2m)
  var rng = random.new(1), endings = 0
  tabs = [open_tab("/"), open_tab("/")]
  for _ in 0..600 {
    tab = tabs[rng.below(2)]
    move = Move.all[rng.below(Move.all.size)]
    ends_day = move is :close_bridge and tab.is_visible("Close early")
    try_move(tab, move)
    if ends_day {
      endings += 1
      expect tabs.all(either => either.count(css(".report")) == 1)
    }
  }

  expect endings >= 30
}

test "a saved diary that breaks the rules isn't played on, and is set aside" {
  broken: List<Text> = each(
    [saved_day(1, [100; 13])],
    [saved_day(1, [253])],
    [saved_day(1, [253], kind: :market)],
    [saved_day(1, [100], kind: :market).replace("market", "marker")],
    [saved_day(1, [100], is_closed: false), saved_day(2, [100], is_closed: false)],
  )
  tab = open_saved(broken)
  expect tab.count(css(".report")) == 0 and tab.is_visible(notice)
  tab.click("Open the bridge")
  expect progress(tab) == "Cart 1 of 12"
  expect tab.stored(:local, "diary.unread") == saved_diary(broken)
}

const notice = "Your saved days couldn't be read. "
  + "Opening the bridge starts a new diary, and the old one is set aside in this browser."

test "the first screen owns up to a diary that can't be read, until a new day has begun" {
  broken = [saved_day(1, day_1_estimates), saved_day(2, [253])]
  tab = open_saved(broken)
  expect tab.is_visible(notice)
  tab.reload()
  expect tab.is_visible(notice) and has_saved(tab, broken)
  tab.click("Open the bridge")
  expect progress(tab) == "Cart 1 of 12"
  expect tab.stored(:local, "diary.unread") == saved_diary(broken)
  always(
    () => not tab.is_visible(notice),
    () => {
      close_early(tab)
      tab.click("New day")
      tab.reload()
      tab.click("New day")
    },
  )
}

test "however a diary is damaged, the player gets either their days or the notice" {
  set_time_limit(2m)
  sound = saved_diary([saved_day(1, [100]), saved_day(2, [252])])
  var rng = random.new(1), notices = 0
  tab = open_tab("/")
  for _ in 0..40 {
    at = rng.below(sound.size)
    damaged = sound[..at] + ["", "9" + sound[at..], sound[at + 1..]][rng.below(3)]
    tab.store(:local, "diary", damaged)
    tab.reload()
    if tab.is_visible(notice) { notices += 1 }
    expect tab.is_visible(notice) == tab.is_visible("Open the bridge")
  }

  expect notices >= 20
}

test "a new player sees no notice, and nor does one whose diary is sound" {
  expect not open_tab("/").is_visible(notice)
  sound: List<Text> = each([], [saved_day(1, [252])])
  tab = open_saved(sound)
  tab.visit("/?day=2")
  expect tab.is_visible("Open the bridge") and not tab.is_visible(notice)
}

test "a diary with no list of days isn't taken for an empty one" {
  damaged = saved_diary([saved_day(1, day_1_estimates)]).replace("days", "ays")
  tab = open_tab("/")
  tab.store(:local, "diary", damaged)
  tab.reload()
  expect tab.is_visible(notice)
  tab.click("Open the bridge")
  expect tab.stored(:local, "diary.unread") == damaged
}

test "the notice doesn't come back, though there's no room to save the new diary" {
  broken = [saved_day(1, [253])]
  tab = open_saved(broken)
  tab.set_storage_full(true)
  expect tab.is_visible(notice)
  tab.click("Open the bridge")
  close_early(tab)
  tab.click("New day")
  expect tab.is_visible("Back to the ledger") and not tab.is_visible(notice)
  expect has_saved(tab, broken)
}

test "a day that's begun in one tab takes the notice from another" {
  first = open_saved([saved_day(1, [253])])
  second = open_tab("/")
  expect second.is_visible(notice)
  first.click("Open the bridge")
  close_early(first)
  second.click("New day")
  expect not second.is_visible(notice)
}

test "a tab that read the diary before it was damaged keeps its days, and has no notice" {
  tab = open_saved([saved_day(1, day_1_estimates)])
  tab.visit("/?day=2")
  tab.store(:local, "diary", "damaged")
  expect not tab.is_visible(notice)
  tab.click("Open the bridge")
  expect has_saved(tab, [saved_day(1, day_1_estimates), saved_day(2, [], is_closed: false)])
  expect tab.stored(:local, "diary.unread") == "damaged"
}
