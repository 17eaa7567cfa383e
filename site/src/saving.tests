import random
import test_tabs { css, open_tab, wait }

import ./helpers {
  appraise, close_early, day_1_estimates, goods_shown, has_saved, lift_tarp, open_saved, progress,
  save_unheard, saved_day, saved_diary, start_day_1, wait_for_question, write_down,
}

with test_tabs

test "an answer is saved with its own day and cart" {
  tab = open_saved([saved_day(1, [90]), saved_day(2, [100], is_closed: false)])
  appraise(tab, [110])
  expect has_saved(tab, [saved_day(1, [90]), saved_day(2, [100, 110], is_closed: false)])
}

test "a reload keeps the answers, and starts the present cart again" {
  tab = start_day_1()
  appraise(tab, [100, 110])
  wait_for_question(tab)
  tab.reload()
  expect progress(tab) == "Cart 3 of 12" and tab.count(css(".pips .done")) == 2
  wait_for_question(tab)
  expect tab.texts(css(".shout")) == ["58!"]
}

test "a twin gets the same glimpse after a reload, and the next day offers it again" {
  tab = open_tab("/?day=1")
  tab.click("A glance 2s")
  tab.click("Open the bridge")
  appraise(tab, day_1_estimates[..8])
  tab.reload()
  lift_tarp(tab)
  wait(1900ms)
  expect goods_shown(tab) == [3, 7, 6]
  wait(200ms)
  expect goods_shown(tab) == [0, 0, 0]
  close_early(tab)
  tab.click("New day")
  expect tab.texts(css("[aria-pressed=true]")) == ["Ordinary day", "A glance 2s"]
}

test "a day can be played though the browser has no room to save it" {
  tab = open_tab("/?day=1")
  tab.set_storage_full(true)
  tab.click("Open the bridge")
  appraise(tab, [100, 110])
  expect progress(tab) == "Cart 3 of 12"
}

test "the page says that it couldn't save, until there's room for the whole day again" {
  not_saved = "Your changes couldn't be saved on this device."
  tab = open_tab("/?day=77")
  tab.set_storage_full(true)
  tab.click("Open the bridge")
  appraise(tab, [100])
  expect progress(tab) == "Cart 2 of 12" and tab.screen().contains(not_saved)
  tab.set_storage_full(false)
  appraise(tab, [125])
  expect not tab.screen().contains(not_saved)
  tab.reload()
  expect progress(tab) == "Cart 3 of 12"
}

test "when two tabs are at the same cart, one answer moves them both on" {
  first = start_day_1()
  second = open_tab("/")
  wait_for_question(second)
  second.click("Less")
  second.type("Your estimate, in coins", "7")
  appraise(first, [100])
  expect progress(first) == "Cart 2 of 12" and progress(second) == "Cart 2 of 12"
  wait_for_question(second)
  second.click("Less")
  expect second.value("Your estimate, in coins") == ""
  write_down(second, "110")
  expect progress(first) == "Cart 3 of 12"
}

test "a late answer from a tab that slept doesn't land on the next cart" {
  tab = start_day_1()
  wait_for_question(tab)
  tab.click("Less")
  latest = [saved_day(1, [100], is_closed: false)]
  save_unheard(tab, latest)
  write_down(tab, "7")
  expect has_saved(tab, latest) and progress(tab) == "Cart 2 of 12"
}

test "a late answer from a tab that slept doesn't land on the same cart of the next day" {
  tab = start_day_1()
  wait_for_question(tab)
  tab.click("Less")
  latest = [saved_day(1, []), saved_day(2, [], is_closed: false)]
  save_unheard(tab, latest)
  write_down(tab, "7")
  expect has_saved(tab, latest) and not tab.is_visible("Write it down")
}

test "a yes to closing one day doesn't close the next, which another tab has begun" {
  tab = start_day_1()
  tab.click("Close early")
  latest = [saved_day(1, []), saved_day(2, [100], is_closed: false)]
  tab.store(:local, "diary", saved_diary(latest), is_heard: each(true, false))
  tab.click("Close the bridge")
  expect has_saved(tab, latest) and progress(tab) == "Cart 2 of 12"
}

test "a late answer or yes doesn't land on the market day of the same number" {
  tab = start_day_1()
  wait_for_question(tab)
  tab.click("Less")
  latest = [saved_day(1, []), saved_day(1, [], is_closed: false, kind: :market)]
  save_unheard(tab, latest)
  if each(true, false) { write_down(tab, "7") } else { close_early(tab) }
  expect has_saved(tab, latest) and not tab.is_visible("Write it down")
}

test "opening the bridge in a tab that slept joins the day that's under way" {
  tab = open_tab("/?day=1")
  latest = [saved_day(2, [100], is_closed: false)]
  save_unheard(tab, latest)
  tab.click("Open the bridge")
  expect has_saved(tab, latest) and progress(tab) == "Cart 2 of 12"
}

const notice = "Your saved days couldn't be read. "
  + "Opening the bridge starts a new diary, and the old one is set aside in this browser."

test "a diary that can't be read gives a fresh start" {
  tab = open_tab("/")
  tab.store(
    :local,
    "diary",
    `{"days":[{"seed":1,"glimpse":"look","answers":[{"guess":"more","estimate":-5}]}]}`,
  )
  tab.reload()
  tab.click("Open the bridge")
  expect progress(tab) == "Cart 1 of 12"
}

test "a saved diary that breaks the rules isn't played on, and is set aside" {
  broken: List<Text> = each(
    [saved_day(1, [100; 13])],
    [saved_day(1, [253])],
    [saved_day(1, [253], kind: :market)],
    [saved_day(1, [100], kind: :market).replace("market", "marker")],
    [saved_day(1, [100], is_closed: false), saved_day(2, [100], is_closed: false)],
  )
  tab = open_saved(broken)
  expect tab.count(css(".report")) == 0 and tab.is_visible(notice)
  tab.click("Open the bridge")
  expect progress(tab) == "Cart 1 of 12"
  expect tab.stored(:local, "diary.unread") == saved_diary(broken)
}

test "the first screen owns up to a diary that can't be read, until a new day has begun" {
  broken = [saved_day(1, day_1_estimates), saved_day(2, [253])]
  tab = open_saved(broken)
  expect tab.is_visible(notice)
  tab.reload()
  expect tab.is_visible(notice) and has_saved(tab, broken)
  tab.click("Open the bridge")
  expect progress(tab) == "Cart 1 of 12"
  expect tab.stored(:local, "diary.unread") == saved_diary(broken)
  always(
    () => not tab.is_visible(notice),
    () => {
      close_early(tab)
      tab.click("New day")
      tab.reload()
      tab.click("New day")
    },
  )
}

test "a second diary that can't be read is set aside without replacing the first" {
  tab = open_tab("/")
  for garbled in ["one", "two"] {
    tab.store(:local, "diary", garbled)
    tab.reload()
    expect tab.is_visible(notice)
    tab.click("Open the bridge")
  }

  expect tab.stored(:local, "diary.unread") == "one"
  expect tab.stored(:local, "diary.unread.2") == "two"
}

test "however a diary is damaged, the player gets either their days or a notice" {
  set_time_limit(2m)
  sound = saved_diary([saved_day(1, [100]), saved_day(2, [252])])
  var rng = random.new(1), notices = 0
  tab = open_tab("/")
  for _ in 0..40 {
    at = rng.below(sound.size)
    damaged = sound[..at] + ["", "9" + sound[at..], sound[at + 1..]][rng.below(3)]
    tab.store(:local, "diary", damaged)
    tab.reload()
    if tab.is_visible(notice) { notices += 1 }
    expect tab.is_visible(notice) == tab.is_visible("Open the bridge")
  }

  expect notices >= 20
}

test "a new player, or one whose diary is sound, isn't told of a lost diary" {
  expect not open_tab("/").is_visible(notice)
  sound: List<Text> = each([], [saved_day(1, [252])])
  tab = open_saved(sound)
  tab.visit("/?day=2")
  expect tab.is_visible("Open the bridge") and not tab.is_visible(notice)
}

test "a diary with no list of days isn't taken for an empty one" {
  damaged = saved_diary([saved_day(1, day_1_estimates)]).replace("days", "ays")
  tab = open_tab("/")
  tab.store(:local, "diary", damaged)
  tab.reload()
  expect tab.is_visible(notice)
  tab.click("Open the bridge")
  expect tab.stored(:local, "diary.unread") == damaged
}

test "the notice of a lost diary doesn't come back, though there's no room to save a new one" {
  broken = [saved_day(1, [253])]
  tab = open_saved(broken)
  tab.set_storage_full(true)
  expect tab.is_visible(notice)
  tab.click("Open the bridge")
  close_early(tab)
  tab.click("New day")
  expect tab.is_visible("Back to the ledger") and not tab.is_visible(notice)
  expect has_saved(tab, broken)
}

test "a day that's begun in one tab takes the notice of a lost diary from another" {
  first = open_saved([saved_day(1, [253])])
  second = open_tab("/")
  expect second.is_visible(notice)
  first.click("Open the bridge")
  close_early(first)
  second.click("New day")
  expect not second.is_visible(notice)
}

test "a tab that read the diary before it was damaged keeps its days, and has no notice" {
  tab = open_saved([saved_day(1, day_1_estimates)])
  tab.visit("/?day=2")
  tab.store(:local, "diary", "damaged")
  expect not tab.is_visible(notice)
  tab.click("Open the bridge")
  expect has_saved(tab, [saved_day(1, day_1_estimates), saved_day(2, [], is_closed: false)])
  expect tab.stored(:local, "diary.unread") == "damaged"
}
