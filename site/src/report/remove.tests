import random
import test_tabs { BrowserTab, css, open_tab }

import ../helpers {
  appraise, close_early, day_1_estimates, day_1_headline, day_77_estimates, day_77_headline,
  luck_not_ruled_out, luck_ruled_out, market_77_worths, market_score, no_pair_headline, open_saved,
  recent_luck, remove_shown, rows, saved_day, saved_day_1, saved_day_77, saved_diary,
  saved_market_77, work,
}

with test_tabs

fn ask_about(tab: BrowserTab, day_name: Str) {
  tab.click(day_name)
  tab.click("Remove this day")
}

fn is_asking(tab: BrowserTab) -> Bool { tab.is_visible("Remove this day?") }

fn gains(tab: BrowserTab) -> List<Text> { rows(tab).map(row => "{row.day}: {row.coins}") }

fn has_overall(tab: BrowserTab, pull: Str, pairs: Int) -> Bool {
  tab.has_text(css(".history"), "Over {pairs} completed pairs,")
    and tab.has_text(css(".history"), "with a pull of {pull}.")
}

fn open_spoiled() -> BrowserTab {
  slipped = market_77_worths[..7] + [13] + market_77_worths[8..]
  open_saved([saved_day_77, saved_day(77, slipped, kind: :market), saved_day_1])
}

test "keeping a day, or dismissing the question, changes nothing" {
  tab = open_spoiled()
  expect has_overall(tab, "5%", 18) and market_score(tab) == ["Market days won: 0 of 1."]
  tab.click("Day 2")
  (screen, stored) = (tab.screen(), tab.stored(:local, "diary"))
  for is_kept in [true, false, true] {
    tab.click("Remove this day")
    expect is_asking(tab) and tab.has_text(css("dialog"), "This can't be undone.")
    if is_kept { tab.click("Keep it") } else { tab.press("escape") }
    expect tab.screen() == screen and tab.stored(:local, "diary") == stored
    expect tab.attribute("Day 2", "aria-current") == "true"
  }
}

test "a removed day has no row and counts for nothing, after a reload too" {
  tab = open_spoiled()
  ask_about(tab, "Day 2")
  tab.click("Remove it")
  for _ in 0..2 {
    expect tab.is_visible(day_1_headline) and gains(tab) == ["Day 2: +112", "Day 1: +128"]
    expect has_overall(tab, "17%", 12)
    expect recent_luck(tab) == luck_ruled_out("12 pairs", "4 of the 4,096")
    expect market_score(tab).is_empty()
    tab.reload()
  }
}

test "an earlier day comes back into the check for luck" {
  tab = open_saved(
    [saved_day_77, saved_day_1] + [2, 3, 4, 5].map(seed => saved_day(u32(seed), [100; 12]))
  )
  expect recent_luck(tab) == luck_not_ruled_out("30 pairs", "67,108,864 of the 1,073,741,824")
  ask_about(tab, "Day 4")
  tab.click("Remove it")
  expect recent_luck(tab) == luck_ruled_out("30 pairs", "1,048,576 of the 1,073,741,824")
  expect has_overall(tab, "7%", 30)
  expect rows(tab).map(row => row.miss) == ["17", "11", "12", "16", "11"]
}

test "market days leave the record as they're removed" {
  tab = open_saved([saved_day_77, saved_market_77, saved_day(5, [100; 12], kind: :market)])
  expect market_score(tab) == ["Market days won: 1 of 2."]
  remove_shown(tab)
  expect tab.is_visible("You beat the troll.") and market_score(tab) == ["Market days won: 1 of 1."]
  expect has_overall(tab, "9%", 12)
  remove_shown(tab)
  expect tab.is_visible(day_77_headline)
    and tab.count(css(".history")) == 0
    and market_score(tab).is_empty()
  tab.click("Work another day")
  expect tab.texts(css(".kinds button")) == ["Ordinary day", "Market day"]
  expect tab.texts(css(".kinds [aria-pressed=true]")) == ["Ordinary day"]
}

test "removing the only day leaves a newcomer's first screen" {
  set_time_limit(2m)
  tab = open_tab("/")
  newcomer = tab.screen()
  tab.visit("/?day=77")
  tab.click("A stare 8s")
  tab.click("Open the bridge")
  appraise(tab, day_77_estimates, glimpse: 8s)
  tab.visit("/")
  remove_shown(tab)
  for _ in 0..2 {
    expect tab.screen() == newcomer and tab.texts(css("[aria-pressed=true]")) == ["A look 4s"]
    expect tab.count(css(".kinds, .bar button, [role=alert]")) == 0
    tab.reload()
  }

  tab.click("Open the bridge")
  appraise(tab, day_1_estimates)
  tab.click("Work another day")
  tab.click("Open the bridge")
  appraise(tab, day_1_estimates)
  expect rows(tab).map(row => row.day) == ["Day 2", "Day 1"]
  expect tab.has_text(css(".history"), "Over 12 completed pairs,")
}

test "a day with no pair can be removed, once it's closed" {
  set_time_limit(2m)
  tab = open_tab("/")
  work(tab, "day=77", day_77_estimates)
  tab.click("Work another day")
  tab.click("Open the bridge")
  appraise(tab, [100, 100])
  expect not tab.is_visible("Remove this day")
  close_early(tab)
  expect tab.is_visible(no_pair_headline)
  remove_shown(tab)
  expect tab.is_visible(day_77_headline) and tab.count(css(".history")) == 0
}

test "when two tabs ask about the same day, only that day is removed" {
  tabs = [open_saved([saved_day_77, saved_market_77, saved_day_1]), open_tab("/")]
  for tab in tabs { ask_about(tab, "Day 1") }
  tabs[0].click("Remove it")
  for tab in tabs {
    expect not is_asking(tab) and tab.is_visible(day_1_headline)
    expect gains(tab) == ["Day 2: +112", "Day 1 market, won: 0"] and has_overall(tab, "8%", 12)
  }
}

test "a yes from a tab that slept removes the day that it showed, or else nothing" {
  under_way = saved_day(2, [100], is_closed: false)
  (meanwhile, left): (List<Text>, List<Text>) = each(
    ([saved_market_77, saved_day_1], [saved_day_1]),
    ([saved_day_77, saved_day_1], [saved_day_77, saved_day_1]),
    ([saved_day_77], [saved_day_77]),
    (
      [saved_day_77, saved_market_77, saved_day_1, under_way],
      [saved_day_77, saved_day_1, under_way],
    ),
  )
  tab = open_saved([saved_day_77, saved_market_77, saved_day_1])
  ask_about(tab, "Day 2")
  tab.store(:local, "diary", saved_diary(meanwhile), is_heard: false)
  tab.click("Remove it")
  expect not is_asking(tab)
  expect tab.stored(:local, "diary")?.contains(`"days":[` + left.join(",") + "]") == true
}

test "a yes removes a finished day, though another tab has meanwhile said to close it" {
  first = open_saved([saved_day_77, saved_day(1, day_1_estimates[..11], is_closed: false)])
  second = open_tab("/")
  first.click("Close early")
  appraise(second, day_1_estimates[11..])
  second.click("Remove this day")
  first.click("Close the bridge")
  second.click("Remove it")
  for tab in [first, second, first, second] {
    expect tab.is_visible(day_77_headline) and tab.count(css(".history")) == 0
    tab.reload()
  }
}

test "the question goes when another tab takes its ledger away" {
  meanwhile: List<Text> = each(
    [],
    [saved_market_77, saved_day_1],
    [saved_market_77, saved_day_1, saved_day(2, day_1_estimates)],
    [saved_day_77, saved_market_77, saved_day_1, saved_day(2, [], is_closed: false)],
  )
  tab = open_saved([saved_day_77, saved_market_77, saved_day_1])
  ask_about(tab, "Day 2")
  expect is_asking(tab)
  tab.store(:local, "diary", saved_diary(meanwhile))
  expect not is_asking(tab) and tab.stored(:local, "diary") == saved_diary(meanwhile)
}

test "a tab that slept doesn't bring a removed day back when it saves" {
  awake = open_saved([saved_day_77, saved_day_1])
  remove_shown(awake)
  latest = awake.stored(:local, "diary")
  asleep = open_saved([saved_day_77, saved_day_1])
  asleep.store(:local, "diary", latest, is_heard: false)
  asleep.click("Work another day")
  asleep.click("Open the bridge")
  close_early(asleep)
  expect gains(asleep) == ["Day 2: 0", "Day 1: +128"]
}

test "a removed day's link doesn't deal it again" {
  tab = open_saved([saved_day_77, saved_market_77])
  tab.visit("/?market=77")
  remove_shown(tab)
  tab.reload()
  expect tab.is_visible(day_77_headline)
  remove_shown(tab)
  expect tab.count(css(".invitation")) == 0
  tab.visit("/?market=78")
  expect tab.count(css(".invitation")) == 1
}

test "a day can be removed from an old diary, which has no kinds and repeats a day" {
  older = saved_diary([saved_day_1, saved_day_77, saved_day_1])
    .replace(`"kind":"ordinary",`, "")
    .replace(`,"removed":[]`, "")
  tab = open_tab("/")
  tab.store(:local, "diary", older)
  tab.reload()
  remove_shown(tab)
  expect gains(tab) == ["Day 2: +128", "Day 1: +112"]
}

// The other browser has never had the days that were removed.
test "whichever days are removed, the page is what the rest would give by themselves" {
  set_time_limit(2m)
  var rng = random.new(each(1, 2))
  var days: List<Text> = [
    saved_day_77,
    saved_market_77,
    saved_day(2, day_1_estimates[..9]),
    saved_day(3, [100]),
    saved_day_1,
    saved_day(5, [100; 12], kind: :market),
    saved_day(6, market_77_worths[..11], kind: :market),
  ]
  (tab, plain) = (open_saved(days), open_tab("/", browser: "plain"))
  while days.size > 2 {
    at = rng.below(days.size)
    ask_about(tab, "Day {at + 1}")
    tab.click("Remove it")
    _ = days.remove(at)
    plain.store(:local, "diary", saved_diary(days))
    plain.reload()
    expect tab.screen() == plain.screen()
    picked = "Day {rng.below(days.size) + 1}"
    for either in [tab, plain] { either.click(picked) }
    expect tab.screen() == plain.screen()
  }
}

fn pressed(tab: BrowserTab) -> List<Text> { tab.texts(css("[aria-pressed=true]")) }

test "a first screen that's open in another tab goes by the days that are left" {
  tab = open_saved([
    saved_day_77.replace("look", "glance"), saved_market_77.replace("look", "stare"),
  ])
  (untouched, picked) = (open_tab("/"), open_tab("/"))
  for other in [untouched, picked] { other.click("New day") }
  picked.click("A look 4s")
  picked.click("Market day")
  expect pressed(untouched) == ["Market day", "A stare 8s"]
  remove_shown(tab)
  expect pressed(untouched) == ["Ordinary day", "A glance 2s"]
  expect pressed(picked) == ["Market day", "A look 4s"]
  remove_shown(tab)
  expect pressed(untouched) == ["A look 4s"] and not untouched.is_visible("Back to the ledger")
}

test "days can be kept or removed by keyboard, and a stray Enter keeps them" {
  tab = open_saved([saved_day_77, saved_day_1])
  for next in [css("h2", text: day_77_headline), "Open the bridge"] {
    tab.focus("Work another day")
    for key in ["tab", "tab", "enter"] { tab.press(key) }
    expect is_asking(tab) and tab.is_focused("Keep it")
    tab.press("enter")
    expect not is_asking(tab) and tab.is_focused("Remove this day")
    for key in ["enter", "tab", "enter"] { tab.press(key) }
    expect tab.is_focused(next)
  }
}

test "the button and its question fit a phone, either way up" {
  (width, height) = each((320, 568), (568, 320))
  tab = open_saved([saved_day_77, saved_day_1])
  tab.resize(width, height)
  expect not tab.overflows_horizontally(css("html"))

  // A click alone scrolls the button just to the window's edge, give or take part of a pixel.
  tab.focus("Remove this day")
  tab.click("Remove this day")
  for target in ["Remove this day", css("dialog"), "Keep it", "Remove it"] {
    box = tab.bounding_box(target)
    expect 0.0 <= box.x and box.x + box.width <= F64(width)
    expect 0.0 <= box.y and box.y + box.height <= F64(height)
  }
}
