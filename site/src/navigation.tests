import random
import test_tabs { BrowserTab, css, open_tab }

import ./helpers {
  appraise, close_early, day_1_estimates, day_1_headline, day_77_headline, headline,
  no_pair_headline, open_day_1_ledger, open_saved, progress, saved_day, saved_day_1, saved_day_77,
  saved_diary, saved_market_77, totals,
}

with test_tabs

test "another day can be put off, or begun" {
  tab = open_day_1_ledger(day_1_estimates)
  tab.click("New day")
  expect tab.is_focused("Open the bridge")
  tab.click("Back to the ledger")
  expect totals(tab) == ["578", "690", "670", "16%", "16"]
  tab.click("Work another day")
  tab.click("Open the bridge")
  expect progress(tab) == "Cart 1 of 12"
  close_early(tab)
  expect headline(tab) == no_pair_headline
}

test "a day ends at its ledger, though the diary was cleared at the first screen" {
  tab = open_saved([saved_day(1, [])])
  tab.click("New day")
  tab.store(:local, "diary", none)
  tab.click("Open the bridge")
  appraise(tab, day_1_estimates)
  expect tab.count(css(".twins")) == 6
}

test "a picked day gives way to the latest when a day comes or goes, and doesn't come back" {
  at_first = [saved_day_77, saved_market_77, saved_day_1]
  meanwhile: List<Text> = each(
    [saved_day_77, saved_day_1],
    [saved_day_77, saved_day_1, saved_day(2, [])],
    at_first + [saved_day(2, [])],
  )
  tab = open_saved(at_first)
  tab.click("Day 1")
  tab.store(:local, "diary", saved_diary(meanwhile))
  expect tab.attribute("Day {meanwhile.size}", "aria-current") == "true"
  tab.store(:local, "diary", saved_diary(at_first))
  expect tab.is_visible(day_1_headline)
}

test "the first screen stays while a link's day moves up, but gives way whenever that day turns up" {
  tab = open_saved([saved_day_1, saved_day_77])
  tab.visit("/?day=77")
  tab.click("New day")
  tab.store(:local, "diary", saved_diary([saved_day_77]))
  expect tab.is_visible("Open the bridge")
  tab.store(:local, "diary", saved_diary([saved_day_1]))
  expect tab.count(css(".invitation")) == 1
  tab.store(:local, "diary", saved_diary([saved_day_77, saved_day_1]))
  expect tab.is_visible(day_77_headline)
}

type Move = ask_for_day | open_bridge | close_bridge | clear_storage

fn try_move(tab: BrowserTab, move: Move) {
  match move {
    :ask_for_day => if tab.is_visible("New day") { tab.click("New day") }
    :open_bridge => if tab.is_visible("Open the bridge") { tab.click("Open the bridge") }
    :close_bridge => if tab.is_visible("Close early") { close_early(tab) }
    :clear_storage => tab.store(:local, "diary", none)
  }
}

test "whatever two tabs did before, a day ends at the ledger in both" {
  set_time_limit(2m)
  var rng = random.new(1), endings = 0
  tabs = [open_tab("/"), open_tab("/")]
  for _ in 0..600 {
    tab = tabs[rng.below(2)]
    move = Move.all[rng.below(Move.all.size)]
    ends_day = move is :close_bridge and tab.is_visible("Close early")
    try_move(tab, move)
    if ends_day {
      endings += 1
      expect tabs.all(either => either.count(css(".report")) == 1)
    }
  }

  expect endings >= 30
}
