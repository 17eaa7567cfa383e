import random
import test_tabs { BrowserTab, css, open_tab }

import ./helpers {
  appraise, close_early, day_1_estimates, headline, open_day_1_ledger, open_saved, progress,
  saved_day, totals,
}

with test_tabs

test "another day can be put off, or begun" {
  tab = open_day_1_ledger(day_1_estimates)
  tab.click("New day")
  expect tab.is_focused("Open the bridge")
  tab.click("Back to the ledger")
  expect totals(tab) == ["578", "690", "670", "16%", "16"]
  tab.click("Work another day")
  tab.click("Open the bridge")
  expect progress(tab) == "Cart 1 of 12"
  close_early(tab)
  expect headline(tab) == "The troll can't settle up yet."
}

test "a day ends at its ledger, though the diary was cleared at the first screen" {
  tab = open_saved([saved_day(1, [])])
  tab.click("New day")
  tab.store(:local, "diary", none)
  tab.click("Open the bridge")
  appraise(tab, day_1_estimates)
  expect tab.count(css(".twins")) == 6
}

type Move = ask_for_day | open_bridge | close_bridge | clear_storage

fn try_move(tab: BrowserTab, move: Move) {
  match move {
    :ask_for_day => if tab.is_visible("New day") { tab.click("New day") }
    :open_bridge => if tab.is_visible("Open the bridge") { tab.click("Open the bridge") }
    :close_bridge => if tab.is_visible("Close early") { close_early(tab) }
    :clear_storage => tab.store(:local, "diary", none)
  }
}

test "whatever two tabs did before, a day ends at the ledger in both" {
  set_time_limit(2m)
  var rng = random.new(1), endings = 0
  tabs = [open_tab("/"), open_tab("/")]
  for _ in 0..600 {
    tab = tabs[rng.below(2)]
    move = Move.all[rng.below(Move.all.size)]
    ends_day = move is :close_bridge and tab.is_visible("Close early")
    try_move(tab, move)
    if ends_day {
      endings += 1
      expect tabs.all(either => either.count(css(".report")) == 1)
    }
  }

  expect endings >= 30
}
