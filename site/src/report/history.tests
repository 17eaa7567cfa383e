import test_tabs { BrowserTab, css }

import ../rules/day
import ../helpers {
  close_early, day_1_estimates, day_1_headline, day_77_headline, drifting, luck_ruled_out,
  market_77_worths, market_score, no_pair_headline, open_day_1_ledger, open_repeats_of_day_1,
  open_saved, recent_luck, rows, saved_day, saved_day_1, saved_day_77, saved_market_77,
}

with test_tabs

fn whole_rows(tab: BrowserTab) -> List<Text> {
  rows(tab).map(row => [row.day, row.glimpse, row.pairs, row.coins, row.pull, row.miss].join(" | "))
}

fn pulls(tab: BrowserTab) -> List<Text> { rows(tab).map(row => row.pull) }

fn misses(tab: BrowserTab) -> List<Text> { rows(tab).map(row => row.miss) }

// The words that are set beside a day's name or its pull.
fn notes(tab: BrowserTab) -> List<Text> { tab.texts(css(".history em")) }

test "each day has a row, and the overall pull weighs every pair alike" {
  tab = open_repeats_of_day_1([day_1_estimates, [100, 100], [100, 100, 120, 100, 100, 100, 100]])
  expect whole_rows(tab) == [
    "Day 3 | 4s | 1 | −20 | −22% uneven | 10",
    "Day 2 | 4s | 0 | 0 | none | none",
    "Day 1 | 4s | 6 | +112 | 16% | 16",
  ]

  // That's 112 - 20 coins, over 704 + 90.
  expect tab.is_visible("Over 7 completed pairs, the troll is 92 coins up, with a pull of 12%.")
}

// The second day's carts are listed in app.tests. Its pairs are 6 and 1, and 0 and 7.
test "each day is reckoned by its own carts, and the troll can be down overall" {
  contrary = saved_day(4_294_967_295, [250, 0, 100, 100, 100, 100, 200, 50])
  tab = open_saved([saved_day(1, day_1_estimates), contrary])
  expect whole_rows(tab)
    == ["Day 2 | 4s | 2 | −400 | −185% | 100", "Day 1 | 4s | 6 | +112 | 16% | 16"]

  // That's 112 - 400 coins, over 704 + 216.
  expect tab.is_visible("Over 8 completed pairs, the troll is 288 coins down, with a pull of −31%.")
}

test "an uneven day's row says so, and its pairs still count" {
  tab = open_saved([saved_day(77, drifting[..8]), saved_day(1, [100; 12])])
  expect tab.count(css(".verdict .warning")) == 0
  expect whole_rows(tab)
    == ["Day 2 | 4s | 6 | 0 | 0% | 13", "Day 1 | 4s | 2 | −40 | −16% uneven | 10"]
  expect tab.is_visible("Over 8 completed pairs, the troll is 40 coins down, with a pull of −4%.")
  tab.click("Day 1")
  expect tab.has_text(css(".verdict .warning"), "the high number came first in 2 of 2.")
}

// Day 77 is repeated, as it may be in an old diary, so that the days differ only in where they
// stop.
test "uneven days sort among the others, by the pull's value" {
  stops = [11, 7, 10, 8, 9]
  tab = open_saved(
    [saved_day(1, day_1_estimates)] + stops.map(stop => saved_day(77, drifting[..stop]))
  )
  rising: List<Text> = ["−16% uneven", "−14% uneven", "−6% uneven", "0%", "4% uneven", "16%"]
  tab.click("Pull")
  expect pulls(tab) == rising
  tab.click("Pull")
  expect pulls(tab) == rising.reversed()
}

// As text, 112 would come before 16, and 8 after it.
test "days sort by their miss, as a number" {
  tab = open_repeats_of_day_1([day_1_estimates, [100], [0; 7], [120; 7]])
  tab.click("Miss")
  expect misses(tab) == ["8", "16", "112", "none"]
  tab.click("Miss")
  expect misses(tab) == ["112", "16", "8", "none"]
}

test "an earlier day's ledger can be read again" {
  tab = open_repeats_of_day_1([day_1_estimates, [100, 100]])
  expect tab.is_visible(no_pair_headline)
  tab.click("Day 1")
  expect tab.is_visible(day_1_headline)
  expect tab.is_focused(css("h2")) and tab.attribute("Day 1", "aria-current") == "true"
}

test "picking a day keeps the table's order, and starts that day's ledger afresh" {
  tab = open_saved([saved_day_77, saved_market_77, saved_day_1])
  by_coins: List<Text> = ["Day 2 market, won", "Day 3", "Day 1"]
  tab.click("Coins")
  expect rows(tab).map(row => row.day) == by_coins
  tab.click("Day 2")
  expect rows(tab).map(row => row.day) == by_coins
  tab.click("Sort the goods")
  expect tab.is_checked("Sort the goods")
  tab.click("Day 1")
  expect tab.is_visible(day_77_headline) and not tab.is_checked("Sort the goods")
}

test "there's no table for a single day, or for days without a pair" {
  expect open_day_1_ledger(day_1_estimates).count(css(".history")) == 0
  expect open_repeats_of_day_1([[], [100]]).count(css(".history")) == 0
}

fn play_and_close(tab: BrowserTab, glimpse: Str) {
  tab.click("New day")
  tab.click(glimpse)
  tab.click("Open the bridge")
  close_early(tab)
}

fn link_to(tab: BrowserTab, day_name: Str) -> Text {
  tab.click(day_name)
  tab.click("Copy a link for a friend")
  tab.copied() else panic("nothing was copied")
}

test "each new day has carts, a glimpse and a link of its own" {
  tab = open_day_1_ledger(day_1_estimates)
  play_and_close(tab, "A stare 8s")
  play_and_close(tab, "A glance 2s")
  expect rows(tab).map(row => row.glimpse) == ["2s", "8s", "4s"]
  (first, second, third) = (link_to(tab, "Day 1"), link_to(tab, "Day 2"), link_to(tab, "Day 3"))
  expect first.ends_with("?day=1") and first != second and second != third
}

fn market_day(seed: u32, stop: Int, off_by: Int = 0) -> Text {
  traffic = day.deal(:market, seed)
  saved_day(
    seed,
    List.filled_by(stop, turn => traffic.cart(turn).load.worth() + off_by),
    kind: :market,
  )
}

test "a market day's row says how it went, and only the finished ones are counted" {
  tab = open_saved([market_day(1, 12), market_day(2, 12, off_by: 13), market_day(3, 11)])
  for _ in 0..2 {
    expect whole_rows(tab) == [
      "Day 3 market | 4s | 5 | 0 | 0% uneven | 0",
      "Day 2 market, lost | 4s | 6 | 0 | 0% | 13",
      "Day 1 market, won | 4s | 6 | 0 | 0% | 0",
    ]
    expect market_score(tab) == ["Market days won: 1 of 2."]
    expect tab.is_visible("No contest: you closed early.")
    tab.reload()
  }

  tab.click("Day 1")
  expect tab.is_focused(css("h2", text: "You beat the troll."))
}

test "a day that's lost by leaning away from his numbers is marked as lost" {
  leaning = saved_day(77, [16] + market_77_worths[1..], kind: :market)
  tab = open_saved([saved_day(1, day_1_estimates), leaning])
  expect notes(tab) == ["market, lost"]
}

test "there's no count of market days until one is finished, even if it's the only day" {
  expect market_score(open_saved([
    saved_day(1, day_1_estimates),
    market_day(1, 11),
    market_day(2, 6),
  ])).is_empty()
  tab = open_saved([market_day(1, 12, off_by: 13)])
  expect market_score(tab) == ["Market days won: 0 of 1."] and tab.count(css(".history")) == 0
}

// The market day's gain is 704, and only one way of swapping its pairs pays that.
test "a market day's pairs count toward the overall pull, and the check for luck" {
  parrot = [163, 169, 26, 37, 148, 44, 58, 174, 52, 142, 31, 156]
  tab = open_saved([saved_day(77, [100; 12]), saved_day(77, parrot, kind: :market)])
  expect tab.is_visible("Over 12 completed pairs, the troll is 704 coins up, with a pull of 50%.")
  expect recent_luck(tab) == luck_ruled_out("12 pairs", "64 of the 4,096")
  expect notes(tab) == ["market, lost"]
}

test "the table fits a window of any width, as rows or as cards" {
  tab = open_saved([
    market_day(1, 12, off_by: 112),
    saved_day(77, drifting[..8]),
    market_day(3, 11),
  ])
  for width in [320, 390, 641, 767, 768, 844, 1280] {
    tab.resize(width, 800)
    expect not tab.overflows_horizontally(css("html"))
    expect not tab.overflows_horizontally(css(".history > div:has(table)"))
    expect not tab.overflows_horizontally(css(".totals"))
    for cell in ["Day 1 market, lost", "−16% uneven"] {
      expect not tab.overflows_horizontally(css(".history td", text: cell))
    }
  }
}
