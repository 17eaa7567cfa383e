import test_tabs { BrowserTab, css, open_tab }

import ./helpers {
  appraise, close_early, day_1_estimates, day_77_estimates, goods_shown, lift_tarp,
  market_77_worths, open_saved, saved_day,
}
import ./rules/load { Good, loads_for }

with test_tabs

fn kinds_offered(tab: BrowserTab) -> List<Text> { tab.texts(css(".kinds button")) }

fn kind_chosen(tab: BrowserTab) -> List<Text> { tab.texts(css(".kinds [aria-pressed=true]")) }

fn is_decked_out(tab: BrowserTab) -> Bool { tab.count(css(".scene .bunting")) == 1 }

// Opens the bridge, closes it, and reads the kind of day from its link.
fn kind_dealt(tab: BrowserTab) -> Text {
  was_decked_out = is_decked_out(tab)
  tab.click("Open the bridge")
  expect is_decked_out(tab) == was_decked_out
  close_early(tab)
  tab.click("Copy a link for a friend")
  link = tab.copied() else panic("nothing was copied")
  expect was_decked_out == link.contains("?market=")
  link.cut('?').1?.cut('=').0 else panic("the link names no day")
}

const rules = "On market day the loads vary more, and you win by being close and unmoved."

test "the first screen doesn't show day 0's first cart before its glimpse" {
  tab = open_tab("/?day=0")
  on_show = goods_shown(tab)
  tab.click("Open the bridge")
  lift_tarp(tab)
  expect goods_shown(tab) == [6, 3, 7] and on_show != [6, 3, 7]
}

test "the goods on the first screen are those of no cart that can be dealt" {
  on_show = goods_shown(open_tab("/"))
  expect on_show.all(count => count > 0)
  for dealt in loads_for(:ordinary) + loads_for(:market) {
    expect Good.all.map(good => dealt.count(good)) != on_show
  }
}

test "until a day has a pair, there's no choice, and the next day is an ordinary one" {
  days: List<Text> = each(
    [],
    [saved_day(77, day_77_estimates[..6])],
    [saved_day(77, market_77_worths[..6], kind: :market)],
  )
  tab = open_saved(days)
  if not days.is_empty() { tab.click("Work another day") }
  expect kinds_offered(tab).is_empty() and not tab.screen().lower_ascii().contains("market")
  expect kind_dealt(tab) == "day"
}

test "a finished day brings the choice, and either kind can be begun" {
  tab = open_tab("/?day=77")
  tab.click("Open the bridge")
  appraise(tab, day_77_estimates)
  tab.click("Work another day")
  expect kinds_offered(tab) == ["Ordinary day", "Market day"]
  expect kind_chosen(tab) == ["Ordinary day"] and tab.is_visible(rules)
  tab.click("Market day")
  expect kind_dealt(tab) == "market"

  // The market day has no pair, but the earlier day does.
  tab.reload()
  tab.click("Work another day")
  expect kind_chosen(tab) == ["Market day"]
  tab.click("Ordinary day")
  expect kind_dealt(tab) == "day"
  tab.click("Work another day")
  expect kind_chosen(tab) == ["Ordinary day"]
}

test "one pair of a market day is enough for the choice" {
  tab = open_saved([saved_day(77, market_77_worths[..7], kind: :market)])
  tab.click("Work another day")
  expect kind_chosen(tab) == ["Market day"] and kind_dealt(tab) == "market"
}

test "while an invitation shows, its link decides the kind" {
  (last_played, linked) = each((Kind.market, "day"), (Kind.ordinary, "market"))
  tab = open_saved([saved_day(77, day_1_estimates, kind: last_played)])
  tab.visit("/?{linked}=77")
  expect kinds_offered(tab).is_empty() and tab.is_visible(rules) == (linked == "market")
  expect kind_dealt(tab) == linked and tab.copied() == "https://page.test/?{linked}=77"
  tab.click("Work another day")
  expect kinds_offered(tab).size == 2
}

test "the choice fits a phone, and leaves the way on in view on a laptop" {
  tab = open_saved([saved_day(77, day_77_estimates)])
  tab.click("Work another day")
  for (width, height) in [(320, 600), (844, 390), (1280, 800)] {
    tab.resize(width, height)
    expect not tab.overflows_horizontally(css("html"))
  }

  expect tab.bounding_box(css("main")).height <= 800.0
}
