import test_tabs { BrowserTab, css, open_tab }

import ./helpers {
  appraise, close_early, day_77, day_one, market_77, open_saved, progress, saved_day, saved_diary,
}

with test_tabs

const day_a = saved_day(77, day_77)
const day_b = saved_day(1, day_one)
const day_m = saved_day(77, market_77, kind: :market)

const ledger_a = "The troll gained 128 coins merely by speaking first."
const ledger_b = "The troll gained 112 coins merely by speaking first."
const no_pair = "The troll can't settle up yet."

const used = "You've already had this link's day, and it can't be worked again."
const used_at_gate = used + " Opening the bridge deals different carts."

fn has_notice(tab: BrowserTab) -> Bool { tab.screen().contains("already had") }

fn remove_shown(tab: BrowserTab) {
  tab.click("Remove this day")
  tab.click("Remove it")
}

test "a link to a saved day shows its ledger with a notice, until another day is picked" {
  tab = open_saved([day_a, day_b])
  tab.visit("/?day=77")
  expect tab.is_visible(ledger_a) and tab.is_visible(used)
  expect tab.texts(css(".history td button")) == ["Day 2", "Day 1"]
  tab.click("Day 1")
  expect tab.is_visible(ledger_a) and tab.is_visible(used)
  tab.click("Day 2")
  expect tab.is_visible(ledger_b) and not has_notice(tab)
  tab.click("Day 1")
  expect tab.is_visible(ledger_a) and not has_notice(tab)
  tab.visit("/?market=77")
  expect tab.count(css(".invitation")) == 1 and not has_notice(tab)
}

test "a link to a removed day shows the first screen, and says that the carts will differ" {
  others: List<Text> = each([], [day_a])
  tab = open_saved(others + [day_m])
  remove_shown(tab)
  tab.visit("/?market=77")
  expect tab.is_visible(used_at_gate) and tab.count(css(".invitation")) == 0
  tab.click("Open the bridge")
  expect progress(tab) == "Cart 1 of 12" and not has_notice(tab)
  close_early(tab)
  tab.reload()
  expect tab.is_visible(no_pair) and not has_notice(tab)
}

test "a link's day has no notice when it's just been worked, and a day under way comes first" {
  set_time_limit(2m)
  tab = open_tab("/?day=77")
  tab.click("Open the bridge")
  appraise(tab, day_77)
  tab.reload()
  expect tab.is_visible(ledger_a) and not has_notice(tab)
  tab.click("Work another day")
  tab.click("Open the bridge")
  appraise(tab, [100, 100, 100])
  tab.visit("/?day=77")
  expect progress(tab) == "Cart 4 of 12" and not has_notice(tab)
  close_early(tab)
  for _ in 0..2 {
    expect tab.is_visible(no_pair) and not has_notice(tab)
    tab.reload()
  }
}

test "removing the link's day takes the notice away" {
  tab = open_saved([day_a, day_b])
  tab.visit("/?day=77")
  remove_shown(tab)
  expect tab.is_visible(ledger_b) and not has_notice(tab)
}

test "a tab that slept at an invitation owns up to a day that's been had meanwhile" {
  (latest, notice) = each(
    (saved_diary([day_a, day_b]), used),
    (saved_diary([day_b]).replace("[]", `[{"kind":"ordinary","seed":77}]`), used_at_gate),
  )
  tab = open_tab("/?day=77")
  is_heard = each(true, false)
  tab.store(:local, "diary", latest, is_heard: is_heard)
  if not is_heard { tab.click("Open the bridge") }
  expect tab.is_visible(notice) and tab.is_visible(ledger_a) == (notice == used)
  expect tab.stored(:local, "diary") == latest
}
