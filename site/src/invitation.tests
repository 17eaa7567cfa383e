// Links to a day that the player hasn't had. used_link.tests has the others.
import test_tabs { css, open_tab }

import ./helpers {
  close_early, day_1_estimates, day_1_headline, has_saved, open_day_1_ledger, open_saved, progress,
  remove_shown, save_unheard, saved_day, saved_day_77, totals,
}

with test_tabs

const invited = "Someone has sent you their day. You'll get the same carts and numbers."

test "a link invites you to a day, unless it's garbled" {
  expect open_tab("/?day=1").is_visible(invited)
  tab = open_tab(
    each("/", "/?day=", "/?day=goose", "/?day=-1", "/?day=99999999999", "/?market=", "/?market=-1")
  )
  expect tab.count(css(".invitation")) == 0
  tab.click("Open the bridge")
  expect progress(tab) == "Cart 1 of 12"
}

test "a link to a new day opens at the first screen, and one to a played day doesn't" {
  tab = open_day_1_ledger(day_1_estimates)
  tab.visit("/?day=2")
  expect tab.is_visible("Open the bridge")
  tab.visit("/?day=1")
  expect totals(tab) == ["578", "690", "670", "16%", "16"]
}

test "a link with both kinds is read by its ordinary day alone" {
  tab = open_tab(each("/?day=77&market=5", "/?market=5&day=77"))
  tab.click("Open the bridge")
  expect has_saved(tab, [saved_day(77, [], is_closed: false)])
  close_early(tab)
  tab.visit(each("/?day=77&market=5", "/?day=goose&market=5"))
  tab.click("New day")
  expect tab.count(css(".invitation")) == 0
}

test "a link's day that another tab has played meanwhile isn't dealt again" {
  tab = open_tab("/?day=1")
  latest = [saved_day(1, day_1_estimates)]
  save_unheard(tab, latest)
  tab.click("Open the bridge")
  expect has_saved(tab, latest)
  expect tab.is_visible(day_1_headline)
}

test "a day under way comes before a friend's link, which is offered afterward" {
  tab = open_saved([saved_day(2, [100], is_closed: false)])
  tab.visit("/?day=1")
  expect progress(tab) == "Cart 2 of 12"
  close_early(tab)
  tab.click("Work another day")
  tab.click("Open the bridge")
  expect has_saved(tab, [saved_day(2, [100]), saved_day(1, [], is_closed: false)])
}

test "an invitation stays in the address while another day is read and removed" {
  tab = open_saved([saved_day_77])
  tab.visit("/?market=77")
  tab.click("Back to the ledger")
  remove_shown(tab)
  expect tab.address() == "/?market=77"
  expect tab.texts(css(".invitation"))
    == ["Someone has sent you their market day. You'll get the same carts and numbers."]
}
