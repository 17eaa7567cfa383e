import test_tabs { css }

import ../helpers { day_1_estimates, open_day_1_ledger, open_saved, saved_day, totals }

with test_tabs

test "the order of the day joins each cart to its twin" {
  tab = open_day_1_ledger(day_1_estimates[..8])
  expect tab.texts(css(".order .number")).join(" ") == "44 163 58 169 37 142 148 31 156 26 52 174"
  expect tab.texts(css(".order .high .number")).join(" ") == "163 169 142 148 156 174"
  expect tab.count(css(".order path.missed")) == 4 and tab.count(css(".order g.missed")) == 4

  // The third cart is at 84, and its twin, the seventh, is at 216.
  expect tab.attribute(css(".order path:nth-of-type(3):not(.missed)"), "d")
    == "M 84 94 A 66 32 0 0 1 216 94"
}

// These are the true worths, starting 22 under and growing 4 bolder with each cart.
test "the ledger owns that a gradual drift can tip a day" {
  bolder = [59, 58, 120, 126, 87, 125, 83, 140, 103, 141, 94, 158]
  tab = open_saved([saved_day(60, bolder, kind: :market)])
  expect tab.texts(css("h2"))
    == ["You beat the troll.", "The troll gained 40 coins merely by speaking first."]
  expect totals(tab)[3..] == ["6%", "12"]
  expect tab.texts(css(".order p")) == [
    "Here are the day's carts and his numbers. Each arc joins two twins, with at least 3 carts between them. "
      + "The high number comes first in half of the pairs, so over a whole day, raising each load's second estimate by the same amount gains him nothing. "
      + "A gradual drift can still tip a day either way.",
  ]
}
