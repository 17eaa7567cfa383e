import test_tabs { css, open_tab }

import ../helpers {
  appraise, close_early, day_1_estimates, day_77_estimates, day_77_headline, headline,
  open_day_1_ledger, open_saved, saved_day, start_day_1, totals, work,
}

with test_tabs

test "the example in README.md runs as shown" {
  tab = open_tab("/")
  work(tab, "day=77", day_77_estimates)
  expect headline(tab) == day_77_headline and totals(tab) == ["590", "718", "666", "18%", "11"]
  expect tab.texts(css(".order .number")).join(" ") == "44 169 174 142 58 52 31 37 163 148 156 26"
  expect tab.texts(css(".twins:first-child figcaption span")) == [
    "Cart 1: he shouted 44",
    "You said more, then 100",
    "Cart 9: he shouted 163",
    "You said more, then 125",
  ]
}

test "closing early counts only the completed pairs" {
  tab = start_day_1()
  appraise(tab, day_1_estimates[..8])
  close_early(tab)
  expect headline(tab) == "The troll gained 54 coins merely by speaking first."
  expect totals(tab) == ["196", "250", "230", "24%", "14"]
  expect tab.has_text(css(".left-out"), "leaves out 4 carts whose twins you didn't appraise.")
}

// After seven carts, only the second and the seventh count.
test "the miss is over the carts of completed pairs" {
  whole = open_saved([saved_day(77, day_77_estimates)])
  expect headline(whole) == day_77_headline
  expect totals(whole)[3..] == ["18%", "11"]
  expect totals(open_saved([saved_day(77, day_77_estimates[..7])]))[4] == "15"
}

test "every cart that's left out is owned up to" {
  (count, left_out) = each((7, "5 carts whose twins"), (11, "1 cart whose twin"))
  expect open_day_1_ledger(day_1_estimates[..count]).texts(css(".left-out"))
    == ["You closed early, so the ledger leaves out {left_out} you didn't appraise."]
}

test "the troll can gain nothing, or lose" {
  tab = open_day_1_ledger([100; 12])
  expect headline(tab) == "The troll gained nothing by speaking first."
  expect totals(tab) == ["600", "600", "670", "0%", "13"]
  contrary = open_day_1_ledger([100, 100, 101, 100, 100, 100, 100])
  expect headline(contrary) == "The troll lost 1 coin by opening his mouth."
  expect totals(contrary) == ["101", "100", "112", "−1%", "12"]
  expect contrary.count(css(".troll.glum")) == 1 and contrary.count(css(".coin")) == 0
}

// The two pairs are even, and their numbers are 228 apart in all. So these are pulls of −1%, 0%,
// 9%, 10%, 29% and 30%.
test "the troll's remark suits his pull" {
  (after_high, remark) = each(
    (98, "You did the opposite to spite me, didn't you?"),
    (100, "All that shouting, and for what?"),
    (121, "Hardly worth the sore throat."),
    (122, "And I never even looked in the carts."),
    (167, "And I never even looked in the carts."),
    (168, "Same time tomorrow? Please?"),
  )
  tab = open_day_1_ledger([100, 100, 100, 100, 100, 100, after_high, 100])
  expect tab.texts(css(".verdict figcaption")) == ["“{remark}”"]
}

test "the greatest gain is added up, though not all of its coins can be drawn" {
  tab = open_tab("/")
  work(tab, "day=77", [0, 252, 252, 252, 0, 0, 0, 0, 252, 252, 252, 0])
  expect headline(tab) == "The troll gained 1,512 coins merely by speaking first."
  expect totals(tab) == ["0", "1512", "666", "215%", "126"]
  expect tab.texts(css(".chance b")) == ["1 of the 64"] and tab.count(css(".coin")) == 150
}
