import test_tabs { css }

import ../helpers {
  day_1_estimates, day_77_estimates, luck_not_ruled_out, luck_ruled_out, open_day_1_ledger,
  open_repeats_of_day_1, open_saved, recent_luck, rows, saved_day,
}

with test_tabs

// The gains are 35, 30, 25, 29, 0 and -7. Swapping the last two, or not, makes 112, 112, 126
// and 126.
test "the luck of a day is counted and drawn" {
  tab = open_day_1_ledger(day_1_estimates)
  expect tab.texts(css(".chance b")) == ["4 of the 64"]
  expect tab.has_text(css(".chance p"), "That's not rare enough to rule luck out.")
  expect tab.texts(css(".chance text")) == ["−126 coins", "0", "+126 coins"]
  expect tab.count(css(".chance circle")) == 64 and tab.count(css(".as-good")) == 4
  expect tab.count(css(".as-good[cx='368']")) == 2 and tab.count(css(".as-good[cx='382']")) == 2
}

test "luck is ruled out for a player who repeats the troll, and not for one who ignores him" {
  parrot = open_day_1_ledger([44, 163, 58, 169, 37, 142, 148, 31, 156, 26, 52, 174])
  expect parrot.has_text(
    css(".chance p"),
    "1 of the 64 would leave him at least as well off. So luck is a poor",
  )
  stone = open_day_1_ledger([100; 12])
  expect stone.has_text(
    css(".chance p"),
    "64 of the 64 would leave him at least as well off. So there's no sign",
  )
}

test "a player who went against the troll isn't told that he may have pulled them" {
  contrary = open_day_1_ledger([100, 100, 130, 100, 100, 100, 100])
  expect contrary.has_text(
    css(".chance p"),
    "2 of the 2 would leave him at least as well off. So there's no sign",
  )
}

test "two days together can rule luck out" {
  days = [saved_day(77, day_77_estimates), saved_day(1, day_1_estimates)]

  // Before there were market days, a day was saved with no kind.
  older = days.map(saved => saved.replace(`"kind":"ordinary",`, ""))
  expect older.all(saved => saved.starts_with(`{"seed":`))
  tab = open_saved(each(days, older))
  expect rows(tab).map(row => row.miss) == ["16", "11"]
  expect tab.has_text(css(".history"), "with a pull of 17%.")
  expect recent_luck(tab) == luck_ruled_out("12 pairs", "4 of the 4,096")
  expect not tab.screen().lower_ascii().contains("market")
}

test "luck is checked over the latest five days with a pair, and the pull is over them all" {
  flat = [2, 3, 4].map(seed => saved_day(u32(seed), [100; 12]))
  days = [saved_day(77, day_77_estimates), saved_day(1, day_1_estimates)]
    + flat
    + [saved_day(5, [100, 100])]
  expect recent_luck(open_saved(days))
    == luck_ruled_out("30 pairs", "1,048,576 of the 1,073,741,824")
  tab = open_saved(days + [saved_day(6, [100; 12])])
  expect recent_luck(tab) == luck_not_ruled_out("30 pairs", "67,108,864 of the 1,073,741,824")
  expect tab.is_visible("Over 36 completed pairs, the troll is 240 coins up, with a pull of 6%.")
}

test "a day that was closed early counts toward the check for luck, if it has a pair" {
  short: List<Int> = day_1_estimates[..7]
  expect recent_luck(open_repeats_of_day_1([short, []]))
    == luck_not_ruled_out("1 pair", "1 of the 2")
  expect recent_luck(open_repeats_of_day_1([day_1_estimates, short, short, short, short, short]))
    == luck_ruled_out("5 pairs", "1 of the 32")
}
