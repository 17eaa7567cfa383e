import ./shift { Estimate }

data Said { after_low: Estimate, after_high: Estimate }

// This model swaps the estimates themselves, with a bit of `swaps` for each pair.
fn gain_after(said: [Said], swaps: Int) -> Int {
  var gain = 0
  for at, pair in said {
    is_swapped = (swaps >> at) % 2 == 1
    gain += if is_swapped { pair.after_low } else { pair.after_high }
    gain -= if is_swapped { pair.after_high } else { pair.after_low }
  }

  gain
}

test "the odds match trying every way of swapping the estimates" (whole_day: [Said; 6], stop: u8) {
  said = whole_day[..Int(stop) % 7]
  totals = List.filled_by(1 << said.size, swaps => gain_after(said, swaps))
  gains = said.map(pair => Int(pair.after_high) - pair.after_low)
  expect possible_totals(gains) == totals.sorted()
  expect odds_of(gains)
    == Odds { as_good: totals.count(total => total >= totals[0]), ways: totals.size }
}

test "on a whole day, three ways in 64 are long odds, and four aren't" {
  three = odds_of([50, 50, 50, 50, 2, -3])
  expect three == Odds { as_good: 3, ways: 64 } and three.are_long()
  four = odds_of([50, 50, 50, 50, -2, -3])
  expect four == Odds { as_good: 4, ways: 64 } and not four.are_long()
}
