import ./played_day { Estimate }

data Said { after_low: Estimate, after_high: Estimate }

// This model swaps the estimates themselves, with a bit of `swaps` for each pair.
fn gain_after(said: [Said], swaps: Int) -> Int {
  var gain = 0
  for at, pair in said {
    is_swapped = (swaps >> at) % 2 == 1
    gain += if is_swapped { pair.after_low } else { pair.after_high }
    gain -= if is_swapped { pair.after_high } else { pair.after_low }
  }

  gain
}

test "the odds match trying every way of swapping the estimates" (whole_day: [Said; 6], stop: u8) {
  said = whole_day[..Int(stop) % 7]
  totals = List.filled_by(1 << said.size, swaps => gain_after(said, swaps))
  gains = said.map(pair => Int(pair.after_high) - pair.after_low)
  expect possible_totals(gains) == totals.sorted()
  expect odds_of(gains)
    == Odds { as_good: totals.count(total => total >= totals[0]), ways: totals.size }
}

test "on a whole day, three ways in 64 are long odds, and four aren't" {
  three = odds_of([50, 50, 50, 50, 2, -3])
  expect three == Odds { as_good: 3, ways: 64 } and three.are_long()
  four = odds_of([50, 50, 50, 50, -2, -3])
  expect four == Odds { as_good: 4, ways: 64 } and not four.are_long()
}

// This model tallies how many ways lead to each total.
test "the odds of five whole days match a tally of their totals" (said: [Said; 30]) {
  gains = said.map(pair => Int(pair.after_high) - pair.after_low)
  var tally = Map<Int, Int>()
  tally[0] = 1
  for gain in gains {
    var next = Map<Int, Int>()
    for total, ways in tally {
      next.get_or_insert(total + gain, 0) += ways
      next.get_or_insert(total - gain, 0) += ways
    }

    tally = next
  }

  as_good = tally.map((total, ways) => if total >= gains.sum() { ways } else { 0 }).sum()
  expect odds_of(gains) == Odds { as_good, ways: 1_073_741_824 }
}

test "the greatest gains are counted exactly" {
  expect odds_of([252; 30]).as_good == 1 and odds_of([-252; 30]).as_good == 1_073_741_824

  // That's the ways to pick 15 or more of 30.
  expect odds_of(List.filled_by(30, at => if at < 15 { 252 } else { -252 })).as_good == 614_429_672
}
