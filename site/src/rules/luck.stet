// A check on whether luck could explain the troll's gain.
//
// If his numbers did nothing, each pair's two estimates could as easily have come the other way
// round. So the real total is compared with every total that such swaps could make.

pub fn possible_totals(gains: [Int]) -> List<Int> {
  var totals: List<Int> = [0]
  for gain in gains {
    totals = totals.flat_map(total => [total + gain, total - gain])
  }

  totals.sorted()
}

pub data Odds { as_good: Int, ways: Int }

// How many of the possible totals would pay the troll at least what he got.
pub fn odds_of(gains: [Int]) -> Odds {
  totals = possible_totals(gains)
  actual = gains.sum()
  Odds { as_good: totals.count(total => total >= actual), ways: totals.size }
}

// One in twenty is the customary line.
pub fn Odds.are_long(self) -> Bool { 20 * @as_good <= @ways }

expect possible_totals([10, -3]) == [-13, -7, 7, 13]
expect odds_of([10, -3]) == Odds { as_good: 2, ways: 4 }
expect odds_of([0, 0, 0]) == Odds { as_good: 8, ways: 8 }
expect odds_of([1, 2, 3, 4, 5]).are_long()
expect not odds_of([90, 90, 90, 90]).are_long()
