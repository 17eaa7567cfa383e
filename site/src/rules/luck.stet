// A check on whether luck could explain the troll's gain.
//
// If his numbers did nothing, each pair's two estimates could as easily have come the other way
// round. So the real total is compared with every total that such swaps could make.

// How many ways of keeping or swapping each pair would pay the troll at least this much.
spec fn ways_to_pay(gains: [Int], least: Int) -> Int {
  claim 0 <= result <= pow2(gains.size)

  last = gains.last() else return if least <= 0 { 1 } else { 0 }
  others = gains[..gains.size - 1]
  ways_to_pay(others, least - last) + ways_to_pay(others, least + last)
}

pub fn possible_totals(gains: [Int]) -> List<Int> {
  claim result.size == pow2(gains.size)
  claim every least: Int {
    result.count(total => total >= least) == ways_to_pay(gains, least)
  }

  claim every at in 1..result.size { result[at - 1] <= result[at] }

  var totals: List<Int> = [0]
  for done, gain in gains {
    invariant totals == unsorted_totals(gains[..done])

    totals = totals.flat_map(total => [total + gain, total - gain])
  }

  prove every least: Int {
    totals.count(total => total >= least) == ways_to_pay(gains, least)
  } by {
    each_way_has_a_total(gains, least)
  }

  totals.sorted()
}

spec fn unsorted_totals(gains: [Int]) -> [Int] {
  last = gains.last() else return [0]
  unsorted_totals(gains[..gains.size - 1]).flat_map(total => [total + last, total - last])
}

proof fn each_way_has_a_total(gains: [Int], least: Int) {
  claim unsorted_totals(gains).size == pow2(gains.size)
  claim unsorted_totals(gains).count(total => total >= least) == ways_to_pay(gains, least)

  if gains.last() is some(last) {
    each_way_has_a_total(gains[..gains.size - 1], least - last)
    each_way_has_a_total(gains[..gains.size - 1], least + last)
    each_total_splits(unsorted_totals(gains[..gains.size - 1]), last, least)
  }
}

proof fn each_total_splits(totals: [Int], gain: Int, least: Int) {
  claim totals.flat_map(total => [total + gain, total - gain]).size == 2 * totals.size
  claim totals.flat_map(total => [total + gain, total - gain]).count(total => total >= least)
    == totals.count(total => total >= least - gain) + totals.count(total => total >= least + gain)
}

// Thirty pairs have a billion ways, which is too many to list, so this counts them a pair at a
// time.
//
// The pairs that are still to come can move a total by `reach` either way, in steps of two. So
// `counts[at]` is how many ways of the pairs so far would pay at least `least - reach + 2 * at`.
fn count_ways(gains: [Int], least: Int) -> Int {
  claim result == ways_to_pay(gains, least)

  var reach = gains.sum(gain => gain.abs())
  var counts = List.filled_by(reach + 1, at => if least - reach + 2 * at <= 0 { 1 } else { 0 })
  for done, gain in gains {
    invariant reach == gains[done..].sum(later => later.abs()) and counts.size == reach + 1
    invariant every at, count in counts {
      count == ways_to_pay(gains[..done], least - reach + 2 * at)
    }

    reach -= gain.abs()
    counts = List.filled_by(reach + 1, at => counts[at] + counts[at + gain.abs()])
  }

  counts[0]
}

pub data Odds { as_good: Int, ways: Int }

// How many of the possible totals would pay the troll at least what he got.
pub fn odds_of(gains: [Int]) -> Odds {
  claim result.ways == pow2(gains.size)
  claim result.as_good == ways_to_pay(gains, gains.sum())

  // What really happened is one of the ways, so luck is never called impossible.
  claim 1 <= result.as_good <= result.ways

  // Luck is never ruled out for a troll who gained nothing, or on fewer than five pairs.
  claim if result.are_long() { gains.sum() > 0 and gains.size >= 5 }

  actual = gains.sum()
  proof keeping_all_is_a_way(gains)
  proof swapping_all_mirrors(gains, actual, actual)
  Odds { as_good: count_ways(gains, actual), ways: 1 << gains.size }
}

proof fn keeping_all_is_a_way(gains: [Int]) {
  claim ways_to_pay(gains, gains.sum()) >= 1

  if gains.size > 0 { keeping_all_is_a_way(gains[..gains.size - 1]) }
}

// Each way has a mirror image that pays the opposite, so one of the two reaches its mark.
proof fn swapping_all_mirrors(gains: [Int], mark: Int, mirror_mark: Int) {
  claim if mark + mirror_mark <= 0 {
    ways_to_pay(gains, mark) + ways_to_pay(gains, mirror_mark) >= pow2(gains.size)
  }

  if gains.last() is some(last) {
    swapping_all_mirrors(gains[..gains.size - 1], mark - last, mirror_mark + last)
    swapping_all_mirrors(gains[..gains.size - 1], mark + last, mirror_mark - last)
  }
}

// One in twenty is the customary line.
pub fn Odds.are_long(self) -> Bool {
  claim result == (100 * @as_good <= 5 * @ways)

  20 * @as_good <= @ways
}

expect possible_totals([10, -3]) == [-13, -7, 7, 13]
expect odds_of([10, -3]) == Odds { as_good: 2, ways: 4 }
expect odds_of([0, 0, 0]) == Odds { as_good: 8, ways: 8 }
expect odds_of([1, 2, 3, 4, 5]).are_long()
expect not odds_of([90, 90, 90, 90]).are_long()
