// The reckoning: which twins were both appraised, and how far the troll's numbers moved them apart.
import ./day { Cart, Day, Turn, cart_count, pair_count }
import ./shift { Answer, Shift }

pub data Entry { turn: Turn, cart: Cart, answer: Answer }

// A completed pair: the cart that got the low number, and the one that got the high.
pub data Twins { low: Entry, high: Entry }

pub fn Twins.first_turn(self) -> Turn { min(@low.turn, @high.turn) }

pub fn Twins.worth(self) -> Int { @low.cart.load.worth() }

// How much more the same goods were said to be worth after the high number.
pub fn Twins.gain(self) -> Int { Int(@high.answer.estimate) - @low.answer.estimate }

pub fn Twins.number_gap(self) -> Int { @high.cart.number - @low.cart.number }

spec fn was_appraised(entry: Entry, traffic: Day, answers: [Answer]) -> Bool {
  entry.turn < answers.size
    and identical(entry.answer, answers[entry.turn])
    and identical(entry.cart, traffic.cart(entry.turn))
}

pub fn completed_pairs(traffic: Day, answers: [Answer]) -> List<Twins> {
  // Each is a true pair, with the answers that were given for its own two carts.
  claim every twins in result {
    was_appraised(twins.low, traffic, answers)
      and was_appraised(twins.high, traffic, answers)
      and traffic.twin_of(twins.low.turn) == twins.high.turn
      and twins.low.cart.is_low()
      and twins.high.cart.is_high()
  }

  // No completed pair is left out, and none is counted twice.
  claim every turn in 0..pair_count {
    result.count(twins => twins.first_turn() == turn)
      == if traffic.twin_of(turn) < answers.size { 1 } else { 0 }
  }

  var found = List<Twins>()
  for turn in 0..pair_count {
    invariant every other in 0..pair_count {
      found.count(twins => twins.first_turn() == other)
        == if other < turn and traffic.twin_of(other) < answers.size { 1 } else { 0 }
    }

    if pair_at(traffic, answers, turn) is some(twins) { found.push(twins) }
  }

  found
}

fn pair_at(traffic: Day, answers: [Answer], turn: Turn) -> Twins? {
  claim (result is none) == (max(turn, traffic.twin_of(turn)) >= answers.size)
  claim if result is some(twins) { twins.first_turn() == min(turn, traffic.twin_of(turn)) }

  one = try entry_at(traffic, answers, turn)
  other = try entry_at(traffic, answers, traffic.twin_of(turn))
  if one.cart.is_low() { Twins { low: one, high: other } } else { Twins { low: other, high: one } }
}

fn entry_at(traffic: Day, answers: [Answer], turn: Turn) -> Entry? {
  Entry { turn, cart: traffic.cart(turn), answer: try answers.get(turn) }
}

pub fn pairs_of(played: Shift) -> List<Twins> {
  completed_pairs(day.deal(played.seed), played.answers)
}

// The coins that the troll gained by speaking first.
pub fn total_gain(pairs: [Twins]) -> Int {
  claim result == paid_after_high(pairs) - paid_after_low(pairs)

  // Nobody who valued each load the same both times is told that they were pulled, however far off
  // they were.
  claim if pairs.all(twins => twins.low.answer.estimate == twins.high.answer.estimate) {
    result == 0
  }

  pairs.sum(twins => twins.gain())
}

pub fn paid_after_high(pairs: [Twins]) -> Int {
  pairs.sum(twins => Int(twins.high.answer.estimate))
}

pub fn paid_after_low(pairs: [Twins]) -> Int { pairs.sum(twins => Int(twins.low.answer.estimate)) }

pub fn total_worth(pairs: [Twins]) -> Int { pairs.sum(twins => twins.worth()) }

pub fn total_number_gap(pairs: [Twins]) -> Int { pairs.sum(twins => twins.number_gap()) }

// The troll's pull: the coins that the estimates moved for each hundred that his numbers moved, to
// the nearest whole one. It's 0 for a player who ignores him, and 100 for one who repeats him.
pub fn pull_percent(pairs: [Twins]) -> Int? {
  spec gap = total_number_gap(pairs)
  claim (result is none) == (gap <= 0)
  claim if result is some(percent) { 2 * (100 * total_gain(pairs) - percent * gap).abs() <= gap }

  numbers_moved = total_number_gap(pairs)
  if numbers_moved <= 0 { return none }
  (200 * total_gain(pairs) + numbers_moved).floor_div(2 * numbers_moved)
}
