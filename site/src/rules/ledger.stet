// The reckoning: which twins were both appraised, and how far the troll's numbers moved them apart.
import ./audit
import ./balance
import ./day { Cart, Traffic, Turn, cart_count, pair_count }
import ./played_day { Answer, PlayedDay }

// A cart that crossed, and what the player said about it.
pub data Appraisal { turn: Turn, cart: Cart, answer: Answer }

// Twins that were both appraised: the cart that got the low number, and the one that got the high.
// Only this file can make one, so no total can take in a cart without its twin.
pub type CompletedPair { pub readonly low: Appraisal, pub readonly high: Appraisal }
  claim @low.cart.load.worth() == @high.cart.load.worth()
  claim @low.cart.number < @low.cart.load.worth() < @high.cart.number

pub fn CompletedPair.first_turn(self) -> Turn { min(@low.turn, @high.turn) }

pub fn CompletedPair.worth(self) -> Int {
  claim result == @low.cart.load.worth() and result == @high.cart.load.worth()

  @low.cart.load.worth()
}

// How much more the same goods were said to be worth after the high number.
pub fn CompletedPair.gain(self) -> Int {
  claim @low.answer.estimate + result == @high.answer.estimate

  Int(@high.answer.estimate) - @low.answer.estimate
}

pub fn CompletedPair.number_gap(self) -> Int { @high.cart.number - @low.cart.number }

spec fn was_appraised(appraisal: Appraisal, traffic: Traffic, answers: [Answer]) -> Bool {
  appraisal.turn < answers.size
    and identical(appraisal.answer, answers[appraisal.turn])
    and identical(appraisal.cart, traffic.cart(appraisal.turn))
}

pub spec fn is_paired(traffic: Traffic, answers: [Answer], turn: Turn) -> Bool {
  turn < answers.size and traffic.twin_of(turn) < answers.size
}

// It's a true pair, with the answers that were given for its own two carts.
pub spec fn is_true_pair(pair: CompletedPair, traffic: Traffic, answers: [Answer]) -> Bool {
  was_appraised(pair.low, traffic, answers)
    and was_appraised(pair.high, traffic, answers)
    and traffic.twin_of(pair.low.turn) == pair.high.turn
    and pair.low.cart.is_low()
    and pair.high.cart.is_high()
}

pub spec fn are_true_pairs(pairs: [CompletedPair], traffic: Traffic, answers: [Answer]) -> Bool {
  every pair in pairs { is_true_pair(pair, traffic, answers) }
}

// No completed pair is left out, and none is counted twice.
pub spec fn has_each_pair_once(
  pairs: [CompletedPair],
  traffic: Traffic,
  answers: [Answer],
) -> Bool {
  every turn in 0..pair_count {
    pairs.count(pair => pair.first_turn() == turn)
      == if traffic.twin_of(turn) < answers.size { 1 } else { 0 }
  }
}

pub spec fn has_every_load(pairs: [CompletedPair], traffic: Traffic) -> Bool {
  pairs.map(pair => pair.worth()) == traffic.pairs.map(pair => pair.first.load.worth())
}

pub fn completed_pairs(traffic: Traffic, answers: [Answer]) -> List<CompletedPair> {
  claim are_true_pairs(result, traffic, answers)
  claim has_each_pair_once(result, traffic, answers)
  claim result.size == balance.completed(traffic, answers)
  claim high_first_count(result) == balance.high_first(traffic, answers)
  claim if answers.size == cart_count { has_every_load(result, traffic) }
  claim if answers.size == cart_count {
    every at, pair in result { pair.first_turn() == at }
  }

  var found = List<CompletedPair>()
  for turn in 0..pair_count {
    invariant every other in 0..pair_count {
      found.count(pair => pair.first_turn() == other)
        == if other < turn and traffic.twin_of(other) < answers.size { 1 } else { 0 }
    }

    invariant found.size
      == range_list(0, turn).count(other => balance.opens_pair(traffic, answers, other))
    invariant high_first_count(found)
      == range_list(0, turn).count(other => balance.opens_high(traffic, answers, other))

    invariant if answers.size == cart_count {
      found.size == turn
        and every at, pair in found { pair.worth() == traffic.pairs[at].first.load.worth() }
        and every at, pair in found { pair.first_turn() == at }
    }

    proof balance.morning_cart_opens(traffic, answers, turn)
    if pair_at(traffic, answers, turn) is some(pair) { found.push(pair) }
  }

  found
}

fn pair_at(traffic: Traffic, answers: [Answer], turn: Turn) -> CompletedPair? {
  claim (result is none) == (max(turn, traffic.twin_of(turn)) >= answers.size)
  claim if result is some(pair) { pair.first_turn() == min(turn, traffic.twin_of(turn)) }

  one = try appraisal_at(traffic, answers, turn)
  other = try appraisal_at(traffic, answers, traffic.twin_of(turn))
  if one.cart.is_low() {
    CompletedPair { low: one, high: other }
  } else {
    CompletedPair { low: other, high: one }
  }
}

fn appraisal_at(traffic: Traffic, answers: [Answer], turn: Turn) -> Appraisal? {
  Appraisal { turn, cart: traffic.cart(turn), answer: try answers.get(turn) }
}

pub fn pairs_of(played: PlayedDay) -> List<CompletedPair> {
  spec traffic = day.deal(played.kind, played.seed)
  claim are_true_pairs(result, traffic, played.answers)
  claim has_each_pair_once(result, traffic, played.answers)
  claim audit.totals_match_the_carts(result, traffic, played.answers)
  claim if played.answers.size == cart_count { has_every_load(result, traffic) }

  // There's a pair to show, and so a pull, just when some cart and its twin were both appraised.
  claim result.is_empty() == every turn: Turn { not is_paired(traffic, played.answers, turn) }

  // A day is uneven just when the high number came first in other than half of its completed pairs,
  // so one that's worked to sundown never is. The warning gives those two counts.
  spec completed = balance.completed(traffic, played.answers)
  spec high_first = balance.high_first(traffic, played.answers)
  claim are_uneven(result) == (completed > 0 and high_first != completed - high_first)
  claim if played.answers.size == cart_count { not are_uneven(result) }
  claim high_first_count(result) == high_first and result.size == completed

  // Wherever they stop, nobody who only drifts is told of a gain or a loss without a warning.
  claim if balance.only_drifts(played.answers) { total_gain(result) == 0 or are_uneven(result) }

  pairs = completed_pairs(day.deal(played.kind, played.seed), played.answers)
  prove if pairs.first() is some(pair) { is_paired(traffic, played.answers, pair.low.turn) }
  proof audit.columns_add_up(pairs, traffic, played.answers)
  proof balance.whole_day_is_even(traffic, played.answers)
  proof balance.drift_cancels(pairs, traffic, played.answers)
  pairs
}

// The coins that the troll gained by speaking first.
pub fn total_gain(pairs: [CompletedPair]) -> Int {
  claim result == paid_after_high(pairs) - paid_after_low(pairs)

  // Nobody who valued each load the same both times is told that they were pulled, however far off
  // they were.
  claim if pairs.all(pair => pair.low.answer.estimate == pair.high.answer.estimate) { result == 0 }

  pairs.sum(pair => pair.gain())
}

pub fn paid_after_high(pairs: [CompletedPair]) -> Int {
  claim result == pairs.sum(pair => pair.high.answer.estimate)

  pairs.sum(pair => Int(pair.high.answer.estimate))
}

pub fn paid_after_low(pairs: [CompletedPair]) -> Int {
  claim result == pairs.sum(pair => pair.low.answer.estimate)

  pairs.sum(pair => Int(pair.low.answer.estimate))
}

// Each load counts once, so this is what either of the totals above would be with no mistakes.
pub fn total_worth(pairs: [CompletedPair]) -> Int {
  claim result == pairs.sum(pair => pair.high.cart.load.worth())

  pairs.sum(pair => pair.worth())
}

pub fn total_number_gap(pairs: [CompletedPair]) -> Int {
  claim result == pairs.sum(pair => pair.high.cart.number) - pairs.sum(pair => pair.low.cart.number)
  claim (result > 0) == not pairs.is_empty()

  pairs.sum(pair => pair.number_gap())
}

pub fn high_first_count(pairs: [CompletedPair]) -> Int {
  pairs.count(pair => pair.high.turn < pair.low.turn)
}

// Unless the high number came first in just half of the pairs, a player's own drift can pass for a
// pull. With no pairs, there's nothing to be uneven.
pub fn are_uneven(pairs: [CompletedPair]) -> Bool { 2 * high_first_count(pairs) != pairs.size }

// The troll's pull: the coins that the estimates moved for each hundred that his numbers moved, to
// the nearest whole one. It's 0 for a player who ignores him, and 100 for one who repeats him.
pub fn pull_percent(pairs: [CompletedPair]) -> Int? {
  spec gap = total_number_gap(pairs)
  claim (result is none) == (gap <= 0)
  claim (result is none) == pairs.is_empty()
  claim if result is some(percent) { 2 * (100 * total_gain(pairs) - percent * gap).abs() <= gap }

  // Nobody is told that they were pulled in a direction that their estimates didn't move.
  claim if result is some(percent) {
    (if percent > 0 { total_gain(pairs) > 0 }) and (if percent < 0 { total_gain(pairs) < 0 })
  }

  claim if not pairs.is_empty() and pairs.all(pair => repeats_troll(pair)) { result == 100 }

  numbers_moved = total_number_gap(pairs)
  if numbers_moved <= 0 { return none }
  (200 * total_gain(pairs) + numbers_moved).floor_div(2 * numbers_moved)
}

spec fn repeats_troll(pair: CompletedPair) -> Bool {
  pair.low.answer.estimate == pair.low.cart.number
    and pair.high.answer.estimate == pair.high.cart.number
}

// How far a pair's two estimates were from its worth, added together.
fn CompletedPair.distance(self) -> Int {
  (@worth() - @low.answer.estimate).abs() + (@worth() - @high.answer.estimate).abs()
}

// The player's miss: how far an estimate was from its cart's worth, on average. It's to the nearest
// coin, and a half goes up.
pub fn miss(pairs: [CompletedPair]) -> Int? {
  spec carts = 2 * pairs.size
  claim (result is none) == pairs.is_empty()
  claim if result is some(coins) {
    (2 * coins - 1) * carts <= 2 * total_distance(pairs) < (2 * coins + 1) * carts
  }

  if pairs.is_empty() { return none }
  (total_distance(pairs) + pairs.size) / (2 * pairs.size)
}

fn total_distance(pairs: [CompletedPair]) -> Int {
  claim result == pairs.sum(pair => audit.distance_of(pair))

  pairs.sum(pair => pair.distance())
}
