// Proofs that the ledger's totals are the ones that a player would get by going through the day's
// carts one by one. None of this is built.
import ./day { Cart, Traffic, Turn, cart_count, pair_count }
import ./ledger { CompletedPair, are_true_pairs, has_each_pair_once, is_paired }
import ./played_day { Answer, PlayedDay }

type Column = after_high | after_low | number_gap | worth | distance | carts

// What one cart adds to a column.
spec fn amount(column: Column, cart: Cart, answer: Answer) -> Int {
  is_high = cart.number > cart.load.worth()
  match column {
    :after_high => if is_high { answer.estimate } else { 0 }
    :after_low => if is_high { 0 } else { answer.estimate }
    :number_gap => if is_high { cart.number } else { -cart.number }
    :worth => cart.load.worth()
    :distance => (answer.estimate - cart.load.worth()).abs()
    :carts => 1
  }
}

// A cart adds nothing unless both it and its twin were appraised.
spec fn share_of(column: Column, traffic: Traffic, answers: [Answer], turn: Int) -> Int {
  if not (0 <= turn < cart_count and is_paired(traffic, answers, turn)) { return 0 }
  amount(column, traffic.cart(turn), answers[turn])
}

// This knows nothing of the ledger's list of pairs.
spec fn total(column: Column, traffic: Traffic, answers: [Answer]) -> Int {
  range_list(0, cart_count).sum(turn => share_of(column, traffic, answers, turn))
}

pub spec fn totals_match_the_carts(
  pairs: [CompletedPair],
  traffic: Traffic,
  answers: [Answer],
) -> Bool {
  pairs.sum(pair => pair.high.answer.estimate) == total(:after_high, traffic, answers)
    and pairs.sum(pair => pair.low.answer.estimate) == total(:after_low, traffic, answers)
    and pairs.sum(pair => pair.high.cart.number) - pairs.sum(pair => pair.low.cart.number)
      == total(:number_gap, traffic, answers)
    and 2 * pairs.sum(pair => pair.high.cart.load.worth()) == total(:worth, traffic, answers)
    and pairs.sum(pair => distance_of(pair)) == total(:distance, traffic, answers)
    and 2 * pairs.size == total(:carts, traffic, answers)
}

pub spec fn distance_of(pair: CompletedPair) -> Int {
  (pair.low.answer.estimate - pair.low.cart.load.worth()).abs()
    + (pair.high.answer.estimate - pair.high.cart.load.worth()).abs()
}

pub proof fn columns_add_up(pairs: [CompletedPair], traffic: Traffic, answers: [Answer]) {
  require are_true_pairs(pairs, traffic, answers), has_each_pair_once(pairs, traffic, answers)
  claim totals_match_the_carts(pairs, traffic, answers)

  prove every column: Column {
    pairs.sum(pair => row_before(column, pair, cart_count)) == total(column, traffic, answers)
  } by {
    pairs_cover_carts(column, pairs, traffic, answers, cart_count)
  }

  rows_are_plain(pairs)
}

proof fn rows_are_plain(pairs: [CompletedPair]) {
  claim pairs.sum(pair => row_before(:after_high, pair, cart_count))
    == pairs.sum(pair => pair.high.answer.estimate)
  claim pairs.sum(pair => row_before(:after_low, pair, cart_count))
    == pairs.sum(pair => pair.low.answer.estimate)
  claim pairs.sum(pair => row_before(:number_gap, pair, cart_count))
    == pairs.sum(pair => pair.high.cart.number) - pairs.sum(pair => pair.low.cart.number)
  claim pairs.sum(pair => row_before(:worth, pair, cart_count))
    == 2 * pairs.sum(pair => pair.high.cart.load.worth())
  claim pairs.sum(pair => row_before(:distance, pair, cart_count))
    == pairs.sum(pair => distance_of(pair))
  claim pairs.sum(pair => row_before(:carts, pair, cart_count)) == 2 * pairs.size
}

// What a pair adds to a column, by those of its carts that crossed before `end`.
spec fn row_before(column: Column, pair: CompletedPair, end: Int) -> Int {
  (if pair.low.turn < end { amount(column, pair.low.cart, pair.low.answer) } else { 0 })
    + (if pair.high.turn < end { amount(column, pair.high.cart, pair.high.answer) } else { 0 })
}

// Each cart in turn adds its share to just one pair.
proof fn pairs_cover_carts(
  column: Column,
  pairs: [CompletedPair],
  traffic: Traffic,
  answers: [Answer],
  end: Int,
) {
  require are_true_pairs(pairs, traffic, answers), has_each_pair_once(pairs, traffic, answers)
  require 0 <= end <= cart_count
  claim pairs.sum(pair => row_before(column, pair, end))
    == range_list(0, end).sum(turn => share_of(column, traffic, answers, turn))

  if end > 0 {
    spec share = share_of(column, traffic, answers, end - 1)
    pairs_cover_carts(column, pairs, traffic, answers, end - 1)
    day.twin_is_found(traffic, end - 1)
    cart_is_listed_once(pairs, traffic, answers, end - 1)
    prove every pair in pairs {
      row_before(column, pair, end)
        == row_before(column, pair, end - 1) + if has_cart(pair, end - 1) { share } else { 0 }
    } by {
      pair_has_its_shares(column, pair, traffic, answers)
    }

    rows_grow(column, pairs, end - 1, share)
  }
}

proof fn rows_grow(column: Column, pairs: [CompletedPair], turn: Turn, share: Int) {
  require every pair in pairs {
    row_before(column, pair, turn + 1)
      == row_before(column, pair, turn) + if has_cart(pair, turn) { share } else { 0 }
  }

  claim pairs.sum(pair => row_before(column, pair, turn + 1))
    == pairs.sum(pair => row_before(column, pair, turn))
      + share * pairs.count(pair => has_cart(pair, turn))
}

proof fn pair_has_its_shares(
  column: Column,
  pair: CompletedPair,
  traffic: Traffic,
  answers: [Answer],
) {
  require ledger.is_true_pair(pair, traffic, answers)
  claim pair.low.turn != pair.high.turn
  claim share_of(column, traffic, answers, pair.low.turn)
    == amount(column, pair.low.cart, pair.low.answer)
  claim share_of(column, traffic, answers, pair.high.turn)
    == amount(column, pair.high.cart, pair.high.answer)

  day.twin_is_found(traffic, pair.low.turn)
  day.every_cart_has_a_twin(traffic, pair.low.turn)
}

spec fn has_cart(pair: CompletedPair, turn: Int) -> Bool {
  pair.low.turn == turn or pair.high.turn == turn
}

proof fn cart_is_listed_once(
  pairs: [CompletedPair],
  traffic: Traffic,
  answers: [Answer],
  turn: Turn,
) {
  require are_true_pairs(pairs, traffic, answers), has_each_pair_once(pairs, traffic, answers)
  claim if is_paired(traffic, answers, turn) { pairs.count(pair => has_cart(pair, turn)) == 1 }

  spec first = min(turn, traffic.twin_of(turn))
  prove first < pair_count and traffic.twin_of(first) == max(turn, traffic.twin_of(turn))
  prove every pair in pairs { has_cart(pair, turn) == (pair.first_turn() == first) } by {
    day.every_cart_has_a_twin(traffic, pair.low.turn)
    prove traffic.twin_of(pair.high.turn) == pair.low.turn
  }
}
