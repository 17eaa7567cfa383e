// Proofs that the ledger's totals are the ones that a player would get by going through the day's
// carts one by one. None of this is built.
import ./day { Cart, Day, Turn, cart_count, pair_count }
import ./ledger { Twins, are_true_pairs, has_each_pair_once, is_paired }
import ./shift { Answer, Shift }

type Column = after_high | after_low | number_gap | worth | distance | carts

// What one cart adds to a column.
spec fn amount(column: Column, cart: Cart, answer: Answer) -> Int {
  is_high = cart.number > cart.load.worth()
  match column {
    :after_high => if is_high { answer.estimate } else { 0 }
    :after_low => if is_high { 0 } else { answer.estimate }
    :number_gap => if is_high { cart.number } else { -cart.number }
    :worth => cart.load.worth()
    :distance => (answer.estimate - cart.load.worth()).abs()
    :carts => 1
  }
}

// A cart adds nothing unless both it and its twin were appraised.
spec fn share_of(column: Column, traffic: Day, answers: [Answer], turn: Int) -> Int {
  if not (0 <= turn < cart_count and is_paired(traffic, answers, turn)) { return 0 }
  amount(column, traffic.cart(turn), answers[turn])
}

// This knows nothing of the ledger's list of pairs.
spec fn total(column: Column, traffic: Day, answers: [Answer]) -> Int {
  range_list(0, cart_count).sum(turn => share_of(column, traffic, answers, turn))
}

pub spec fn totals_match_the_carts(pairs: [Twins], traffic: Day, answers: [Answer]) -> Bool {
  pairs.sum(twins => twins.high.answer.estimate) == total(:after_high, traffic, answers)
    and pairs.sum(twins => twins.low.answer.estimate) == total(:after_low, traffic, answers)
    and pairs.sum(twins => twins.high.cart.number) - pairs.sum(twins => twins.low.cart.number)
      == total(:number_gap, traffic, answers)
    and 2 * pairs.sum(twins => twins.high.cart.load.worth()) == total(:worth, traffic, answers)
    and pairs.sum(twins => distance_of(twins)) == total(:distance, traffic, answers)
    and 2 * pairs.size == total(:carts, traffic, answers)
}

pub spec fn distance_of(twins: Twins) -> Int {
  (twins.low.answer.estimate - twins.low.cart.load.worth()).abs()
    + (twins.high.answer.estimate - twins.high.cart.load.worth()).abs()
}

pub proof fn columns_add_up(pairs: [Twins], traffic: Day, answers: [Answer]) {
  require are_true_pairs(pairs, traffic, answers), has_each_pair_once(pairs, traffic, answers)
  claim totals_match_the_carts(pairs, traffic, answers)

  prove every column: Column {
    pairs.sum(twins => row_before(column, twins, cart_count)) == total(column, traffic, answers)
  } by {
    pairs_cover_carts(column, pairs, traffic, answers, cart_count)
  }

  rows_are_plain(pairs)
}

proof fn rows_are_plain(pairs: [Twins]) {
  claim pairs.sum(twins => row_before(:after_high, twins, cart_count))
    == pairs.sum(twins => twins.high.answer.estimate)
  claim pairs.sum(twins => row_before(:after_low, twins, cart_count))
    == pairs.sum(twins => twins.low.answer.estimate)
  claim pairs.sum(twins => row_before(:number_gap, twins, cart_count))
    == pairs.sum(twins => twins.high.cart.number) - pairs.sum(twins => twins.low.cart.number)
  claim pairs.sum(twins => row_before(:worth, twins, cart_count))
    == 2 * pairs.sum(twins => twins.high.cart.load.worth())
  claim pairs.sum(twins => row_before(:distance, twins, cart_count))
    == pairs.sum(twins => distance_of(twins))
  claim pairs.sum(twins => row_before(:carts, twins, cart_count)) == 2 * pairs.size
}

// What a pair adds to a column, by those of its carts that crossed before `end`.
spec fn row_before(column: Column, twins: Twins, end: Int) -> Int {
  (if twins.low.turn < end { amount(column, twins.low.cart, twins.low.answer) } else { 0 })
    + (if twins.high.turn < end { amount(column, twins.high.cart, twins.high.answer) } else { 0 })
}

// Each cart in turn adds its share to just one pair.
proof fn pairs_cover_carts(
  column: Column,
  pairs: [Twins],
  traffic: Day,
  answers: [Answer],
  end: Int,
) {
  require are_true_pairs(pairs, traffic, answers), has_each_pair_once(pairs, traffic, answers)
  require 0 <= end <= cart_count
  claim pairs.sum(twins => row_before(column, twins, end))
    == range_list(0, end).sum(turn => share_of(column, traffic, answers, turn))

  if end > 0 {
    spec share = share_of(column, traffic, answers, end - 1)
    pairs_cover_carts(column, pairs, traffic, answers, end - 1)
    day.twin_is_found(traffic, end - 1)
    cart_is_listed_once(pairs, traffic, answers, end - 1)
    prove every twins in pairs {
      row_before(column, twins, end)
        == row_before(column, twins, end - 1) + if has_cart(twins, end - 1) { share } else { 0 }
    } by {
      pair_has_its_shares(column, twins, traffic, answers)
    }

    rows_grow(column, pairs, end - 1, share)
  }
}

proof fn rows_grow(column: Column, pairs: [Twins], turn: Turn, share: Int) {
  require every twins in pairs {
    row_before(column, twins, turn + 1)
      == row_before(column, twins, turn) + if has_cart(twins, turn) { share } else { 0 }
  }

  claim pairs.sum(twins => row_before(column, twins, turn + 1))
    == pairs.sum(twins => row_before(column, twins, turn))
      + share * pairs.count(twins => has_cart(twins, turn))
}

proof fn pair_has_its_shares(column: Column, twins: Twins, traffic: Day, answers: [Answer]) {
  require ledger.is_true_pair(twins, traffic, answers)
  claim twins.low.turn != twins.high.turn
  claim share_of(column, traffic, answers, twins.low.turn)
    == amount(column, twins.low.cart, twins.low.answer)
  claim share_of(column, traffic, answers, twins.high.turn)
    == amount(column, twins.high.cart, twins.high.answer)

  day.twin_is_found(traffic, twins.low.turn)
  day.every_cart_has_a_twin(traffic, twins.low.turn)
}

spec fn has_cart(twins: Twins, turn: Int) -> Bool {
  twins.low.turn == turn or twins.high.turn == turn
}

proof fn cart_is_listed_once(pairs: [Twins], traffic: Day, answers: [Answer], turn: Turn) {
  require are_true_pairs(pairs, traffic, answers), has_each_pair_once(pairs, traffic, answers)
  claim if is_paired(traffic, answers, turn) { pairs.count(twins => has_cart(twins, turn)) == 1 }

  spec first = min(turn, traffic.twin_of(turn))
  prove first < pair_count and traffic.twin_of(first) == max(turn, traffic.twin_of(turn))
  prove every twins in pairs { has_cart(twins, turn) == (twins.first_turn() == first) } by {
    day.every_cart_has_a_twin(traffic, twins.low.turn)
    prove traffic.twin_of(twins.high.turn) == twins.low.turn
  }
}
