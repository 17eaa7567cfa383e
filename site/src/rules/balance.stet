// What it means for a day's pairs to be even, and proofs of what follows. None of this is built.
import ./day { Day, Turn, cart_count, pair_count }
import ./ledger { Twins, are_true_pairs }
import ./shift { Answer }

// These two counts go through the morning's carts, and know nothing of the ledger's list of pairs.
pub spec fn completed(traffic: Day, answers: [Answer]) -> Int {
  range_list(0, pair_count).count(turn => opens_pair(traffic, answers, turn))
}

pub spec fn high_first(traffic: Day, answers: [Answer]) -> Int {
  range_list(0, pair_count).count(turn => opens_high(traffic, answers, turn))
}

pub spec fn opens_pair(traffic: Day, answers: [Answer], turn: Int) -> Bool {
  0 <= turn < cart_count and turn < traffic.twin_of(turn) < answers.size
}

pub spec fn opens_high(traffic: Day, answers: [Answer], turn: Int) -> Bool {
  opens_pair(traffic, answers, turn)
    and traffic.cart(turn).number > traffic.cart(traffic.twin_of(turn)).number
}

pub proof fn morning_cart_opens(traffic: Day, answers: [Answer], turn: Turn) {
  require turn < pair_count
  claim opens_high(traffic, answers, turn)
    == (traffic.twin_of(turn) < answers.size and traffic.pairs[turn].first.is_high())
}

pub proof fn whole_day_is_even(traffic: Day, answers: [Answer]) {
  claim if answers.size == cart_count {
    completed(traffic, answers) == 6 and high_first(traffic, answers) == 3
  }

  if answers.size == cart_count {
    prove every turn in 0..pair_count {
      opens_high(traffic, answers, turn) == traffic.pairs[turn].first.is_high()
    } by {
      day.twin_is_found(traffic, turn)
      morning_cart_opens(traffic, answers, turn)
    }

    day.order_is_balanced(traffic)
  }
}

// The player gave one estimate all morning, and one all afternoon.
pub spec fn only_drifts(answers: [Answer]) -> Bool {
  every turn, answer in answers {
    answer.estimate == answers[if turn < 6 { 0 } else { 6 }].estimate
  }
}

pub proof fn drift_cancels(pairs: [Twins], traffic: Day, answers: [Answer]) {
  require are_true_pairs(pairs, traffic, answers)
  claim if only_drifts(answers)
      and 2 * pairs.count(twins => twins.high.turn < twins.low.turn) == pairs.size {
    pairs.sum(twins => twins.gain()) == 0
  }

  if only_drifts(answers) and answers.size > 6 {
    prove every twins in pairs { (twins.low.turn < 6) != (twins.high.turn < 6) } by {
      day.twin_is_found(traffic, twins.low.turn)
    }

    gains_follow_order(pairs, answers[6].estimate - answers[0].estimate)
  }
}

// A rise at noon counts for the troll where the low number came first, and otherwise against him.
proof fn gains_follow_order(pairs: [Twins], rise: Int) {
  require every twins in pairs {
    twins.gain() == if twins.high.turn < twins.low.turn { -rise } else { rise }
  }

  claim pairs.sum(twins => twins.gain())
    == rise * (pairs.size - 2 * pairs.count(twins => twins.high.turn < twins.low.turn))
}
