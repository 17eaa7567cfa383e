// What it means for a day's pairs to be even, and proofs of what follows. None of this is built.
import ./day { Traffic, Turn, cart_count, pair_count }
import ./ledger { CompletedPair, are_true_pairs }
import ./played_day { Answer, PlayedDay }

// These two counts go through the morning's carts, and know nothing of the ledger's list of pairs.
pub spec fn completed(traffic: Traffic, answers: [Answer]) -> Int {
  range_list(0, pair_count).count(turn => opens_pair(traffic, answers, turn))
}

pub spec fn high_first(traffic: Traffic, answers: [Answer]) -> Int {
  range_list(0, pair_count).count(turn => opens_high(traffic, answers, turn))
}

pub spec fn opens_pair(traffic: Traffic, answers: [Answer], turn: Int) -> Bool {
  0 <= turn < cart_count and turn < traffic.twin_of(turn) < answers.size
}

pub spec fn opens_high(traffic: Traffic, answers: [Answer], turn: Int) -> Bool {
  opens_pair(traffic, answers, turn)
    and traffic.cart(turn).number > traffic.cart(traffic.twin_of(turn)).number
}

pub proof fn morning_cart_opens(traffic: Traffic, answers: [Answer], turn: Turn) {
  require turn < pair_count
  claim opens_high(traffic, answers, turn)
    == (traffic.twin_of(turn) < answers.size and traffic.pairs[turn].first.is_high())
}

pub proof fn whole_day_is_even(traffic: Traffic, answers: [Answer]) {
  claim if answers.size == cart_count {
    completed(traffic, answers) == 6 and high_first(traffic, answers) == 3
  }

  if answers.size == cart_count {
    prove every turn in 0..pair_count {
      opens_high(traffic, answers, turn) == traffic.pairs[turn].first.is_high()
    } by {
      day.twin_is_found(traffic, turn)
      morning_cart_opens(traffic, answers, turn)
    }

    day.order_is_balanced(traffic)
  }
}

// A rise in a load's second estimate counts for the troll if the low number came first, and
// otherwise against him.
spec fn gain_from(rise: Int, pair: CompletedPair) -> Int {
  if pair.high.turn < pair.low.turn { -rise } else { rise }
}

// So the same rise on every load cancels out if the pairs are even. Both proofs below rest on this.
proof fn rises_add_up(pairs: [CompletedPair], rise: Int) {
  claim pairs.sum(pair => gain_from(rise, pair))
    == rise * (pairs.size - 2 * pairs.count(pair => pair.high.turn < pair.low.turn))
}

// The player gave one estimate all morning, and one all afternoon.
pub spec fn only_drifts(answers: [Answer]) -> Bool {
  every turn, answer in answers {
    answer.estimate == answers[if turn < 6 { 0 } else { 6 }].estimate
  }
}

pub proof fn drift_cancels(pairs: [CompletedPair], traffic: Traffic, answers: [Answer]) {
  require are_true_pairs(pairs, traffic, answers)
  claim if only_drifts(answers)
      and 2 * pairs.count(pair => pair.high.turn < pair.low.turn) == pairs.size {
    pairs.sum(pair => pair.gain()) == 0
  }

  if only_drifts(answers) and answers.size > 6 {
    prove every pair in pairs { (pair.low.turn < 6) != (pair.high.turn < 6) } by {
      day.twin_is_found(traffic, pair.low.turn)
    }

    spec rise = answers[6].estimate - answers[0].estimate
    prove every pair in pairs { pair.gain() == gain_from(rise, pair) }
    rises_add_up(pairs, rise)
  }
}

// What "How he did it" promises: over a whole day, raising each load's second estimate by the same
// amount gains him nothing.
pub proof fn equal_rise_gains_nothing(played: PlayedDay, raised: PlayedDay, rise: Int) {
  spec traffic = day.deal(played.kind, played.seed)

  require raised.kind == played.kind and raised.seed == played.seed
  require is_raised(traffic, played.answers, raised.answers, rise)

  spec before = ledger.pairs_of(played)
  spec after = ledger.pairs_of(raised)
  claim ledger.total_gain(after) == ledger.total_gain(before)

  prove before.size == pair_count and after.size == pair_count
  prove every at in 0..pair_count {
    after[at].gain() == before[at].gain() + gain_from(rise, before[at])
  } by {
    pair_follows_rise(before[at], after[at], traffic, played.answers, raised.answers, rise)
  }

  prove after.sum(pair => pair.gain())
    == before.sum(pair => pair.gain()) + before.sum(pair => gain_from(rise, pair))
  rises_add_up(before, rise)
}

spec fn is_raised(traffic: Traffic, answers: [Answer], raised: [Answer], rise: Int) -> Bool {
  answers.size == cart_count and raised.size == cart_count and every turn: Turn {
    raised[turn].estimate
      == answers[turn].estimate + if traffic.twin_of(turn) < turn { rise } else { 0 }
  }
}

proof fn pair_follows_rise(
  before: CompletedPair,
  after: CompletedPair,
  traffic: Traffic,
  answers: [Answer],
  raised: [Answer],
  rise: Int,
) {
  require is_raised(traffic, answers, raised, rise), before.first_turn() == after.first_turn()
  require ledger.is_true_pair(before, traffic, answers), ledger.is_true_pair(after, traffic, raised)
  claim after.gain() == before.gain() + gain_from(rise, before)

  day.twin_is_found(traffic, before.low.turn)
  day.twin_is_found(traffic, after.low.turn)
}
