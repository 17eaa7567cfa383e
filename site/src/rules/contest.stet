// Who wins a market day.
import ./audit
import ./day { Traffic, Turn, cart_count }
import ./ledger { CompletedPair }
import ./played_day { Answer, PlayedDay }

pub const greatest_pull = 9
pub const greatest_miss = 12

pub type Outcome = no_contest | moved | leaned_away | too_far_off | won

// The result of a day that's over. Only a market day with a completed pair has one.
pub fn outcome_of(played: PlayedDay) -> Outcome? {
  spec found = ledger.pairs_of(played)
  spec is_finished = played.kind is :market and played.answers.size == 12
  spec is_unmoved = ledger.pull_percent(found) is some(percent) and -9 <= percent <= 9
  spec is_contrary = ledger.pull_percent(found) is some(percent) and percent < -9
  spec is_close = ledger.miss(found) is some(coins) and coins <= 12
  claim (result is none) == (played.kind is :ordinary or found.is_empty())
  claim (result == some(:won)) == (is_finished and is_unmoved and is_close)
  claim (result == some(:moved)) == (is_finished and not is_unmoved and not is_contrary)
  claim (result == some(:leaned_away)) == (is_finished and is_contrary)
  claim (result == some(:too_far_off)) == (is_finished and is_unmoved and not is_close)

  // Nobody is told that they went one way by a ledger whose coins went the other.
  claim if result == some(:moved) { ledger.total_gain(found) > 0 }
  claim if result == some(:leaned_away) { ledger.total_gain(found) < 0 }

  // Nobody wins without looking at the carts.
  spec traffic = day.deal(played.kind, played.seed)
  claim if never_looks(traffic, played.answers) { result != some(:won) }

  if played.kind is :ordinary { return none }
  pairs = ledger.pairs_of(played)
  (pull, miss) = (try ledger.pull_percent(pairs), try ledger.miss(pairs))
  if played.answers.size < cart_count { return :no_contest }
  proof not_looking_misses(pairs, traffic, played.answers)
  if pull > greatest_pull { return :moved }
  if pull < -greatest_pull { return :leaned_away }
  if miss > greatest_miss { :too_far_off } else { :won }
}

// The player gave one figure after every high number, and one after every low one. They may be the
// same figure.
spec fn never_looks(traffic: Traffic, answers: [Answer]) -> Bool {
  every one: Turn {
    every other: Turn {
      if max(one, other) < answers.size
          and traffic.cart(one).is_high() == traffic.cart(other).is_high() {
        answers[one].estimate == answers[other].estimate
      }
    }
  }
}

proof fn not_looking_misses(pairs: [CompletedPair], traffic: Traffic, answers: [Answer]) {
  require traffic.kind is :market, ledger.has_every_load(pairs, traffic)
  require ledger.are_true_pairs(pairs, traffic, answers)
  claim pairs.size == 6
  claim if never_looks(traffic, answers) { pairs.sum(pair => audit.distance_of(pair)) >= 12 * 20 }

  if never_looks(traffic, answers) {
    spec worths = pairs.map(pair => pair.worth())
    spec after_low = pairs[0].low.answer.estimate
    spec after_high = pairs[0].high.answer.estimate
    distances_split(pairs, after_low, after_high)
    no_figure_is_close(worths, after_low)
    no_figure_is_close(worths, after_high)
  }
}

proof fn distances_split(pairs: [CompletedPair], after_low: Int, after_high: Int) {
  require every pair in pairs {
    pair.low.answer.estimate == after_low and pair.high.answer.estimate == after_high
  }

  spec worths = pairs.map(pair => pair.worth())
  claim pairs.sum(pair => audit.distance_of(pair))
    == worths.sum(worth => (after_low - worth).abs())
      + worths.sum(worth => (after_high - worth).abs())
}

proof fn no_figure_is_close(worths: [Int], figure: Int) {
  require day.is_spread_out(worths)
  claim worths.sum(worth => (figure - worth).abs()) >= 120

  prove worths.sorted().sum(worth => (figure - worth).abs()) >= 120
}
