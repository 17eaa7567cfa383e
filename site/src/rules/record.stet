// What several days add up to.
import ./contest
import ./day { cart_count }
import ./ledger { CompletedPair }
import ./played_day { PlayedDay }

const recent_day_count = 5

pub fn has_pair(played: PlayedDay) -> Bool { not ledger.pairs_of(played).is_empty() }

// Given each day's pairs, these are the ones of the latest five days that have any.
pub fn recent_pairs(by_day: [List<CompletedPair>]) -> List<CompletedPair> {
  paired = by_day.filter(pairs => not pairs.is_empty())
  paired[max(0, paired.size - recent_day_count)..].flat_map(pairs => pairs)
}

pub data Score { won: Int, finished: Int }

// A market day that's closed early is neither won nor lost.
pub fn score_of(days: [PlayedDay]) -> Score {
  claim result.finished
    == days.count(played => played.kind is :market and played.answers.size == 12)
  claim result.won == days.count(played => contest.outcome_of(played) == some(:won))
  claim result.won <= result.finished

  finished = days.filter(played => played.kind is :market and played.answers.size == cart_count)
  Score {
    won: finished.count(played => contest.outcome_of(played) == some(:won)),
    finished: finished.size,
  }
}
