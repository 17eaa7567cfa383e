// Who wins a market day.
import ./day { cart_count }
import ./ledger { Twins }
import ./shift { Shift }

pub const greatest_pull = 9
pub const greatest_miss = 12

pub type Outcome = no_contest | moved | too_far_off | won

// The result of a day that's over. Only a market day with a completed pair has one.
pub fn outcome_of(played: Shift) -> Outcome? {
  spec found = ledger.pairs_of(played)
  spec is_finished = played.kind is :market and played.answers.size == 12
  spec is_unmoved = ledger.pull_percent(found) is some(percent) and -9 <= percent <= 9
  spec is_close = ledger.miss(found) is some(coins) and coins <= 12
  claim (result is none) == (played.kind is :ordinary or found.is_empty())
  claim (result == some(:won)) == (is_finished and is_unmoved and is_close)
  claim (result == some(:moved)) == (is_finished and not is_unmoved)
  claim (result == some(:too_far_off)) == (is_finished and is_unmoved and not is_close)

  if played.kind is :ordinary { return none }
  pairs = ledger.pairs_of(played)
  (pull, miss) = (try ledger.pull_percent(pairs), try ledger.miss(pairs))
  if played.answers.size < cart_count { return :no_contest }
  if pull.abs() > greatest_pull { return :moved }
  if miss > greatest_miss { :too_far_off } else { :won }
}
