// What several days add up to.
import ./ledger { Twins }
import ./shift { Shift }

const recent_day_count = 5

pub fn has_pair(played: Shift) -> Bool { not ledger.pairs_of(played).is_empty() }

// Given each day's pairs, these are the ones of the latest five days that have any.
pub fn recent_pairs(by_day: [List<Twins>]) -> List<Twins> {
  paired = by_day.filter(pairs => not pairs.is_empty())
  paired[max(0, paired.size - recent_day_count)..].flat_map(pairs => pairs)
}
