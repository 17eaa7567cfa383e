// Which screen shows.
import router

import ./rules/day { DayId, Kind, Turn }
import ./rules/played_day { Glimpse, PlayedDay }
import ./saving

// The day that a friend's link names, until it has been played.
pub live invitation: DayId? = match linked_day() {
  some(id) if not saving.diary.has_played(id) => id
  else => none
}

// The link names a day that has been played. That day is at `linked_at`, unless it was removed.
pub live has_used_link = linked_day() is not none and @invitation is none

pub live linked_at: Int? = if linked_day() is some(id) {
  saving.diary.position_of(id)
} else {
  none
}

// Once the player has moved on, the address mustn't name a day other than the one on show.
pub fn drop_used_link() {
  if @has_used_link { router.replace("/") }
}

// A day that's under way comes first, and after a reload it still ends at its own ledger.
task leave_used_link {
  run while @has_used_link and saving.diary.is_under_way()

  drop_used_link()
}

fn linked_day() -> DayId? {
  for kind in Kind.all {
    text = router.query(kind.link_name) else continue
    return DayId { kind, seed: try u32.of(try text.to_int()) }
  }

  none
}

// Whether the player has asked for the first screen, by a button or a link.
var wants_gate = @invitation is not none

// A day ends at its ledger, whichever tab began it.
task leave_gate {
  run while saving.diary.is_under_way()

  @wants_gate = false
}

// An invitation gives way to its day's ledger, if another tab turns out to have played that day.
task leave_invitation {
  run while @linked_at is not none

  @wants_gate = false
}

live is_link_removed = @has_used_link and @linked_at is none

pub type Screen = gate | bridge(PlayedDay, Turn) | ledger

pub live screen: Screen = match saving.days.last() {
  some(today) if today.turn() is some(turn) => :bridge(today, turn)
  some(_) if not @wants_gate and not @is_link_removed => :ledger
  else => :gate
}

pub fn go_to_gate() { @wants_gate = true }

pub fn go_to_ledger() {
  if @is_link_removed { drop_used_link() }
  @wants_gate = false
}

// An invitation's day comes before the kind that's asked for.
pub fn begin(kind: Kind, glimpse: Glimpse) {
  id = @invitation else saving.diary.unplayed_day(kind, u32(Random.below(1_000_000)))
  saving.begin(id, glimpse)

  // If another tab turns out to have played that day, its ledger is what's left to see.
  @wants_gate = false
}
