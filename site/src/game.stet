// The page's state: the saved diary, and which screen shows it.
import router
import storage
import widgets/dialog

import ./rules/day { DayId, Kind, Turn }
import ./rules/diary { Diary, Bookmark }
import ./rules/record
import ./rules/played_day { Answer, Glimpse, PlayedDay }

live saved = storage.slot("diary", Diary(), from_text: diary.from_text)

pub live days = @saved.value.days

// A tab that has days of its own plays on with them, even if what's saved still can't be read, as
// when the browser had no room to save a new diary.
pub live has_lost_diary = @saved.is_unreadable and @days.is_empty()

// The day that a friend's link names, until it has been played.
pub live invitation: DayId? = match linked_day() {
  some(id) if not @saved.value.has_played(id) => id
  else => none
}

// The link names a day that has been played. That day is at `linked_at`, unless it was removed.
pub live has_used_link = linked_day() is not none and @invitation is none

pub live linked_at: Int? = if linked_day() is some(id) {
  @saved.value.position_of(id)
} else {
  none
}

// Once the player has moved on, the address mustn't name a day other than the one on show.
pub fn drop_used_link() {
  if @has_used_link { router.replace("/") }
}

// A day that's under way comes first, and after a reload it still ends at its own ledger.
task leave_used_link {
  run while @has_used_link and @saved.value.is_under_way()

  drop_used_link()
}

fn linked_day() -> DayId? {
  for kind in Kind.all {
    text = router.query(kind.link_name) else continue
    return DayId { kind, seed: try u32.of(try text.to_int()) }
  }

  none
}

// Market day is a rematch, for someone who has seen the trick. A link names its own kind.
pub live has_choice_of_day = @invitation is none and @days.any(played => record.has_pair(played))

// Whether the player has asked for the first screen, by a button or a link.
var wants_gate = @invitation is not none

// A day ends at its ledger, whichever tab began it.
task leave_gate {
  run while @saved.value.is_under_way()

  @wants_gate = false
}

// An invitation gives way to its day's ledger, if another tab turns out to have played that day.
task leave_invitation {
  run while @linked_at is not none

  @wants_gate = false
}

live is_link_removed = @has_used_link and @linked_at is none

pub type Screen = gate | bridge(PlayedDay, Turn) | ledger

pub live screen: Screen = match @days.last() {
  some(today) if today.turn() is some(turn) => :bridge(today, turn)
  some(_) if not @wants_gate and not @is_link_removed => :ledger
  else => :gate
}

pub fn go_to_gate() { @wants_gate = true }

pub fn go_to_ledger() {
  if @is_link_removed { drop_used_link() }
  @wants_gate = false
}

// An invitation's day comes before the kind that's asked for.
pub fn begin(kind: Kind, glimpse: Glimpse) {
  id = @invitation else @saved.value.unplayed_day(kind, u32(Random.below(1_000_000)))
  @saved.change(diary => diary.begin(id, glimpse))

  // If another tab turns out to have played that day, its ledger is what's left to see.
  @wants_gate = false
}

pub fn answer(id: DayId, turn: Turn, given: Answer) {
  @saved.change(diary => diary.answer(id, turn, given))
}

pub action close_early(id: DayId) {
  skip if running

  is_sure = await dialog.confirm(
    "Close the bridge early?",
    detail: "This day can't be reopened, and the ledger needs most of its carts to say much.",
    accept: "Close the bridge",
    decline: "Keep working",
  )
  if is_sure { @saved.change(diary => diary.close(id)) }
}

// Removing the only day takes away the button that had the focus, so the first screen takes it.
pub var has_removed_day = false

pub fn ask_to_remove(bookmark: Bookmark) {
  is_sure = await dialog.confirm(
    "Remove this day?",
    detail: "This can't be undone. The day will no longer count, and you can't work it again.",
    accept: "Remove it",
    decline: "Keep it",
    is_destructive: true,
  )
  if not is_sure { return }
  @saved.change(diary => diary.remove(bookmark))
  @has_removed_day = true
  drop_used_link()
}
