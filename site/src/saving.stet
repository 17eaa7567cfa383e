// The diary that the browser keeps, and the four steps that change it. Each step is made on the
// newest saved diary, which another tab may have changed without this one hearing of it.
import storage

import ./rules/day { DayId, Turn }
import ./rules/diary { Bookmark, Diary, from_text }
import ./rules/played_day { Answer, Glimpse }

live slot = storage.slot("diary", Diary(), from_text: from_text)

pub live diary = @slot.value
pub live days = @diary.days

// A tab that has days of its own plays on with them, even if what's saved still can't be read, as
// when the browser had no room to save a new diary.
pub live has_lost_diary = @slot.is_unreadable and @days.is_empty()

pub fn begin(id: DayId, glimpse: Glimpse) { @slot.change(newest => newest.begin(id, glimpse)) }

pub fn answer(id: DayId, turn: Turn, given: Answer) {
  @slot.change(newest => newest.answer(id, turn, given))
}

pub fn close(id: DayId) { @slot.change(newest => newest.close(id)) }

pub fn remove(bookmark: Bookmark) { @slot.change(newest => newest.remove(bookmark)) }
