// Every day that a player has spent at the bridge, oldest first. This is what the browser saves.
import json { Json }

import ./day { DayId, Kind, Turn, cart_count }
import ./played_day { Answer, Glimpse, PlayedDay }

pub type Diary {
  pub readonly days: List<PlayedDay> = [],
  // All that's kept of a removed day is which one it was, so that it isn't dealt again.
  removed: List<DayId> = [],
}
  // Only the latest day can be under way.
  claim every at in 0..@days.size - 1 { @days[at].is_over() }
  // Whatever else is done to a diary, no day is lost or swapped, and no answer is taken back. A day
  // that's over doesn't change at all, so a question about removing it can't lose track of it.
  claim every method except [remove] {
    every at, earlier in old @days { at < @days.size and carries_on(earlier, @days[at]) }
  }
  // Nobody is dealt a day that they've already had, so no pair counts twice, and a removed day
  // never comes back. This is about the days that are added, since a saved diary that does repeat
  // one should still be read.
  claim every method {
    every added in old @days.size..@days.size {
      not (old @removed).has(@days[added].id())
        and every at in 0..added { @days[at].id() != @days[added].id() }
    }
  }
  // No day is forgotten, even by removing it.
  claim every method {
    every id: DayId {
      if (old self).has_played(id) { @has_played(id) }
    }
  }

pub Diary is Json

spec fn carries_on(earlier: PlayedDay, later: PlayedDay) -> Bool {
  later.id() == earlier.id()
    and later.glimpse == earlier.glimpse
    and (every turn, answer in earlier.answers { later.answers.get(turn) == answer })
    and if earlier.is_over() { later == earlier }
}

pub fn Diary.new() -> Diary {
  claim result.days.is_empty() and result.removed.is_empty()

  Diary {}
}

// A diary whose list of days is missing would otherwise be read as an empty one.
pub fn from_text(text: Str) -> Diary? {
  if text.contains(`"days"`) { json.try_decode<Diary>(text) } else { none }
}

pub fn Diary.is_under_way(self) -> Bool {
  claim result == any played in @days { not played.is_over() }

  @days.last() is some(latest) and not latest.is_over()
}

pub fn Diary.has_played(self, id: DayId) -> Bool {
  claim result == (@removed.has(id) or any played in @days { played.id() == id })

  @removed.has(id) or @days.any(played => played.id() == id)
}

// Where a day is among those that are saved. Of one that an old diary repeats, it's the latest.
pub fn Diary.position_of(self, id: DayId) -> Int? {
  claim (result is none) == every played in @days { played.id() != id }
  claim if result is some(at) { @days.get(at)?.id() == id }

  @days.find_last_where(played => played.id() == id)
}

// The first day of this kind, from this seed on, that could be begun.
pub fn Diary.unplayed_day(self, kind: Kind, from: u32) -> DayId {
  claim result.kind == kind
  claim every played in @days { played.id() != result }
  claim not @removed.has(result)

  var seed = from
  while @has_played(DayId { kind, seed }) { seed = seed +% 1 }

  DayId { kind, seed }
}

// Nothing changes if another tab has meanwhile begun a day, or played this one.
pub fn Diary.begin(edit self, id: DayId, glimpse: Glimpse) {
  spec may_begin = not (old @removed).has(id)
    and every earlier in old @days { earlier.is_over() and earlier.id() != id }
  claim if may_begin { @is_under_way() }
  claim every at, earlier in old @days { @days.get(at) == earlier }
  claim @days.size == old @days.size + if may_begin { 1 } else { 0 }
  claim if @days.get(old @days.size) is some(today) {
    today.id() == id and today.glimpse == glimpse and today.answers.is_empty()
  }

  if not @is_under_way() and not @has_played(id) { @days.push(PlayedDay(id, glimpse)) }
}

// An answer is recorded just when the cart that it names is at the bridge, on the day that it
// names.
pub fn Diary.answer(edit self, id: DayId, turn: Turn, answer: Answer) {
  claim @days.size == old @days.size
  claim every at, earlier in old @days {
    if earlier.id() == id and earlier.turn() == turn {
      @days[at].answers == earlier.answers + [answer]
        and @days[at].answers[turn] == answer
        and @days[at].is_over() == (turn == cart_count - 1)
    } else {
      @days[at] == earlier
    }
  }

  if @days.last()?.id() == id { @days[@days.size - 1].answer(turn, answer) }
}

pub fn Diary.close(edit self, id: DayId) {
  claim @days.size == old @days.size
  claim every at, earlier in old @days { @days[at].answers == earlier.answers }
  claim every at, earlier in old @days {
    if earlier.id() == id { @days[at].is_over() } else { @days[at] == earlier }
  }

  if @days.last()?.id() == id { @days[@days.size - 1].close() }
}

// One day of a diary, as the player saw it. Its number won't do, since another tab may remove an
// earlier day. Nor will its id, since an old diary may repeat one, even with the same answers.
pub data Bookmark { played: PlayedDay, copies_before: Int, copies_after: Int }

spec fn is_bookmark_of(bookmark: Bookmark, days: [PlayedDay], at: Int) -> Bool {
  0 <= at < days.size
    and days[at] == bookmark.played
    and bookmark.copies_before == days[..at].count(other => other == bookmark.played)
    and bookmark.copies_after == days[at + 1..].count(other => other == bookmark.played)
}

pub fn bookmark_at(days: [PlayedDay], at: Int) -> Bookmark {
  require 0 <= at < days.size
  claim is_bookmark_of(result, days, at)

  played = days[at]
  Bookmark {
    played,
    copies_before: days[..at].count(other => other == played),
    copies_after: days[at + 1..].count(other => other == played),
  }
}

// Nothing changes if another tab has meanwhile removed that day.
pub fn Diary.remove(edit self, bookmark: Bookmark) {
  spec before = old @days

  // The day that's named goes, if it's over, and the others stay as they were, in their order.
  claim every at in 0..before.size {
    if is_bookmark_of(bookmark, before, at) and before[at].is_over() {
      @days == before[..at] + before[at + 1..]
    }
  }

  claim identical(self, old self) or any at in 0..before.size {
    is_bookmark_of(bookmark, before, at) and before[at].is_over()
  }

  // Whatever it's sent, it takes one day at most, and none that differs from the one that was seen
  // or is under way.
  claim before.size - 1 <= @days.size <= before.size
  claim @days.filter(kept => kept != bookmark.played)
    == before.filter(kept => kept != bookmark.played)
  claim @is_under_way() == (old self).is_under_way()

  for at in 0..@days.size {
    if @days[at] == bookmark.played
        and bookmark.played.is_over()
        and bookmark_at(@days, at) == bookmark {
      @removed.push(@days.remove(at).id())
      return
    }
  }
}

// When two tabs say yes about the same day, the second takes nothing, not even a copy of that day.
pub proof fn second_yes_changes_nothing(diary: Diary, at: Int) {
  require 0 <= at < diary.days.size
  claim every later in 0..diary.days.size - 1 {
    not is_bookmark_of(bookmark_at(diary.days, at), diary.days[..at] + diary.days[at + 1..], later)
  }
}
