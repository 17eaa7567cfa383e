// Which screen shows. That follows from three things: the diary, the address's link, and what the
// player last asked to see.
import ./day { DayId, Turn }
import ./diary { Diary }
import ./played_day { PlayedDay }

// What the link in the address means to this player.
pub type Link = absent | invitation(DayId) | to_saved_day(at: Int) | to_removed_day

pub fn link_to(named: DayId?, diary: Diary) -> Link {
  claim result.is_used() == (named is some(id) and diary.has_played(id))
  claim if result is :to_saved_day(at) { named is some(id) and diary.days.get(at)?.id() == id }

  id = named else return :absent
  if diary.position_of(id) is some(at) { return :to_saved_day(at) }
  if diary.has_played(id) { :to_removed_day } else { :invitation(id) }
}

pub fn Link.is_used(self) -> Bool { self is :to_saved_day(_) | :to_removed_day }

// This changes whenever a day comes or goes, even in a tab that slept and hears of both at once.
pub data Edition { day_count: Int, latest: DayId? }

pub fn edition_of(diary: Diary) -> Edition {
  Edition { day_count: diary.days.size, latest: diary.days.last()?.id() }
}

// What the player last asked to see. Each remembers enough to tell when it has been overtaken.
pub type Wish = ledger | picked_day(at: Int, among: Edition) | gate(was_link_saved: Bool)

pub fn gate_wish(link: Link) -> Wish { :gate(link is :to_saved_day(_)) }

// Following an invitation is asking for the first screen.
pub fn first_wish(link: Link) -> Wish {
  if link is :invitation(_) { gate_wish(link) } else { :ledger }
}

// What's left of a wish, now that this tab or another may have changed the diary.
pub fn Wish.brought_up_to_date(self, diary: Diary, link: Link) -> Wish {
  // A day ends at its own ledger, whichever tab began it.
  if diary.is_under_way() { return :ledger }
  match self {
    // An invitation gives way to its day's ledger, if another tab has played that day meanwhile.
    :gate(was_link_saved) if link is :to_saved_day(_) and not was_link_saved => :ledger
    :gate(_) => gate_wish(link)
    :picked_day(_, among) if among == edition_of(diary) => self
    :picked_day(_, _) | :ledger => :ledger
  }
}

pub type Screen = gate | bridge(today: PlayedDay, turn: Turn) | ledger(at: Int)

// The first line that applies decides.
pub fn screen_for(diary: Diary, link: Link, wish: Wish) -> Screen {
  // Whatever was asked for, a used link never passes another day off as its own.
  claim if result is :ledger(shown) {
    link is not :to_removed_day and if link is :to_saved_day(at) { shown == at }
  }

  latest = diary.days.last() else return :gate
  if latest.turn() is some(turn) { return :bridge(latest, turn) }
  if wish is :gate(_) or link is :to_removed_day { return :gate }
  if link is :to_saved_day(at) { return :ledger(at) }
  if wish is :picked_day(at, _) { return :ledger(at) }
  :ledger(diary.days.size - 1)
}
