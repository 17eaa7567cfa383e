// A player's day at the bridge, over or under way: which day it is, and what they've said so far.
import json { Json }

import ./day { DayId, Kind, Turn, cart_count }
import ./load { Good, place_count }

// The worth of a cart that's full of barrels. Anything over it is a slip of the finger.
pub const greatest_estimate = place_count * Good.barrel.price

pub type Estimate = Int where 0 <= it <= greatest_estimate

// The reply to the troll's question. It puts no limit on the estimate, since a page that made the
// two agree would be doing the troll's pulling for him.
pub type Guess = more | less
pub Guess is Json

pub data Answer { guess: Guess, estimate: Estimate }
pub Answer is Json

// How long each load is shown for. It's fixed for the day, so that twins get the same look.
pub table Glimpse | label: Str | seconds: Int {
  glance          | "A glance" | 2
  look            | "A look"   | 4
  stare           | "A stare"  | 8
}

pub Glimpse is Json

pub type PlayedDay {
  // Days that were saved before there were market days have no kind.
  pub readonly kind: Kind = :ordinary,
  pub readonly seed: u32,
  pub readonly glimpse: Glimpse,
  pub readonly answers: List<Answer> = [],
  is_closed: Bool = false,
}
  claim @answers.size <= cart_count

pub PlayedDay is Json

pub fn PlayedDay.new(id: DayId, glimpse: Glimpse) -> PlayedDay {
  PlayedDay { kind: id.kind, seed: id.seed, glimpse }
}

pub fn PlayedDay.id(self) -> DayId {
  claim result.kind == @kind and result.seed == @seed

  DayId { kind: @kind, seed: @seed }
}

// The cart that's at the bridge, or none once the day is over.
pub fn PlayedDay.turn(self) -> Turn? {
  claim (result is none) == (@is_closed or @answers.size == cart_count)
  claim if result is some(turn) { turn == @answers.size }

  if @is_closed { none } else { Turn.of(@answers.size) }
}

pub fn PlayedDay.is_over(self) -> Bool { @turn() is none }

// An answer names its cart, so one that's late or sent twice can't land on the next.
pub fn PlayedDay.answer(edit self, turn: Turn, answer: Answer) {
  claim if (old self).turn() == turn {
    identical(self, PlayedDay { ..old self, answers: @answers })
      and @answers == old @answers + [answer]
  } else {
    identical(self, old self)
  }

  if @turn() == turn { @answers.push(answer) }
}

pub fn PlayedDay.close(edit self) {
  claim @is_over() and identical(self, PlayedDay { ..old self, is_closed: @is_closed })
  claim if (old self).is_over() { identical(self, old self) }

  if not @is_over() { @is_closed = true }
}

pub fn read_estimate(typed: Str) -> Estimate? { Estimate.of(try typed.trim().to_int()) }
