// The steps of one cart's crossing, in order.
import ./played_day { Glimpse, Guess }

// An answer needs a Guess, which only the last stage has, so no estimate can skip the question.
pub type Stage = arriving | covered | glimpsing | spinning | asking | estimating(Guess)

// How long a stage lasts and what follows it, or none if it waits for the player.
pub fn Stage.ending(self, glimpse: Glimpse) -> (Duration, Stage)? {
  match self {
    :arriving => (1100ms, :covered)
    :glimpsing => (1s * glimpse.seconds, :spinning)
    :spinning => (1800ms, :asking)
    :covered | :asking | :estimating(_) => none
  }
}

pub fn Stage.is_shouted(self) -> Bool { self is :asking | :estimating(_) }

pub fn Stage.is_spun(self) -> Bool { self is :spinning or @is_shouted() }
