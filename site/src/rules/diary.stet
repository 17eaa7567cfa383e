// Every day that a player has spent at the bridge, oldest first. This is what the browser saves.
import json { Json }

import ./day { Turn }
import ./shift { Answer, Glimpse, Shift }

pub type Diary { pub readonly days: List<Shift> = [] }
  // Only the latest day can be under way.
  claim every at in 0..@days.size - 1 { @days[at].is_over() }

pub Diary is Json

pub fn Diary.new() -> Diary { Diary {} }

pub fn Diary.is_under_way(self) -> Bool { @days.last() is some(latest) and not latest.is_over() }

pub fn Diary.has_played(self, seed: u32) -> Bool { @days.any(played => played.seed == seed) }

// If another tab has begun a day meanwhile, that one carries on.
pub fn Diary.begin(edit self, seed: u32, glimpse: Glimpse) {
  claim @is_under_way()
  claim every at, earlier in old @days { @days.get(at) == earlier }

  if not @is_under_way() { @days.push(Shift(seed, glimpse)) }
}

pub fn Diary.answer(edit self, seed: u32, turn: Turn, answer: Answer) {
  claim @days.size == old @days.size
  claim every at, earlier in old @days {
    if earlier.is_over() or earlier.seed != seed { @days[at] == earlier }
  }

  if @days.last()?.seed == seed { @days[@days.size - 1].answer(turn, answer) }
}

pub fn Diary.close(edit self, seed: u32) {
  claim @days.size == old @days.size
  claim every at, earlier in old @days { @days[at].answers == earlier.answers }

  if @days.last()?.seed == seed { @days[@days.size - 1].close() }
}
