// The page's state: the saved diary, and which screen shows it.
import router
import storage

import ./rules/day { Turn }
import ./rules/diary { Diary }
import ./rules/shift { Answer, Glimpse }

live saved = storage.slot("diary", Diary())

pub live days = @saved.value.days

// The day that a friend's link names, until it has been played.
pub live invitation: u32? = match linked_seed(router.query("day")) {
  some(seed) if not @saved.value.has_played(seed) => seed
  else => none
}

fn linked_seed(text: Str?) -> u32? { u32.of(try (try text).to_int()) }

pub fn begin(glimpse: Glimpse) {
  seed = @invitation else u32(Random.below(1_000_000))
  @saved.change(diary => diary.begin(seed, glimpse))
}

pub fn answer(seed: u32, turn: Turn, given: Answer) {
  @saved.change(diary => diary.answer(seed, turn, given))
}
