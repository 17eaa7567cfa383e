import ./diary { bookmark_at }

fn ordinary(seed: u32) -> DayId { DayId { kind: :ordinary, seed } }

// Days 1, 2 and 3 are over, day 4 was removed, and day 5 hasn't been played.
fn sample_diary() -> Diary {
  var diary = Diary()
  for seed in 1..=4 {
    diary.begin(ordinary(u32(seed)), :look)
    diary.close(ordinary(u32(seed)))
  }

  diary.remove(bookmark_at(diary.days, 3))
  diary
}

fn screen_on_arrival(diary: Diary, seed: u32?) -> Screen {
  link = link_to(seed.map(ordinary), diary)
  screen_for(diary, link, first_wish(link))
}

test "a link opens at its own day's ledger, or at the first screen if that day isn't saved" {
  diary = sample_diary()
  expect screen_on_arrival(diary, none) == :ledger(2)
  expect screen_on_arrival(diary, 1) == :ledger(0)
  expect screen_on_arrival(diary, 4) == :gate and link_to(ordinary(4), diary) == :to_removed_day
  expect screen_on_arrival(diary, 5) == :gate and not link_to(ordinary(5), diary).is_used()
  expect screen_on_arrival(Diary(), none) == :gate
}

test "a day under way comes before any link or wish, and ends the wish" {
  var diary = sample_diary()
  diary.begin(ordinary(6), :look)
  link = link_to(ordinary(each(1, 4, 5, 6)), diary)
  wish: Wish = each(:ledger, :picked_day(0, edition_of(diary)), gate_wish(link))
  expect screen_for(diary, link, wish) is :bridge(_, 0)
  expect wish.brought_up_to_date(diary, link) == :ledger
}
