// Keeps the address and the player's wish, from which rules/screen.stet works out what's on show.
import router

import ./rules/day { DayId, Kind }
import ./rules/played_day { Glimpse }
import ./rules/screen { Link, Screen, Wish, edition_of, first_wish, gate_wish, link_to, screen_for }
import ./saving

pub live link: Link = link_to(day_in_address(), saving.diary)

var last_wish = first_wish(@link)
live wish = @last_wish.brought_up_to_date(saving.diary, @link)

// A wish that has been overtaken stays so, even if the diary goes back to how it was.
task keep_wish {
  run while @last_wish != @wish

  @last_wish = @wish
}

pub live on_show: Screen = screen_for(saving.diary, @link, @wish)

fn day_in_address() -> DayId? {
  for kind in Kind.all {
    text = router.query(kind.link_name) else continue
    return DayId { kind, seed: try u32.of(try text.to_int()) }
  }

  none
}

pub fn go_to_gate() { @last_wish = gate_wish(@link) }

// From a removed day's link, going back counts as picking the latest day.
pub fn go_to_ledger() {
  if @link is :to_removed_day { drop_used_link() }
  @last_wish = :ledger
}

pub fn pick_day(at: Int) {
  if @link != :to_saved_day(at) { drop_used_link() }
  @last_wish = :picked_day(at, edition_of(saving.diary))
}

// Once the player has moved on, the address mustn't name a day other than the one on show.
pub fn drop_used_link() {
  if @link.is_used() { router.replace("/") }
}

// A day that's under way comes first, and after a reload it still ends at its own ledger.
task leave_used_link {
  run while @link.is_used() and @on_show is :bridge(_, _)

  drop_used_link()
}

// An invitation's day comes before the kind that's asked for.
pub fn open_bridge(kind: Kind, glimpse: Glimpse) {
  id = if @link is :invitation(invited) {
    invited
  } else {
    saving.diary.unplayed_day(kind, u32(Random.below(1_000_000)))
  }

  saving.begin(id, glimpse)

  // If another tab turns out to have played that day, its ledger is what's left to see.
  @last_wish = :ledger
}
