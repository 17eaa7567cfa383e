// What a cart carries, and what that's worth.
import random { Rng }

import ./day { Kind }

pub table Good | price: Int | singular: Str | plural: Str {
  cheese       | 3          | "cheese"      | "cheeses"
  goose        | 7          | "goose"       | "geese"
  barrel       | 12         | "barrel"      | "barrels"
}

pub const shelf_size = 7
pub const place_count = 3 * shelf_size

// No load is worth less or more than this. A market day's use the whole range.
pub const least_worth = 60
pub const greatest_worth = 140

// With fewer goods than this, a player could count them at a glance and have nothing to estimate.
const fewest_goods = 13
const most_goods = 18

// The places on a cart's three shelves, from the top left. Some of them are empty.
pub type Load { pub readonly places: List<Good?> }
  claim @places.size == place_count
  claim least_worth <= worth_of(@places) <= greatest_worth

fn count_of(places: [Good?], good: Good) -> Int { places.count(place => place == good) }

fn worth_of(places: [Good?]) -> Int {
  count_of(places, :cheese) * Good.cheese.price
    + count_of(places, :goose) * Good.goose.price
    + count_of(places, :barrel) * Good.barrel.price
}

pub fn Load.count(self, good: Good) -> Int {
  claim result == @places.count_of(some(good))

  count_of(@places, good)
}

pub fn Load.worth(self) -> Int {
  claim result == @places.sum(place => place?.price else 0)

  worth_of(@places)
}

// Two loads have the same mix just when they have the same goods.
pub spec fn Load.mix(self) -> (Int, Int, Int) { (@count(:cheese), @count(:goose), @count(:barrel)) }

pub fn Load.has_same_goods(self, other: Load) -> Bool {
  claim result == every good: Good { @count(good) == other.count(good) }

  Good.all.all(good => @count(good) == other.count(good))
}

pub spec fn Load.suits_market_day(self) -> Bool {
  13 <= @count(:cheese) + @count(:goose) + @count(:barrel) <= 18 and 60 <= @worth() <= 140
}

pub spec fn Load.suits_ordinary_day(self) -> Bool { @suits_market_day() and 70 <= @worth() <= 130 }

pub spec fn Load.suits(self, kind: Kind) -> Bool {
  if kind is :market { @suits_market_day() } else { @suits_ordinary_day() }
}

// Whether more than half of the places hold something different.
pub fn Load.looks_unlike(self, other: Load) -> Bool {
  claim if result { @places != other.places }
  claim result == (range_list(0, 21).count(at => @places.get(at) != other.places.get(at)) >= 11)

  var changed = 0
  for at in 0..place_count {
    if @places[at] != other.places[at] { changed += 1 }
  }

  2 * changed > place_count
}

// The same goods, moved about until they no longer look like this load.
pub fn Load.rearranged(self, edit rng: Rng) -> Load {
  claim is_permutation(result.places, @places)
  claim result.has_same_goods(self) and result.worth() == @worth()
  claim result.looks_unlike(self)

  loop {
    var places = @places
    rng.shuffle(edit places)
    moved = Load { places }
    if moved.looks_unlike(self) { return moved }
  }
}

// Where the good at this place goes when the goods are sorted by kind.
pub fn Load.sorted_place(self, at: Int) -> Int {
  good = @places[at] else return at
  @sorted_start(good) + count_of(@places[..at], good)
}

// Each kind has a shelf of its own, unless one would overflow. Then each follows the one before.
fn Load.sorted_start(self, good: Good) -> Int {
  if Good.all.all(kind => @count(kind) <= shelf_size) { return Int(good) * shelf_size }
  match good {
    :cheese => 0
    :goose => @count(:cheese)
    :barrel => @count(:cheese) + @count(:goose)
  }
}

// Sorting leaves every good on the cart, and hides none behind another.
pub proof fn sorting_shows_every_good(load: Load, at: Int, other: Int) {
  require 0 <= at < other < place_count
  claim 0 <= load.sorted_place(at) < place_count and 0 <= load.sorted_place(other) < place_count
  claim if load.places[at] is not none and load.places[other] is not none {
    load.sorted_place(at) != load.sorted_place(other)
  }

  kinds_share_the_places(load.places)
  if load.places[at] is some(good) {
    count_grows(load.places, good, at, other)
    count_grows(load.places, good, at, place_count)
  }

  if load.places[other] is some(good) { count_grows(load.places, good, other, place_count) }
}

proof fn kinds_share_the_places(places: [Good?]) {
  claim count_of(places, :cheese) + count_of(places, :goose) + count_of(places, :barrel)
    <= places.size
}

proof fn count_grows(places: [Good?], good: Good, at: Int, end: Int) {
  require 0 <= at < end <= places.size, places[at] == good
  claim count_of(places[..at], good) < count_of(places[..end], good)

  if end > at + 1 { count_grows(places, good, at, end - 1) }
}

// A load that can be shown for as long as anyone likes, since it's too sparse for any day to deal.
pub fn sample() -> Load {
  (cheese, goose, barrel) = (some(Good.cheese), some(Good.goose), some(Good.barrel))
  Load {
    places: [
      barrel, none, cheese, goose, none, none, cheese,
      none, goose, none, barrel, barrel, none, goose,
      cheese, none, goose, none, cheese, barrel, none,
    ],
  }
}

// What the carts of one kind of day may carry.
data Limits { fewest_of_a_good: Size, most_of_a_good: Size, least_worth: Int, greatest_worth: Int }

fn limits_of(kind: Kind) -> Limits {
  match kind {
    // Each good fits a shelf, and none is missing or alone, so all three prices always matter.
    :ordinary => Limits {
      fewest_of_a_good: 2,
      most_of_a_good: shelf_size,
      least_worth: 70,
      greatest_worth: 130,
    }
    // With more of one good than this, no rearrangement could change over half of the places.
    :market => Limits { fewest_of_a_good: 0, most_of_a_good: 15, least_worth, greatest_worth }
  }
}

// Each mix of goods that a cart may carry on this kind of day.
//
// A day picks its loads by their positions in this list, and shuffles each from the places that it
// has here. Saved days and links hold only a kind and a seed, so any change to the limits, the
// order or the layout would rewrite them all. day.tests notices one.
pub fn loads_for(kind: Kind) -> List<Load> {
  claim result.all_distinct(load => load.mix())
  claim every load in result { load.suits(kind) }

  limits = limits_of(kind)
  (fewest, most) = (limits.fewest_of_a_good, limits.most_of_a_good)
  var loads = List<Load>()
  for cheeses in fewest..=most {
    for geese in fewest..=most {
      for barrels in fewest..=most {
        invariant every load in loads { load.mix() < (cheeses, geese, barrels) }

        if load_of(kind, cheeses, geese, barrels) is some(load) { loads.push(load) }
      }
    }
  }

  loads
}

// These goods before they're shuffled, or none if they're too few, too many, too cheap or too dear.
fn load_of(kind: Kind, cheeses: Size, geese: Size, barrels: Size) -> Load? {
  require max(cheeses, max(geese, barrels)) <= limits_of(kind).most_of_a_good
  claim if result is some(load) { load.mix() == (cheeses, geese, barrels) and load.suits(kind) }

  if not (fewest_goods <= cheeses + geese + barrels <= most_goods) { return none }
  limits = limits_of(kind)
  worth = cheeses * Good.cheese.price + geese * Good.goose.price + barrels * Good.barrel.price
  if not (limits.least_worth <= worth <= limits.greatest_worth) { return none }

  // An ordinary load has a shelf for each good. On a market day they follow one another.
  (for_cheeses, for_geese) = if kind is :ordinary {
    (shelf_size, shelf_size)
  } else {
    (cheeses, geese)
  }

  places = stretch(:cheese, cheeses, for_cheeses)
    + stretch(:goose, geese, for_geese)
    + stretch(:barrel, barrels, place_count - for_cheeses - for_geese)
  prove places.count_of(some(Good.cheese)) == cheeses
  prove places.count_of(some(Good.goose)) == geese
  prove places.count_of(some(Good.barrel)) == barrels
  Load { places }
}

// A run of places that has these goods at its start, and is empty after them.
fn stretch(good: Good, count: Size, length: Size) -> List<Good?> {
  require count <= length
  claim result.size == length
  claim every other: Good {
    result.count_of(some(other)) == if other == good { count } else { 0 }
  }

  List.filled(count, some(good)) + List<Good?>.filled(length - count, none)
}
