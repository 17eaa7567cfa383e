// What a cart carries, and what that's worth.
import random { Rng }

pub table Good | price: Int | singular: Str | plural: Str {
  cheese       | 3          | "cheese"      | "cheeses"
  goose        | 7          | "goose"       | "geese"
  barrel       | 12         | "barrel"      | "barrels"
}

pub const shelf_size = 7
pub const place_count = 3 * shelf_size

// No load is worth less or more than this. A market day's use the whole range.
pub const least_worth = 60
pub const greatest_worth = 140

const least_ordinary_worth = 70
const greatest_ordinary_worth = 130

// With fewer goods than this, a player could count them at a glance and have nothing to estimate.
const fewest_goods = 13
const most_goods = 18

// With more of one good than this, no rearrangement could change over half of the places.
const most_of_a_kind = 15

// The places on a cart's three shelves, from the top left. Some of them are empty.
pub type Load { pub readonly places: List<Good?> }
  claim @places.size == place_count
  claim least_worth <= worth_of(@places) <= greatest_worth

fn count_of(places: [Good?], good: Good) -> Int { places.count(place => place == good) }

fn worth_of(places: [Good?]) -> Int {
  count_of(places, :cheese) * Good.cheese.price
    + count_of(places, :goose) * Good.goose.price
    + count_of(places, :barrel) * Good.barrel.price
}

pub fn Load.count(self, good: Good) -> Int {
  claim result == @places.count_of(some(good))

  count_of(@places, good)
}

pub fn Load.worth(self) -> Int {
  claim result == @places.sum(place => place?.price else 0)

  worth_of(@places)
}

// Two loads have the same mix just when they have the same goods.
pub spec fn Load.mix(self) -> (Int, Int, Int) { (@count(:cheese), @count(:goose), @count(:barrel)) }

pub fn Load.has_same_goods(self, other: Load) -> Bool {
  claim result == every good: Good { @count(good) == other.count(good) }

  Good.all.all(good => @count(good) == other.count(good))
}

pub spec fn Load.suits_market_day(self) -> Bool {
  13 <= @count(:cheese) + @count(:goose) + @count(:barrel) <= 18 and 60 <= @worth() <= 140
}

pub spec fn Load.suits_ordinary_day(self) -> Bool { @suits_market_day() and 70 <= @worth() <= 130 }

// Whether more than half of the places hold something different.
pub fn Load.looks_unlike(self, other: Load) -> Bool {
  claim if result { @places != other.places }
  claim result == (range_list(0, 21).count(at => @places.get(at) != other.places.get(at)) >= 11)

  var changed = 0
  for at in 0..place_count {
    if @places[at] != other.places[at] { changed += 1 }
  }

  2 * changed > place_count
}

// The same goods, moved about until they no longer look like this load.
pub fn Load.rearranged(self, edit rng: Rng) -> Load {
  claim is_permutation(result.places, @places)
  claim result.has_same_goods(self) and result.worth() == @worth()
  claim result.looks_unlike(self)

  loop {
    var places = @places
    rng.shuffle(edit places)
    moved = Load { places }
    if moved.looks_unlike(self) { return moved }
  }
}

// Where the good at this place goes when the goods are sorted by kind.
pub fn Load.sorted_place(self, at: Int) -> Int {
  good = @places[at] else return at
  @sorted_start(good) + count_of(@places[..at], good)
}

// Each kind has a shelf of its own, unless one would overflow. Then each follows the one before.
fn Load.sorted_start(self, good: Good) -> Int {
  if Good.all.all(kind => @count(kind) <= shelf_size) { return Int(good) * shelf_size }
  match good {
    :cheese => 0
    :goose => @count(:cheese)
    :barrel => @count(:cheese) + @count(:goose)
  }
}

// Sorting leaves every good on the cart, and hides none behind another.
pub proof fn sorting_shows_every_good(load: Load, at: Int, other: Int) {
  require 0 <= at < other < place_count
  claim 0 <= load.sorted_place(at) < place_count and 0 <= load.sorted_place(other) < place_count
  claim if load.places[at] is not none and load.places[other] is not none {
    load.sorted_place(at) != load.sorted_place(other)
  }

  kinds_share_the_places(load.places)
  if load.places[at] is some(good) {
    count_grows(load.places, good, at, other)
    count_grows(load.places, good, at, place_count)
  }

  if load.places[other] is some(good) { count_grows(load.places, good, other, place_count) }
}

proof fn kinds_share_the_places(places: [Good?]) {
  claim count_of(places, :cheese) + count_of(places, :goose) + count_of(places, :barrel)
    <= places.size
}

proof fn count_grows(places: [Good?], good: Good, at: Int, end: Int) {
  require 0 <= at < end <= places.size, places[at] == good
  claim count_of(places[..at], good) < count_of(places[..end], good)

  if end > at + 1 { count_grows(places, good, at, end - 1) }
}

// A load with a shelf for each kind of good, or none if no ordinary day's cart would carry it.
pub fn tidy_load(cheeses: Int, geese: Int, barrels: Int) -> Load? {
  claim if result is some(load)
      and 0 <= cheeses <= shelf_size
      and 0 <= geese <= shelf_size
      and 0 <= barrels <= shelf_size {
    load.mix() == (cheeses, geese, barrels) and load.suits_ordinary_day()
  }

  places = shelf(:cheese, cheeses) + shelf(:goose, geese) + shelf(:barrel, barrels)
  if not (fewest_goods <= cheeses + geese + barrels <= most_goods) { return none }
  if not (least_ordinary_worth <= worth_of(places) <= greatest_ordinary_worth) { return none }
  Load { places }
}

fn shelf(good: Good, count: Int) -> List<Good?> {
  claim every other: Good {
    result.count_of(some(other)) == if other == good { count.clamp(0, shelf_size) } else { 0 }
  }

  List.filled_by(shelf_size, at => if at < count { some(good) } else { none })
}

// A load that can be shown for as long as anyone likes, since it's too sparse for any day to deal.
pub fn sample() -> Load {
  (cheese, goose, barrel) = (some(Good.cheese), some(Good.goose), some(Good.barrel))
  Load {
    places: [
      barrel, none, cheese, goose, none, none, cheese,
      none, goose, none, barrel, barrel, none, goose,
      cheese, none, goose, none, cheese, barrel, none,
    ],
  }
}

// Each mix of goods that a cart may carry on an ordinary day.
pub fn ordinary_loads() -> List<Load> {
  claim result.all_distinct(load => load.mix())
  claim every load in result { load.suits_ordinary_day() }

  var loads = List<Load>()
  for cheeses in 2..=shelf_size {
    for geese in 2..=shelf_size {
      for barrels in 2..=shelf_size {
        invariant every load in loads { load.mix() < (cheeses, geese, barrels) }

        if tidy_load(cheeses, geese, barrels) is some(load) { loads.push(load) }
      }
    }
  }

  loads
}

// A load with one kind of good after another, or none if no market day's cart would carry it.
fn packed_load(cheeses: Size, geese: Size, barrels: Size) -> Load? {
  claim if result is some(load) {
    load.mix() == (cheeses, geese, barrels) and load.suits_market_day()
  }

  goods = cheeses + geese + barrels
  worth = cheeses * Good.cheese.price + geese * Good.goose.price + barrels * Good.barrel.price
  if not (fewest_goods <= goods <= most_goods and least_worth <= worth <= greatest_worth) {
    return none
  }

  Load {
    places: List.filled(cheeses, some(Good.cheese))
      + List.filled(geese, some(Good.goose))
      + List.filled(barrels, some(Good.barrel))
      + List<Good?>.filled(place_count - goods, none),
  }
}

// Each mix of goods that a cart may carry on a market day.
pub fn market_loads() -> List<Load> {
  claim result.all_distinct(load => load.mix())
  claim every load in result { load.suits_market_day() }

  var loads = List<Load>()
  for cheeses in 0..=most_of_a_kind {
    for geese in 0..=most_of_a_kind {
      for barrels in 0..=most_of_a_kind {
        invariant every load in loads { load.mix() < (cheeses, geese, barrels) }

        if packed_load(cheeses, geese, barrels) is some(load) { loads.push(load) }
      }
    }
  }

  loads
}
