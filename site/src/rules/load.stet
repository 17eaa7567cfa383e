// What a cart carries, and what that's worth.
import random { Rng }

pub table Good | price: Int | singular: Str | plural: Str {
  cheese       | 3          | "cheese"      | "cheeses"
  goose        | 7          | "goose"       | "geese"
  barrel       | 12         | "barrel"      | "barrels"
}

pub const shelf_size = 7
pub const place_count = 3 * shelf_size

pub const least_worth = 70
pub const greatest_worth = 130

// With fewer goods than this, a player could count them at a glance and have nothing to estimate.
const fewest_goods = 13
const most_goods = 18

// The places on a cart's three shelves, from the top left. Some of them are empty.
pub type Load { pub readonly places: List<Good?> }
  claim @places.size == place_count
  claim least_worth <= worth_of(@places) <= greatest_worth

fn count_of(places: [Good?], good: Good) -> Int { places.count(place => place == good) }

fn worth_of(places: [Good?]) -> Int {
  count_of(places, :cheese) * Good.cheese.price
    + count_of(places, :goose) * Good.goose.price
    + count_of(places, :barrel) * Good.barrel.price
}

pub fn Load.count(self, good: Good) -> Int {
  claim result == @places.count_of(some(good))

  count_of(@places, good)
}

pub fn Load.worth(self) -> Int {
  claim result == @places.sum(place => place?.price else 0)

  worth_of(@places)
}

// Two loads have the same mix just when they have the same goods.
pub spec fn Load.mix(self) -> (Int, Int, Int) { (@count(:cheese), @count(:goose), @count(:barrel)) }

pub fn Load.has_same_goods(self, other: Load) -> Bool {
  claim result == every good: Good { @count(good) == other.count(good) }

  Good.all.all(good => @count(good) == other.count(good))
}

// Whether more than half of the places hold something different.
pub fn Load.looks_unlike(self, other: Load) -> Bool {
  claim if result { @places != other.places }
  claim result == (range_list(0, 21).count(at => @places.get(at) != other.places.get(at)) >= 11)

  var changed = 0
  for at in 0..place_count {
    if @places[at] != other.places[at] { changed += 1 }
  }

  2 * changed > place_count
}

// The same goods, moved about until they no longer look like this load.
pub fn Load.rearranged(self, edit rng: Rng) -> Load {
  claim is_permutation(result.places, @places)
  claim result.has_same_goods(self) and result.worth() == @worth()
  claim result.looks_unlike(self)

  loop {
    var places = @places
    rng.shuffle(edit places)
    moved = Load { places }
    if moved.looks_unlike(self) { return moved }
  }
}

// Where the good at this place goes when each kind is sorted onto a shelf of its own.
pub fn Load.sorted_place(self, at: Int) -> Int {
  good = @places[at] else return at
  Int(good) * shelf_size + count_of(@places[..at], good)
}

// A load with a shelf for each kind of good, or none if no cart would carry it.
pub fn tidy_load(cheeses: Int, geese: Int, barrels: Int) -> Load? {
  claim if result is some(load)
      and 0 <= cheeses <= shelf_size
      and 0 <= geese <= shelf_size
      and 0 <= barrels <= shelf_size {
    load.mix() == (cheeses, geese, barrels)
  }

  places = shelf(:cheese, cheeses) + shelf(:goose, geese) + shelf(:barrel, barrels)
  if not (fewest_goods <= cheeses + geese + barrels <= most_goods) { return none }
  if not (least_worth <= worth_of(places) <= greatest_worth) { return none }
  Load { places }
}

fn shelf(good: Good, count: Int) -> List<Good?> {
  claim every other: Good {
    result.count_of(some(other)) == if other == good { count.clamp(0, shelf_size) } else { 0 }
  }

  List.filled_by(shelf_size, at => if at < count { some(good) } else { none })
}

// A load that can be shown for as long as anyone likes, since it's too sparse for any day to deal.
pub fn sample() -> Load {
  (cheese, goose, barrel) = (some(Good.cheese), some(Good.goose), some(Good.barrel))
  Load {
    places: [
      barrel, none, cheese, goose, none, none, cheese,
      none, goose, none, barrel, barrel, none, goose,
      cheese, none, goose, none, cheese, barrel, none,
    ],
  }
}

// Each mix of goods that a cart may carry.
pub fn all_loads() -> List<Load> {
  claim result.all_distinct(load => load.mix())

  var loads = List<Load>()
  for cheeses in 2..=shelf_size {
    for geese in 2..=shelf_size {
      for barrels in 2..=shelf_size {
        invariant every load in loads { load.mix() < (cheeses, geese, barrels) }

        if tidy_load(cheeses, geese, barrels) is some(load) { loads.push(load) }
      }
    }
  }

  loads
}
