import random

fn sample_load() -> Load {
  load_of(:ordinary, 6, 4, 3) else panic("a cart may carry this")
}

test "a load is worth the prices of its goods" {
  load = sample_load()
  expect (load.count(:cheese), load.count(:goose), load.count(:barrel)) == (6, 4, 3)
  expect load.worth() == 18 + 28 + 36
}

test "no cart carries a load that's too sparse, too full, too cheap or too dear" {
  expect load_of(:ordinary, 4, 4, 4) is none
  expect load_of(:ordinary, 7, 7, 5) is none
  expect load_of(:ordinary, 7, 3, 2) is none
  expect load_of(:ordinary, 2, 6, 7) is none
}

test "there are many mixes of goods, and no two are the same" {
  loads = loads_for(:ordinary)
  expect loads.size > 50
  expect loads.all(load => loads.count(other => other.has_same_goods(load)) == 1)
}

test "swapping two goods isn't enough to disguise a load" {
  load = sample_load()
  var places = load.places
  places.swap(0, 14)
  expect not Load { places }.looks_unlike(load)
}

test "a rearranged load has the same goods in other places" (seed: u32) {
  var rng = random.new(seed)
  load = sample_load()
  moved = load.rearranged(edit rng)
  expect (moved.count(:cheese), moved.count(:goose), moved.count(:barrel)) == (6, 4, 3)
  expect moved.places != load.places
}

test "sorting any rearrangement gives back the tidy load" (seed: u32) {
  var rng = random.new(seed)
  tidy = rng.choice(loads_for(:ordinary)) else panic("there are loads")
  moved = tidy.rearranged(edit rng)
  var sorted = List<Good?>.filled(place_count, none)
  for at, place in moved.places {
    if place is not none { sorted[moved.sorted_place(at)] = place }
  }

  expect sorted == tidy.places
}

fn counts(load: Load) -> List<Int> { Good.all.map(good => load.count(good)) }

// At best, each place that doesn't hold the commonest good changes, and so does one that did.
test "a market has every mix of 13 to 18 goods that's worth 60 to 140, if it can be disguised" {
  var expected = List<List<Int>>()
  for cheeses in 0..=21 {
    for geese in 0..=21 {
      for barrels in 0..=21 {
        if 13 <= cheeses + geese + barrels <= 18
            and 60 <= 3 * cheeses + 7 * geese + 12 * barrels <= 140
            and 2 * (21 - max(cheeses, max(geese, barrels))) >= 11 {
          expected.push([cheeses, geese, barrels])
        }
      }
    }
  }

  expect loads_for(:market).map(counts) == expected
  expect expected.has([0, 15, 0]) and expected.has([15, 0, 3]) and expected.has([2, 0, 11])
}

test "every market load can be rearranged, and sorts with each good in a place of its own" {
  var rng = random.new(1)
  for packed in loads_for(:market) {
    moved = packed.rearranged(edit rng)
    var sorted = List<Good?>.filled(place_count, none)
    for at, place in moved.places {
      if place is not none { sorted[moved.sorted_place(at)] = place }
    }

    expect sorted.filter(place => place is not none)
      == packed.places.filter(place => place is not none)
  }
}
