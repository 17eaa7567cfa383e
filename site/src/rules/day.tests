import codec
import sha256

fn carts_of(traffic: Traffic) -> List<Cart> {
  List.filled_by(cart_count, turn => traffic.cart(turn))
}

// This finds the twins by their goods alone, as a player would have to.
test "each load crosses just twice, with three or more carts between" (kind: Kind, seed: u32) {
  traffic = deal(kind, seed)
  carts = carts_of(traffic)
  for turn, cart in carts {
    expect carts.count(other => other.load.has_same_goods(cart.load)) == 2
    twin = traffic.twin_of(turn)
    expect carts[twin].load.has_same_goods(cart.load)
    expect (twin - turn).abs() >= 4
  }
}

test "each number on the wheel comes up once a day" (kind: Kind, seed: u32) {
  numbers = carts_of(deal(kind, seed)).map(cart => cart.number)
  expect numbers.sorted() == [26, 31, 37, 44, 52, 58, 142, 148, 156, 163, 169, 174]
}

test "a high number tells you nothing about a load's worth, or about the time of day" {
  kind = each(Kind.ordinary, Kind.market)
  var worth_when_high = 0, worth_when_low = 0, high_openings = 0
  for seed in 0..400 {
    cart = deal(kind, u32(seed)).cart(0)
    if cart.is_high() {
      high_openings += 1
      worth_when_high += cart.load.worth()
    } else {
      worth_when_low += cart.load.worth()
    }
  }

  expect 170 <= high_openings <= 230
  expect (worth_when_high / high_openings - worth_when_low / (400 - high_openings)).abs() <= 5
}

// Saved days and shared links hold only a seed, so dealing differently would rewrite them.
test "a seed always deals the same day" {
  carts = carts_of(deal(:ordinary, 1))
  expect carts.map(cart => cart.number) == [44, 163, 58, 169, 37, 142, 148, 31, 156, 26, 52, 174]
  expect carts.map(cart => cart.load.worth())
    == [130, 96, 112, 118, 115, 99, 112, 118, 130, 96, 99, 115]
}

// A cart's number and its three shelves, with a letter for each good.
fn picture(cart: Cart) -> Text {
  letters = cart.load.places.map(place => place.map(good => Text(good.name[..1])) else ".")
  "{letters.chunks(7).map(shelf => shelf.join("")).join(" ")} {cart.number}"
}

fn pictures(kind: Kind, seed: u32) -> List<Text> { carts_of(deal(kind, seed)).map(picture) }

test "a seed's goods always stand in the same places" {
  expect pictures(:ordinary, 1) == [
    ".gbggbb gccc.g. ..gbbbg 44",
    "gbc.gg. b.g.ccc .bg.cgc 163",
    "gbcbccc g.g.bgg .g..gcb 58",
    "g.b.gbb c.bb.bg ..c.gb. 169",
    ".bcg.bb ..ggcbb .cb.gcc 37",
    "c..gbbb bgbcg.c ccc.... 142",
    ".bgg..c b.cb.bg ggcggcc 148",
    "....gbb .b.bcg. gbcgbb. 31",
    "....bbg ggcbbcg bggcgb. 156",
    ".bcgc.g .c.ccg. cgb.bgg 26",
    "...gbgc .b.c..b bccgbcc 52",
    "gb..g.g b..bgbc .bbcccc 174",
  ]
}

// One day can't show a change that only touches some loads, or some orders.
fn digest_of_days(kind: Kind) -> Text {
  var hash = sha256.Sha256()
  for step in 0..200 {
    // These are from both ends of the seeds that the page chooses, and the top of a link's range.
    for seed in [step, 999_999 - step, 4_294_967_295 - step] {
      hash.add(pictures(kind, u32(seed)).join("\n"))
    }
  }

  codec.hex(hash.digest())
}

test "hundreds of days are dealt as they were when the first one was saved" {
  expect digest_of_days(:ordinary)
    == "b02d4637160fff0525535678a8b4541355951d3cfcc219102688eed367e70365"
}

test "a market's loads are within its limits, and no one figure is close to them" (seed: u32) {
  loads = carts_of(deal(:market, seed))[..6].map(cart => cart.load)
  for load in loads {
    expect 13 <= load.places.count(place => place is not none) <= 18 and 60 <= load.worth() <= 140
  }

  worths = loads.map(load => load.worth())
  for figure in 0..=252 { expect worths.sum(worth => (worth - figure).abs()) >= 120 }
}

test "a market day has nothing to do with the ordinary day of its number" {
  numbers = List.filled_by(100, seed => Kind.all.map(kind => deal(kind, u32(seed)).cart(0).number))
  expect numbers.count(both => both[0] == both[1]) < 20
}

test "hundreds of market days are dealt as they were when the first one was saved" {
  expect carts_of(deal(:market, 77)).map(cart => cart.load.worth())
    == [83, 68, 138, 130, 115, 122, 83, 138, 115, 122, 68, 130]
  expect digest_of_days(:market)
    == "f3c2ef0561b08e0f28abfaf552a53f34cdecbe1a6c40ad5d5fc46e043c42e037"
}
