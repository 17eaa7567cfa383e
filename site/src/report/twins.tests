import test_tabs { BrowserTab, css, wait }

import ../helpers {
  appraise, close_early, day_1_estimates, market_77_worths, open_day_1_ledger, open_saved,
  saved_day, start_day_1, wait_for_question, write_down,
}

with test_tabs

test "each pair's card has its goods, its numbers and its estimates" {
  tab = open_day_1_ledger(day_1_estimates)
  expect tab.texts(css(".gain b")) == ["+35", "+30", "+25", "+29", "0", "−7"]
  expect tab.texts(css(".gain.won b")) == ["+35", "+30", "+25", "+29"]
  expect tab.texts(css(".twins .low figcaption b")).join(" ")
    == "44 100 26 80 58 95 31 101 37 90 52 112"
  expect tab.texts(css(".twins .high figcaption b")).join(" ")
    == "156 135 163 110 148 120 169 130 174 90 142 105"
  expect tab.texts(css(".twins:nth-child(2) figcaption span")) == [
    "Cart 10: he shouted 26",
    "You said more, then 80",
    "Cart 2: he shouted 163",
    "You said more, then 110",
  ]
  expect tab.has_text(css(".twins:first-child h4"), "Each worth 130 coins")
  expect tab.texts(css(".twins:first-child h4 small")) == ["3 cheeses, 7 geese, 6 barrels"]
}

test "only completed pairs get a card" {
  expect open_day_1_ledger(day_1_estimates[..8]).texts(css(".gain b")) == ["+25", "+29"]
}

// Where one kind of good is drawn on one of the first two carts, in pixels from that cart's corner.
fn spots(tab: BrowserTab, side: Str, good: Str) -> List<(Int, Int)> {
  cart = ".twins:first-child figure.{side} svg"
  corner = tab.bounding_box(css(cart))
  tab.bounding_boxes(css("{cart} .{good}"))
    .map(
      box => ((box.x - corner.x).to_int_clamped(0, 999), (box.y - corner.y).to_int_clamped(0, 999))
    )
    .sorted()
}

test "the twins look different until their goods are sorted" {
  tab = open_day_1_ledger(day_1_estimates)
  expect spots(tab, "low", "goose") != spots(tab, "high", "goose")
  tab.set_reduced_motion(true)
  tab.click("Sort the goods")
  wait(1s)
  for (good, count) in [("cheese", 3), ("goose", 7), ("barrel", 6)] {
    expect spots(tab, "low", good).size == count
    expect spots(tab, "low", good) == spots(tab, "high", good)
  }
}

// The first load of market day 77 has 9 cheeses and 8 geese, and a shelf holds 7.
test "sorting shows every good of a load that overflows a shelf" {
  tab = open_saved([saved_day(77, market_77_worths, kind: :market)])
  tab.set_reduced_motion(true)
  tab.click("Sort the goods")
  wait(1s)
  expect spots(tab, "low", "good").size == 17
  expect spots(tab, "low", "good") == spots(tab, "high", "good")
  goods = tab.bounding_boxes(css(".twins:first-child figure.low .good"))
  for box in goods {
    (x, y) = (box.x + box.width / 2.0, box.y + box.height / 2.0)
    expect goods.count(it => it.x < x < it.x + it.width and it.y < y < it.y + it.height) == 1
  }
}

fn coordinate(tab: BrowserTab, selector: Str, name: Str) -> F64? {
  tab.attribute(css(".twins:first-child .tug {selector}"), name)?.to_float()
}

// The line starts at 56, and has 1.5 units for each coin.
test "the ropes run from the troll's numbers to the estimates" {
  tab = open_day_1_ledger(day_1_estimates)
  expect coordinate(tab, ".low line", "x1") == 122.0
    and coordinate(tab, ".low circle", "cx") == 206.0
  expect coordinate(tab, ".high line", "x1") == 290.0
    and coordinate(tab, ".high circle", "cx") == 258.5
  expect coordinate(tab, ".low line", "x2") == 206.0
    and coordinate(tab, ".high line", "x2") == 258.5
  expect coordinate(tab, ".worth", "x1") == 251.0
}

test "the greatest estimate stays on the line" {
  expect coordinate(open_day_1_ledger([252; 12]), ".low circle", "cx") == 356.0
}

test "a card has the replies that were given, even one that the estimate contradicts" {
  tab = start_day_1()
  appraise(tab, day_1_estimates[..6])
  wait_for_question(tab)
  tab.click("Less")
  write_down(tab, "160")
  close_early(tab)
  expect tab.texts(css(".twins figcaption span")) == [
    "Cart 3: he shouted 58",
    "You said more, then 95",
    "Cart 7: he shouted 148",
    "You said less, then 160",
  ]
}
