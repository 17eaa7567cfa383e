import test_tabs { BrowserTab, css, open_tab, wait }

import ./helpers {
  day_1_estimates, lift_tarp, market_77_worths, open_day_1_ledger, open_repeats_of_day_1, totals,
  worth_shown, write_down,
}

with test_tabs

test "on a phone, either way up, the whole load is in view and nothing overflows" {
  (width, height) = each((360, 700), (844, 390))
  tab = open_tab("/?day=1")
  tab.resize(width, height)
  expect not tab.overflows_horizontally(css("html"))
  tab.click("Open the bridge")
  lift_tarp(tab)
  scene = tab.bounding_box(css(".scene"))
  goods = tab.bounding_boxes(css(".scene .good"))
  expect goods.size == 16
  for box in goods {
    expect scene.x <= box.x and box.x + box.width <= scene.x + scene.width
    expect 0.0 <= box.y and box.y + box.height <= F64(height)
  }

  ledger = open_repeats_of_day_1([day_1_estimates, day_1_estimates])
  ledger.resize(width, height)
  expect not ledger.overflows_horizontally(css("html"))
}

test "on a small phone that's on its side, lifting the tarp shows the load" {
  tab = open_tab("/?day=1")
  tab.resize(640, 360)
  tab.click("Open the bridge")
  lift_tarp(tab)
  goods = tab.bounding_boxes(css(".scene .good"))
  expect goods.count(box => 0.0 <= box.y and box.y + box.height <= 360.0) == 16
}

test "clicking about at random breaks nothing" {
  tab = open_day_1_ledger(day_1_estimates)
  tab.run_random_steps(60)
}

// The carts of the last day that a link can name, with a letter for each good, and their numbers.
const last_day: List<Text> = [
  "bb.bc.b gg...cb ..ggbc. 37",
  ".g.c.bg gb.bbcg cgcgg.b 142",
  "..g.b.c g.g.gbc ..ccggg 52",
  "gb.cgcg bgg.c.b gcb.bgc 148",
  "cgcc.gg .gcbc.c bc.g..b 163",
  "bgggccb gb..ggc c..b.c. 31",
  "ggb.cc. bg..cgg b.ggbbc 58",
  "b.bggbb ..c..cg ..cbg.b 169",
  ".b.b.cg g.g.gcc g...ggc 156",
  "g..gbcb .gc..cg cgbgbc. 174",
  "cc.ggg. c.b.gcc .bc.cgb 44",
  "bbbgg.c c.cgbbc g.ggcg. 26",
]

// Reads a cart's shelves back from where each good is drawn.
fn shelves_shown(tab: BrowserTab, cart: Str) -> Text {
  back = tab.bounding_box(css("{cart} rect[width='368'][height='212']"))
  var places = List<Text>.filled(21, ".")
  for name in ["cheese", "goose", "barrel"] {
    for box in tab.bounding_boxes(css("{cart} .{name}")) {
      across = (box.x + box.width / 2.0 - back.x) / back.width
      down = (box.y + box.height / 2.0 - back.y) / back.height
      places[
        (down * 3.0).floor().to_int_clamped(0, 2) * 7 + (across * 7.0).floor().to_int_clamped(0, 6)
      ] = name[..1]
    }
  }

  places.chunks(7).map(shelf => shelf.join("")).join(" ")
}

// The rules' own tests don't run as JavaScript, so this pins a whole deal as the page draws it.
test "a link's day has its own carts at the bridge, and in the ledger" {
  set_time_limit(2m)
  tab = open_tab("/?day=4294967295")
  tab.click("Open the bridge")
  for turn, expected in last_day {
    lift_tarp(tab)
    shelves = shelves_shown(tab, ".scene")
    wait(6s)
    expect "{shelves} {tab.texts(css("#question b")).join("")}" == expected
    tab.click("More")
    write_down(tab, "{day_1_estimates[turn]}")
  }

  for at, (low, high) in [(0, 7), (6, 1), (2, 8), (11, 3), (10, 4), (5, 9)] {
    expect last_day[low].starts_with(shelves_shown(tab, ".twins:nth-child({at + 1}) figure.low"))
    expect last_day[high].starts_with(shelves_shown(tab, ".twins:nth-child({at + 1}) figure.high"))
  }

  expect tab.texts(css(".gain b")) == ["+1", "−10", "+40", "+40", "−22", "−25"]
  expect tab.texts(css(".totals dd")) == ["622", "646", "636", "3%", "15"]
  expect tab.texts(css(".order .number")).join(" ") == "37 142 52 148 163 31 58 169 156 174 44 26"
}

test "a market day has its own carts at the bridge, and in the ledger" {
  tab = open_tab("/?market=77")
  tab.click("Open the bridge")
  for worth in market_77_worths {
    lift_tarp(tab)
    expect worth_shown(tab) == worth
    wait(6s)
    tab.click("More")
    write_down(tab, "{worth}")
  }

  expect totals(tab) == ["656", "656", "656", "0%", "0"]
  expect tab.texts(css(".order .number")).join(" ") == "163 169 26 37 148 44 58 174 52 142 31 156"
}
