import test_tabs { BrowserTab, css, open_tab, wait }

import ./helpers {
  appraise, close_early, day_1_estimates, goods_shown, lift_tarp, open_day_1_ledger,
  open_repeats_of_day_1, progress, start_day_1, wait_for_question, write_down,
}
import ./rules/load { Good, market_loads, ordinary_loads }

with test_tabs

const invited = "Someone has sent you their day. You'll get the same carts and numbers."

test "a link invites you to a day, unless it's garbled" {
  expect open_tab("/?day=1").is_visible(invited)
  tab = open_tab(
    each("/", "/?day=", "/?day=goose", "/?day=-1", "/?day=99999999999", "/?market=", "/?market=-1")
  )
  expect tab.count(css(".invitation")) == 0
  tab.click("Open the bridge")
  expect progress(tab) == "Cart 1 of 12"
}

test "the first screen doesn't show day 0's first cart before its glimpse" {
  tab = open_tab("/?day=0")
  on_show = goods_shown(tab)
  tab.click("Open the bridge")
  lift_tarp(tab)
  expect goods_shown(tab) == [6, 3, 7] and on_show != [6, 3, 7]
}

test "the goods on the first screen are those of no cart that can be dealt" {
  on_show = goods_shown(open_tab("/"))
  expect on_show.all(count => count > 0)
  for dealt in ordinary_loads() + market_loads() {
    expect Good.all.map(good => dealt.count(good)) != on_show
  }
}

test "a glimpse lasts as long as its button says" {
  (label, seconds) = each(("A glance 2s", 2), ("A look 4s", 4), ("A stare 8s", 8))
  tab = open_tab("/?day=1")
  tab.click(label)
  tab.click("Open the bridge")
  lift_tarp(tab)
  wait(1s * seconds - 100ms)
  expect goods_shown(tab) == [3, 7, 6]
  wait(200ms)
  expect goods_shown(tab) == [0, 0, 0]
}

test "a twin gets the same glimpse after a reload, and the next day offers it again" {
  tab = open_tab("/?day=1")
  tab.click("A glance 2s")
  tab.click("Open the bridge")
  appraise(tab, day_1_estimates[..8])
  tab.reload()
  lift_tarp(tab)
  wait(1900ms)
  expect goods_shown(tab) == [3, 7, 6]
  wait(200ms)
  expect goods_shown(tab) == [0, 0, 0]
  close_early(tab)
  tab.click("New day")
  expect tab.texts(css("[aria-pressed=true]")) == ["Ordinary day", "A glance 2s"]
}

test "a reload keeps the answers, and starts the present cart again" {
  tab = start_day_1()
  appraise(tab, [100, 110])
  wait_for_question(tab)
  tab.reload()
  expect progress(tab) == "Cart 3 of 12" and tab.count(css(".pips .done")) == 2
  wait_for_question(tab)
  expect tab.texts(css(".shout")) == ["58!"]
}

test "when two tabs are at the same cart, one answer moves them both on" {
  first = start_day_1()
  second = open_tab("/")
  wait_for_question(second)
  second.click("Less")
  second.type("Your estimate, in coins", "7")
  appraise(first, [100])
  expect progress(first) == "Cart 2 of 12" and progress(second) == "Cart 2 of 12"
  wait_for_question(second)
  second.click("Less")
  expect second.value("Your estimate, in coins") == ""
  write_down(second, "110")
  expect progress(first) == "Cart 3 of 12"
}

test "a day can be played though the browser has no room to save it" {
  tab = open_tab("/?day=1")
  tab.set_storage_full(true)
  tab.click("Open the bridge")
  appraise(tab, [100, 110])
  expect progress(tab) == "Cart 3 of 12"
}

test "a diary that can't be read gives a fresh start" {
  tab = open_tab("/")
  tab.store(
    :local,
    "diary",
    `{"days":[{"seed":1,"glimpse":"look","answers":[{"guess":"more","estimate":-5}]}]}`,
  )
  tab.reload()
  tab.click("Open the bridge")
  expect progress(tab) == "Cart 1 of 12"
}

test "on a phone, either way up, the whole load is in view and nothing overflows" {
  (width, height) = each((360, 700), (844, 390))
  tab = open_tab("/?day=1")
  tab.resize(width, height)
  expect not tab.overflows_horizontally(css("html"))
  tab.click("Open the bridge")
  lift_tarp(tab)
  scene = tab.bounding_box(css(".scene"))
  goods = tab.bounding_boxes(css(".scene .good"))
  expect goods.size == 16
  for box in goods {
    expect scene.x <= box.x and box.x + box.width <= scene.x + scene.width
    expect 0.0 <= box.y and box.y + box.height <= F64(height)
  }

  ledger = open_repeats_of_day_1([day_1_estimates, day_1_estimates])
  ledger.resize(width, height)
  expect not ledger.overflows_horizontally(css("html"))
}

test "on a small phone that's on its side, lifting the tarp shows the load" {
  tab = open_tab("/?day=1")
  tab.resize(640, 360)
  tab.click("Open the bridge")
  lift_tarp(tab)
  goods = tab.bounding_boxes(css(".scene .good"))
  expect goods.count(box => 0.0 <= box.y and box.y + box.height <= 360.0) == 16
}

test "clicking about at random breaks nothing" {
  tab = open_day_1_ledger(day_1_estimates)
  tab.run_random_steps(60)
}

// The carts of the last day that a link can name, with a letter for each good, and their numbers.
const last_day: List<Text> = [
  "bb.bc.b gg...cb ..ggbc. 37",
  ".g.c.bg gb.bbcg cgcgg.b 142",
  "..g.b.c g.g.gbc ..ccggg 52",
  "gb.cgcg bgg.c.b gcb.bgc 148",
  "cgcc.gg .gcbc.c bc.g..b 163",
  "bgggccb gb..ggc c..b.c. 31",
  "ggb.cc. bg..cgg b.ggbbc 58",
  "b.bggbb ..c..cg ..cbg.b 169",
  ".b.b.cg g.g.gcc g...ggc 156",
  "g..gbcb .gc..cg cgbgbc. 174",
  "cc.ggg. c.b.gcc .bc.cgb 44",
  "bbbgg.c c.cgbbc g.ggcg. 26",
]

// Reads a cart's shelves back from where each good is drawn.
fn shelves_shown(tab: BrowserTab, cart: Str) -> Text {
  back = tab.bounding_box(css("{cart} rect[width='368'][height='212']"))
  var places = List<Text>.filled(21, ".")
  for name in ["cheese", "goose", "barrel"] {
    for box in tab.bounding_boxes(css("{cart} .{name}")) {
      across = (box.x + box.width / 2.0 - back.x) / back.width
      down = (box.y + box.height / 2.0 - back.y) / back.height
      places[
        (down * 3.0).floor().to_int_clamped(0, 2) * 7 + (across * 7.0).floor().to_int_clamped(0, 6)
      ] = name[..1]
    }
  }

  places.chunks(7).map(shelf => shelf.join("")).join(" ")
}

// The rules' own tests don't run as JavaScript, so this pins a whole deal as the page draws it.
test "a link's day has its own carts at the bridge, and in the ledger" {
  set_time_limit(2m)
  tab = open_tab("/?day=4294967295")
  tab.click("Open the bridge")
  for turn, expected in last_day {
    lift_tarp(tab)
    shelves = shelves_shown(tab, ".scene")
    wait(6s)
    expect "{shelves} {tab.texts(css("#question b")).join("")}" == expected
    tab.click("More")
    write_down(tab, "{day_1_estimates[turn]}")
  }

  for at, (low, high) in [(0, 7), (6, 1), (2, 8), (11, 3), (10, 4), (5, 9)] {
    expect last_day[low].starts_with(shelves_shown(tab, ".twins:nth-child({at + 1}) figure.low"))
    expect last_day[high].starts_with(shelves_shown(tab, ".twins:nth-child({at + 1}) figure.high"))
  }

  expect tab.texts(css(".gain b")) == ["+1", "−10", "+40", "+40", "−22", "−25"]
  expect tab.texts(css(".totals dd")) == ["622", "646", "636", "3%", "15"]
  expect tab.texts(css(".order .number")).join(" ") == "37 142 52 148 163 31 58 169 156 174 44 26"
}
