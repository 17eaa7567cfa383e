import test_tabs { BoundingBox, BrowserTab, css, open_tab, role, wait }

import ./helpers {
  appraise, goods_shown, lift_tarp, progress, start_day_1, wait_for_question, write_down,
}

with test_tabs

test "the prices are on show" {
  expect start_day_1().texts(css(".prices li"))
    == ["cheese 3 coins", "goose 7 coins", "barrel 12 coins"]
}

test "the goods show for four seconds, and only when the tarp is lifted" {
  tab = start_day_1()
  wait(1m)
  expect goods_shown(tab) == [0, 0, 0]
  tab.click("Lift the tarp")
  wait(3900ms)
  expect goods_shown(tab) == [3, 7, 6]
  expect tab.name_of(css(".scene")).starts_with("On the cart: goose, barrel, goose, goose, barrel,")
  expect tab.texts(role(:alert)) == [tab.name_of(css(".scene"))]
  wait(200ms)
  expect tab.count(role(:alert)) == 0
  expect goods_shown(tab) == [0, 0, 0] and not tab.is_visible("Lift the tarp")
  expect tab.name_of(css(".scene")).starts_with("A covered cart")
}

test "a glimpse lasts as long as its button says" {
  (label, seconds) = each(("A glance 2s", 2), ("A look 4s", 4), ("A stare 8s", 8))
  tab = open_tab("/?day=1")
  tab.click(label)
  tab.click("Open the bridge")
  lift_tarp(tab)
  wait(1s * seconds - 100ms)
  expect goods_shown(tab) == [3, 7, 6]
  wait(200ms)
  expect goods_shown(tab) == [0, 0, 0]
}

fn holds(outer: BoundingBox, inner: BoundingBox) -> Bool {
  outer.x <= inner.x
    and inner.x + inner.width <= outer.x + outer.width
    and outer.y <= inner.y
    and inner.y + inner.height <= outer.y + outer.height
}

// The sizes are on both sides of each change of layout, and go down to a page that's zoomed in.
test "in a window of any shape, every good is in view for the glimpse, and then the question" {
  set_time_limit(2m)
  width = each(320, 480, 640, 641, 1280)
  tab = start_day_1()
  for height in [256, 360, 560, 561, 800] {
    window = BoundingBox { x: 0.0, y: 0.0, width: F64(width), height: F64(height) }
    tab.resize(width, height)
    tab.reload()
    lift_tarp(tab)
    scene = tab.bounding_box(css(".scene"))
    goods = tab.bounding_boxes(css(".scene .good"))
    expect goods.count(good => holds(window, good) and holds(scene, good)) == 16
    wait(6s)
    expect holds(window, tab.bounding_box(css(".question")))
  }
}

// The number on the segment that the wheel's angle puts under the pointer.
fn under_pointer(tab: BrowserTab) -> Text {
  style = tab.attribute(css(".disc"), "style") else panic("the wheel has no angle")
  degrees = style.cut(':').1?.cut('d').0.trim().to_int() else panic("the angle has another form")
  tab.texts(css(".segment[transform='rotate({(-degrees).floor_mod(360)})']")).join("")
}

test "at each cart, the wheel, the shout and the question agree, and the goods are the day's" {
  tab = start_day_1()
  worths = [130, 96, 112, 118, 115, 99, 112, 118, 130, 96, 99, 115]
  for turn, number in [44, 163, 58, 169, 37, 142, 148, 31, 156, 26, 52, 174] {
    expect progress(tab) == "Cart {turn + 1} of 12"
    lift_tarp(tab)
    expect under_pointer(tab) == ""
    goods = goods_shown(tab)
    expect goods[0] * 3 + goods[1] * 7 + goods[2] * 12 == worths[turn]
    wait(5s)
    expect tab.count(css(".shout")) == 0
    wait(1s)
    expect under_pointer(tab) == "{number}" and tab.texts(css(".shout")) == ["{number}!"]
    expect tab.is_visible("“Is it worth more or less than {number} coins?”")
    expect not tab.is_visible("Write it down")
    tab.click("Less")
    expect tab.is_visible("“So, less than {number}. Then what is it worth?”")
    expect tab.value("Your estimate, in coins") == ""
    write_down(tab, "100")
  }
}

test "a cart can be appraised by keyboard, and spare presses of Enter do nothing" {
  tab = start_day_1()
  wait(2s)
  tab.press("enter")
  wait(6s)
  tab.press("enter")
  expect tab.is_visible("More")
  tab.press("up")
  expect tab.is_visible("“So, more than 44. Then what is it worth?”")
  expect tab.is_focused("Your estimate, in coins")
  tab.type("Your estimate, in coins", "90")
  tab.press("enter")
  tab.press("enter")
  wait(10s)
  expect progress(tab) == "Cart 2 of 12" and tab.is_focused("Lift the tarp")
}

test "an estimate that isn't a number of coins is refused, and can be mended" {
  tab = start_day_1()
  wait_for_question(tab)
  tab.click("More")
  write_down(tab, each("", "lots", "9.5", "-4", "900"))
  expect tab.texts(role(:alert))
    == ["Give a whole number of coins, up to the worth of a cart full of barrels."]
  expect progress(tab) == "Cart 1 of 12" and tab.is_focused("Your estimate, in coins")
  write_down(tab, "90")
  expect progress(tab) == "Cart 2 of 12" and tab.count(role(:alert)) == 0
}

test "pressing Enter too soon doesn't show a second number to sway the estimate" {
  tab = start_day_1()
  wait_for_question(tab)
  tab.click("More")
  tab.press("enter")
  expect tab.count(role(:alert)) == 1 and not tab.has_text(css("main"), "252")
}

fn digits_in(texts: [Text]) -> Text {
  var digits = ""
  for letter in texts.join("").chars {
    if letter.is_digit() { digits.push_char(letter) }
  }

  digits
}

test "the troll's is the only number that's put to the player, whatever they type" {
  number = each(-1, 0, 100, 252, 253, 1000)
  tab = start_day_1()
  wait_for_question(tab)
  expect digits_in(tab.texts(css(".prompt"))) == "44"
  tab.click("Less")
  for typed in ["", "{number}.5", "{number} coins", "{number}"] {
    write_down(tab, typed)
    expect digits_in(tab.texts(css(".prompt")))
      == if progress(tab) == "Cart 1 of 12" { "44" } else { "" }
  }
}

test "a glimpse that's cut short by leaving the tab is offered again" {
  tab = start_day_1()
  appraise(tab, [100])
  lift_tarp(tab)
  tab.hide()
  wait(1m)
  tab.show()
  expect goods_shown(tab) == [0, 0, 0]
  tab.click("Lift the tarp")
  expect goods_shown(tab) == [6, 6, 3]
}

test "a glimpse that's cut short by a dialog is offered again" {
  tab = start_day_1()
  lift_tarp(tab)
  tab.click("Close early")
  wait(1m)
  tab.click("Keep working")
  tab.click("Lift the tarp")
  expect goods_shown(tab) == [3, 7, 6]
}

test "the arrow keys answer wherever the focus is, but not from under a dialog" {
  tab = start_day_1()
  wait_for_question(tab)
  tab.click("Close early")
  tab.press("up")
  tab.click("Keep working")
  tab.click(css(".scene"))
  tab.press("down")
  expect tab.is_visible("“So, less than 44. Then what is it worth?”")
}
