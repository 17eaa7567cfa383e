import test_tabs { css, open_tab, wait }

import ./helpers {
  appraise, day_one, goods_shown, lift_tarp, open_diary, progress, start_day, wait_for_question,
  write_down,
}

with test_tabs

const invited = "Someone has sent you their day. You'll get the same carts and numbers."

test "a link invites you to a day, unless it's garbled" {
  expect open_tab("/?day=1").is_visible(invited)
  tab = open_tab(each("/", "/?day=", "/?day=goose", "/?day=-1", "/?day=99999999999"))
  expect not tab.is_visible(invited)
  tab.click("Open the bridge")
  expect progress(tab) == "Cart 1 of 12"
}

test "a glimpse lasts as long as its button says" {
  (label, seconds) = each(("A glance 2s", 2), ("A look 4s", 4), ("A stare 8s", 8))
  tab = open_tab("/?day=1")
  tab.click(label)
  tab.click("Open the bridge")
  lift_tarp(tab)
  wait(1s * seconds - 100ms)
  expect goods_shown(tab) == [3, 7, 6]
  wait(200ms)
  expect goods_shown(tab) == [0, 0, 0]
}

test "a reload keeps the answers, and starts the present cart again" {
  tab = start_day()
  appraise(tab, [100, 110])
  wait_for_question(tab)
  tab.reload()
  expect progress(tab) == "Cart 3 of 12" and tab.count(css(".pips .done")) == 2
  wait_for_question(tab)
  expect tab.texts(css(".shout")) == ["58!"]
}

test "when two tabs are at the same cart, one answer moves them both on" {
  first = start_day()
  second = open_tab("/")
  wait_for_question(second)
  second.click("Less")
  second.type("Your estimate, in coins", "7")
  appraise(first, [100])
  expect progress(first) == "Cart 2 of 12" and progress(second) == "Cart 2 of 12"
  wait_for_question(second)
  second.click("Less")
  expect second.value("Your estimate, in coins") == ""
  write_down(second, "110")
  expect progress(first) == "Cart 3 of 12"
}

test "a day can be played though the browser has no room to save it" {
  tab = open_tab("/?day=1")
  tab.set_storage_full(true)
  tab.click("Open the bridge")
  appraise(tab, [100, 110])
  expect progress(tab) == "Cart 3 of 12"
}

test "a diary that can't be read gives a fresh start" {
  tab = open_tab("/")
  tab.store(
    :local,
    "diary",
    `{"days":[{"seed":1,"glimpse":"look","answers":[{"guess":"more","estimate":-5}]}]}`,
  )
  tab.reload()
  tab.click("Open the bridge")
  expect progress(tab) == "Cart 1 of 12"
}

test "on a phone, either way up, the whole load is in view and nothing overflows" {
  (width, height) = each((360, 700), (844, 390))
  tab = open_tab("/?day=1")
  tab.resize(width, height)
  expect not tab.overflows_horizontally(css("html"))
  tab.click("Open the bridge")
  lift_tarp(tab)
  scene = tab.bounding_box(css(".scene"))
  goods = tab.bounding_boxes(css(".scene .good"))
  expect goods.size == 16
  for box in goods {
    expect scene.x <= box.x and box.x + box.width <= scene.x + scene.width
    expect 0.0 <= box.y and box.y + box.height <= F64(height)
  }

  ledger = open_diary([day_one, day_one])
  ledger.resize(width, height)
  expect not ledger.overflows_horizontally(css("html"))
}

test "clicking about at random breaks nothing" {
  tab = open_diary([day_one])
  tab.run_random_steps(60)
}
