import test_tabs { BrowserTab, css, open_tab, wait }

import ../helpers {
  appraise, close_early, day_1_estimates, day_77_estimates, goods_shown, lift_tarp,
  market_77_worths, open_day_1_ledger, open_saved, progress, saved_day, start_day_1,
  wait_for_question, write_down,
}
import ../rules/day { Kind }

with test_tabs

fn headline(tab: BrowserTab) -> Text { tab.texts(css("h2")).join("") }

fn totals(tab: BrowserTab) -> List<Text> { tab.texts(css(".totals dd")) }

const hints: List<Text> = [
  "twin", "twice", "pair", "rigged", "trick", "secret", "don't tell", "same goods", "uneven",
  "anchor",
]

fn gives_secret_away(tab: BrowserTab) -> Bool {
  shown = tab.screen().lower_ascii()
  hints.any(word => shown.contains(word))
}

test "a whole day keeps its secret, and ends at a ledger that adds up" {
  expect not gives_secret_away(open_tab("/"))
  tab = start_day_1()
  for estimate in day_1_estimates {
    expect not gives_secret_away(tab)
    appraise(tab, [estimate])
  }

  expect gives_secret_away(tab) and tab.is_focused(css("h2"))
  expect headline(tab) == "The troll gained 112 coins merely by speaking first."
  expect tab.texts(css(".totals dt"))
    == ["After low numbers", "After high numbers", "True worth", "The troll's pull", "Your miss"]
  expect totals(tab) == ["578", "690", "670", "16%", "16"]
  expect tab.has_text(
    css(".working"),
    "Over 6 completed pairs, his numbers rose by 704 and your estimates moved by +112.",
  )
  expect tab.count(css(".coin")) == 112 and tab.count(css(".left-out")) == 0
  tab.reload()
  expect totals(tab) == ["578", "690", "670", "16%", "16"]
}

test "closing early counts only the completed pairs" {
  tab = start_day_1()
  appraise(tab, day_1_estimates[..8])
  close_early(tab)
  expect headline(tab) == "The troll gained 54 coins merely by speaking first."
  expect totals(tab) == ["196", "250", "230", "24%", "14"]
  expect tab.has_text(css(".left-out"), "leaves out 4 carts whose twins you didn't appraise.")
}

// After seven carts, only the second and the seventh count.
test "the miss is over the carts of completed pairs" {
  whole = open_saved([saved_day(77, day_77_estimates)])
  expect headline(whole) == "The troll gained 128 coins merely by speaking first."
  expect totals(whole)[3..] == ["18%", "11"]
  expect totals(open_saved([saved_day(77, day_77_estimates[..7])]))[4] == "15"
}

test "every cart that's left out is owned up to" {
  (count, left_out) = each((7, "5 carts whose twins"), (11, "1 cart whose twin"))
  expect open_day_1_ledger(day_1_estimates[..count]).texts(css(".left-out"))
    == ["You closed early, so the ledger leaves out {left_out} you didn't appraise."]
}

test "the secret is kept at each step of a twin's crossing, and when you're asked about closing" {
  tab = open_saved([saved_day(1, day_1_estimates[..7], is_closed: false)])
  always(
    () => not gives_secret_away(tab),
    () => {
      appraise(tab, [101])
      tab.click("Close early")
    },
  )
  tab.click("Close the bridge")
  expect gives_secret_away(tab)
}

test "with no completed pair there's no pull, and the secret is kept" {
  tab = open_day_1_ledger(day_1_estimates[..each(0, 1, 6)])
  expect headline(tab) == "The troll can't settle up yet."
  expect totals(tab).is_empty() and not gives_secret_away(tab)
}

// It finds the buttons on the page, so one that's added later is pressed too. It types no estimate,
// and so never completes a pair.
test "until there's a pair, no button on any screen hints at the secret" {
  kind = each(Kind.ordinary, Kind.market)
  tab = open_saved([saved_day(1, day_1_estimates[..each(0, 1, 6)], is_closed: false, kind: kind)])
  var presses = Map<Text, Int>()
  for _ in 0..40 {
    wait(10s)
    expect not gives_secret_away(tab)
    buttons = if tab.count(css("dialog")) > 0 { "dialog button" } else { "button, a" }
    label = tab.texts(css(buttons)).reversed().min_by(text => presses.get(text) else 0)
      else panic("every screen has a button")
    presses.get_or_insert(label, 0) += 1
    tab.click(css(buttons, text: label))
    expect not gives_secret_away(tab)
  }

  expect [
    "Write it down",
    "Keep working",
    "Copy a link for a friend",
    "Back to the ledger",
    "Keep it",
    "Remove it",
  ].all(label => presses.has(label))
}

test "the troll can gain nothing, or lose" {
  tab = open_day_1_ledger([100; 12])
  expect headline(tab) == "The troll gained nothing by speaking first."
  expect totals(tab) == ["600", "600", "670", "0%", "13"]
  contrary = open_day_1_ledger([100, 100, 101, 100, 100, 100, 100])
  expect headline(contrary) == "The troll lost 1 coin by opening his mouth."
  expect totals(contrary) == ["101", "100", "112", "−1%", "12"]
  expect contrary.count(css(".troll.glum")) == 1 and contrary.count(css(".coin")) == 0
}

// The two pairs are even, and their numbers are 228 apart in all. So these are pulls of −1%, 0%,
// 9%, 10%, 29% and 30%.
test "the troll's remark suits his pull" {
  (after_high, remark) = each(
    (98, "You did the opposite to spite me, didn't you?"),
    (100, "All that shouting, and for what?"),
    (121, "Hardly worth the sore throat."),
    (122, "And I never even looked in the carts."),
    (167, "And I never even looked in the carts."),
    (168, "Same time tomorrow? Please?"),
  )
  tab = open_day_1_ledger([100, 100, 100, 100, 100, 100, after_high, 100])
  expect tab.texts(css(".verdict figcaption")) == ["“{remark}”"]
}

test "another day can be put off, or begun" {
  tab = open_day_1_ledger(day_1_estimates)
  tab.click("New day")
  expect tab.is_focused("Open the bridge")
  tab.click("Back to the ledger")
  expect totals(tab) == ["578", "690", "670", "16%", "16"]
  tab.click("Work another day")
  tab.click("Open the bridge")
  expect progress(tab) == "Cart 1 of 12"
  close_early(tab)
  expect headline(tab) == "The troll can't settle up yet."
}

test "a link to a new day opens at the first screen, and one to a played day doesn't" {
  tab = open_day_1_ledger(day_1_estimates)
  tab.visit("/?day=2")
  expect tab.is_visible("Open the bridge")
  tab.visit("/?day=1")
  expect totals(tab) == ["578", "690", "670", "16%", "16"]
}

// The gains are 35, 30, 25, 29, 0 and -7. Swapping the last two, or not, makes 112, 112, 126
// and 126.
test "the luck of a day is counted and drawn" {
  tab = open_day_1_ledger(day_1_estimates)
  expect tab.texts(css(".chance b")) == ["4 of the 64"]
  expect tab.has_text(css(".chance p"), "That's not rare enough to rule luck out.")
  expect tab.texts(css(".chance text")) == ["−126 coins", "0", "+126 coins"]
  expect tab.count(css(".chance circle")) == 64 and tab.count(css(".as-good")) == 4
  expect tab.count(css(".as-good[cx='368']")) == 2 and tab.count(css(".as-good[cx='382']")) == 2
}

test "luck is ruled out for a player who repeats the troll, and not for one who ignores him" {
  parrot = open_day_1_ledger([44, 163, 58, 169, 37, 142, 148, 31, 156, 26, 52, 174])
  expect parrot.has_text(
    css(".chance p"),
    "1 of the 64 would leave him at least as well off. So luck is a poor",
  )
  stone = open_day_1_ledger([100; 12])
  expect stone.has_text(
    css(".chance p"),
    "64 of the 64 would leave him at least as well off. So there's no sign",
  )
}

test "a player who went against the troll isn't told that he may have pulled them" {
  contrary = open_day_1_ledger([100, 100, 130, 100, 100, 100, 100])
  expect contrary.has_text(
    css(".chance p"),
    "2 of the 2 would leave him at least as well off. So there's no sign",
  )
}

test "the order of the day joins each cart to its twin" {
  tab = open_day_1_ledger(day_1_estimates[..8])
  expect tab.texts(css(".order .number")).join(" ") == "44 163 58 169 37 142 148 31 156 26 52 174"
  expect tab.texts(css(".order .high .number")).join(" ") == "163 169 142 148 156 174"
  expect tab.count(css(".order path.missed")) == 4 and tab.count(css(".order g.missed")) == 4

  // The third cart is at 84, and its twin, the seventh, is at 216.
  expect tab.attribute(css(".order path:nth-of-type(3):not(.missed)"), "d")
    == "M 84 94 A 66 32 0 0 1 216 94"
}

// These are the true worths, starting 22 under and growing 4 bolder with each cart.
test "the ledger owns that a gradual drift can tip a day" {
  bolder = [59, 58, 120, 126, 87, 125, 83, 140, 103, 141, 94, 158]
  tab = open_saved([saved_day(60, bolder, kind: :market)])
  expect tab.texts(css("h2"))
    == ["You beat the troll.", "The troll gained 40 coins merely by speaking first."]
  expect totals(tab)[3..] == ["6%", "12"]
  expect tab.texts(css(".order p")) == [
    "Here are the day's carts and his numbers. Each arc joins two twins, with at least 3 carts between them. "
      + "The high number comes first in half of the pairs, so over a whole day, raising each load's second estimate by the same amount gains him nothing. "
      + "A gradual drift can still tip a day either way.",
  ]
}

test "a copied link deals a friend the same carts, and none of your answers" {
  tab = open_day_1_ledger(day_1_estimates)
  tab.click("Copy a link for a friend")
  link = tab.copied() else panic("nothing was copied")
  expect link.starts_with("http") and link.ends_with("/?day=1")
  expect tab.has_text(css(".next"), "Copied.")
  friend = open_tab("/?{link.cut('?').1 else ""}", browser: "friend")
  friend.click("Open the bridge")
  lift_tarp(friend)
  expect progress(friend) == "Cart 1 of 12" and goods_shown(friend) == [3, 7, 6]
}

fn worth_shown(tab: BrowserTab) -> Int {
  goods = goods_shown(tab)
  3 * goods[0] + 7 * goods[1] + 12 * goods[2]
}

test "a newcomer can work a market day from a link, and it keeps its secret" {
  tab = open_tab("/?market=77")
  expect tab.texts(css(".invitation"))
    == ["Someone has sent you their market day. You'll get the same carts and numbers."]
  expect not gives_secret_away(tab) and not tab.is_visible("Ordinary day")
  tab.click("Open the bridge")
  appraise(tab, market_77_worths[..3])
  tab.reload()
  lift_tarp(tab)
  expect progress(tab) == "Cart 4 of 12" and worth_shown(tab) == 130
  tab.reload()
  always(() => not gives_secret_away(tab), () => appraise(tab, market_77_worths[3..6]))
  close_early(tab)
  expect headline(tab) == "The troll can't settle up yet." and totals(tab).is_empty()
  tab.click("Copy a link for a friend")
  expect tab.copied() == "https://page.test/?market=77" and not gives_secret_away(tab)

  tab.visit("/?market=77")
  expect headline(tab) == "The troll can't settle up yet."
  tab.click("New day")
  expect tab.count(css(".invitation")) == 0

  tab.visit("/?day=77")
  expect tab.has_text(css(".invitation"), "Someone has sent you their day.")
  tab.click("Open the bridge")
  for number in [44, 169, 174] {
    wait_for_question(tab)
    expect tab.texts(css(".shout")) == ["{number}!"]
    tab.click("More")
    write_down(tab, "100")
  }
}

test "a market day has its own carts at the bridge, and in the ledger" {
  tab = open_tab("/?market=77")
  tab.click("Open the bridge")
  for worth in market_77_worths {
    lift_tarp(tab)
    expect worth_shown(tab) == worth
    wait(6s)
    tab.click("More")
    write_down(tab, "{worth}")
  }

  expect totals(tab) == ["656", "656", "656", "0%", "0"]
  expect tab.texts(css(".order .number")).join(" ") == "163 169 26 37 148 44 58 174 52 142 31 156"
}
