import random
import test_tabs { BrowserTab, css, open_tab }

import ../helpers {
  day_77_estimates, market_77_off_by, market_77_worths, market_score, open_saved, saved_day,
  saved_diary,
}
import ../rules/day { Kind }

with test_tabs

fn open_market(estimates: [Int]) -> BrowserTab {
  open_saved([saved_day(77, estimates, kind: :market)])
}

// The result, the pull, the miss, the troll's face and his remark.
fn summary(tab: BrowserTab) -> List<Text> {
  tab.texts(css(".result h2"))
    + tab.texts(css(".totals dd"))[3..]
    + [tab.name_of(css(".verdict svg"))]
    + tab.texts(css(".verdict figcaption"))
}

const smug = "The troll looks smug."
const glum = "The troll looks glum."

fn won(pull: Str, miss: Str) -> List<Text> {
  ["You beat the troll.", pull, miss, glum, "“Beaten! On my own bridge!”"]
}

fn moved(pull: Str, miss: Str) -> List<Text> {
  ["The troll wins: his number moved you.", pull, miss, smug, "“Same time tomorrow? Please?”"]
}

fn leaned_away(pull: Str, miss: Str) -> List<Text> {
  [
    "The troll wins: you leaned away from his numbers.",
    pull,
    miss,
    smug,
    "“Spite costs me coins, but I'll take the win.”",
  ]
}

fn too_far_off(pull: Str, miss: Str) -> List<Text> {
  ["The troll wins: you were too far off.", pull, miss, smug, "“Did you even look?”"]
}

const numbers: List<Int> = [163, 169, 26, 37, 148, 44, 58, 174, 52, 142, 31, 156]

test "the result, the remark and the face go by the pull and the miss as they're shown" {
  (estimates, expected) = each(
    (market_77_off_by([12; 12]), won("0%", "12")),
    (market_77_off_by([12, 12, 12, 12, 12, 12, 13, 13, 13, 13, 13, 13]), too_far_off("0%", "13")),
    (market_77_off_by([11, 11, 0, 0, 11, 0, 0, 11, 0, 11, 0, 11]), won("9%", "6")),
    (market_77_off_by([12, 11, 0, 0, 11, 0, 0, 11, 0, 11, 0, 11]), moved("10%", "6")),
    (market_77_off_by([-11, -11, 0, 0, -11, 0, 0, -11, 0, -11, 0, -11]), won("−9%", "6")),
    (market_77_off_by([-12, -11, 0, 0, -11, 0, 0, -11, 0, -11, 0, -11]), leaned_away("−10%", "6")),
    (List.filled(12, 100), too_far_off("0%", "26")),
    (numbers, moved("100%", "59")),
  )
  expect summary(open_market(estimates)) == expected
}

test "one slip at the first cart can win or lose the day, in either direction" {
  (first, expected) =
    each((17, won("−9%", "6")), (16, leaned_away("−10%", "6")), (150, moved("10%", "6")))
  expect summary(open_market([first] + market_77_worths[1..])) == expected
}

const no_sign = "So there's no sign that he pulled you toward his numbers."

test "a day that's lost by leaning away from his numbers says so throughout" {
  contrary = [71, 131, 92, 129, 70, 117, 55, 113, 86, 133, 115, 108]
  tab = open_saved([saved_day(1, contrary, kind: :market)])
  expect summary(tab) == leaned_away("−14%", "8")
  expect tab.is_visible("The troll lost 96 coins by opening his mouth.")
  expect tab.texts(css(".chance b")) == ["64 of the 64"]
  expect tab.texts(css(".chance p")).join("").ends_with(no_sign)
  expect market_score(tab) == ["Market days won: 0 of 1."]
}

test "on any day, the result and the check for luck agree with the headline" {
  set_time_limit(2m)
  var rng = random.new(1), results = Set<Text>()
  tab = open_tab("/")
  for seed in 0..60 {
    (kind, stop) =
      [(Kind.market, 12), (Kind.market, 7 + rng.below(5)), (Kind.ordinary, 12)][seed % 3]
    (traffic, sway) = (day.deal(kind, u32(seed)), 6 * (rng.below(9) - 4))
    estimates = List.filled_by(stop, turn => {
      cart = traffic.cart(turn)
      cart.load.worth() + if cart.is_high() { sway } else { 0 }
    })

    tab.store(:local, "diary", saved_diary([saved_day(u32(seed), estimates, kind: kind)]))
    expect tab.has_text(css("#verdict"), "The troll lost") == (sway < 0)
    expect tab.texts(css(".chance p")).join("").ends_with(no_sign) == (sway <= 0)
    for result in tab.texts(css(".result h2")) {
      results.add(result)
      if result.contains("moved you") { expect sway > 0 }
      if result.contains("leaned away") { expect sway < 0 }
    }
  }

  expect ["moved you", "leaned away"].all(words => results.any(result => result.contains(words)))
}

test "the ledger opens with the result and both limits, and the usual one follows" {
  tab = open_market(market_77_worths)
  expect tab.texts(css("h2"))
    == ["You beat the troll.", "The troll gained nothing by speaking first."]
  expect tab.is_focused(css(".report > :first-child h2")) and tab.count(css(".twins")) == 6
  expect tab.texts(css(".result p"))
    == ["To win a market day, finish it with a pull from −9% to 9%, and a miss of 12 or less."]
}

test "closing early is no contest, and the troll is as he would be on an ordinary day" {
  no_contest = "No contest: you closed early."
  uneven = open_market(market_77_worths[..11])
  expect summary(uneven)
    == [no_contest, "0%", "0", glum, "“Leaving already? Then I'll not swear to these books.”"]
  expect uneven.has_text(css(".warning"), "These pairs are uneven")

  // The first two pairs are even, and their numbers are 253 apart.
  even = open_market(market_77_off_by([40, 0, 0, 0, 0, 0, 0, 0]))
  expect summary(even) == [no_contest, "16%", "10", smug, "“And I never even looked in the carts.”"]
}

test "an ordinary day has no result, and nor has a market day with no pair" {
  expect open_saved([saved_day(77, day_77_estimates)]).count(css(".result")) == 0
  expect open_market(market_77_worths[..6]).count(css(".result")) == 0
}
