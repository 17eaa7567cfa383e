// Until a ledger has a completed pair to show, nothing on the page hints at the twins.
import test_tabs { BrowserTab, css, open_tab, wait }

import ./helpers {
  appraise, close_early, day_1_estimates, day_1_headline, headline, lift_tarp, market_77_worths,
  no_pair_headline, open_day_1_ledger, open_saved, progress, saved_day, start_day_1, totals,
  wait_for_question, worth_shown, write_down,
}
import ./rules/day { Kind }

with test_tabs

const hints: List<Text> = [
  "twin", "twice", "pair", "rigged", "trick", "secret", "don't tell", "same goods", "uneven",
  "anchor",
]

fn gives_secret_away(tab: BrowserTab) -> Bool {
  shown = tab.screen().lower_ascii()
  hints.any(word => shown.contains(word))
}

test "a whole day keeps its secret, and ends at a ledger that adds up" {
  expect not gives_secret_away(open_tab("/"))
  tab = start_day_1()
  for estimate in day_1_estimates {
    expect not gives_secret_away(tab)
    appraise(tab, [estimate])
  }

  expect gives_secret_away(tab) and tab.is_focused(css("h2"))
  expect headline(tab) == day_1_headline
  expect tab.texts(css(".totals dt"))
    == ["After low numbers", "After high numbers", "True worth", "The troll's pull", "Your miss"]
  expect totals(tab) == ["578", "690", "670", "16%", "16"]
  expect tab.has_text(
    css(".working"),
    "Over 6 completed pairs, his numbers rose by 704 and your estimates moved by +112.",
  )
  expect tab.count(css(".coin")) == 112 and tab.count(css(".left-out")) == 0
  tab.reload()
  expect totals(tab) == ["578", "690", "670", "16%", "16"]
}

test "the secret is kept at each step of a twin's crossing, and when you're asked about closing" {
  tab = open_saved([saved_day(1, day_1_estimates[..7], is_closed: false)])
  always(
    () => not gives_secret_away(tab),
    () => {
      appraise(tab, [101])
      tab.click("Close early")
    },
  )
  tab.click("Close the bridge")
  expect gives_secret_away(tab)
}

test "with no completed pair there's no pull, and the secret is kept" {
  tab = open_day_1_ledger(day_1_estimates[..each(0, 1, 6)])
  expect headline(tab) == no_pair_headline
  expect totals(tab).is_empty() and not gives_secret_away(tab)
}

// It finds the buttons on the page, so one that's added later is pressed too. It types no estimate,
// and so never completes a pair.
test "until there's a pair, no button on any screen hints at the secret" {
  kind = each(Kind.ordinary, Kind.market)
  tab = open_saved([saved_day(1, day_1_estimates[..each(0, 1, 6)], is_closed: false, kind: kind)])
  var presses = Map<Text, Int>()
  for _ in 0..40 {
    wait(10s)
    expect not gives_secret_away(tab)
    buttons = if tab.count(css("dialog")) > 0 { "dialog button" } else { "button, a" }
    label = tab.texts(css(buttons)).reversed().min_by(text => presses.get(text) else 0)
      else panic("every screen has a button")
    presses.get_or_insert(label, 0) += 1
    tab.click(css(buttons, text: label))
    expect not gives_secret_away(tab)
  }

  expect [
    "Write it down",
    "Keep working",
    "Copy a link for a friend",
    "Back to the ledger",
    "Keep it",
    "Remove it",
  ].all(label => presses.has(label))
}

test "a newcomer can work a market day from a link, and it keeps its secret" {
  tab = open_tab("/?market=77")
  expect tab.texts(css(".invitation"))
    == ["Someone has sent you their market day. You'll get the same carts and numbers."]
  expect not gives_secret_away(tab) and not tab.is_visible("Ordinary day")
  tab.click("Open the bridge")
  appraise(tab, market_77_worths[..3])
  tab.reload()
  lift_tarp(tab)
  expect progress(tab) == "Cart 4 of 12" and worth_shown(tab) == 130
  tab.reload()
  always(() => not gives_secret_away(tab), () => appraise(tab, market_77_worths[3..6]))
  close_early(tab)
  expect headline(tab) == no_pair_headline and totals(tab).is_empty()
  tab.click("Copy a link for a friend")
  expect tab.copied() == "https://page.test/?market=77" and not gives_secret_away(tab)

  tab.visit("/?market=77")
  expect headline(tab) == no_pair_headline
  tab.click("New day")
  expect tab.count(css(".invitation")) == 0

  tab.visit("/?day=77")
  expect tab.has_text(css(".invitation"), "Someone has sent you their day.")
  tab.click("Open the bridge")
  for number in [44, 169, 174] {
    wait_for_question(tab)
    expect tab.texts(css(".shout")) == ["{number}!"]
    tab.click("More")
    write_down(tab, "100")
  }
}
