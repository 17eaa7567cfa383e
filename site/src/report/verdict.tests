import random
import test_tabs { BrowserTab, css, open_tab }

import ../helpers {
  appraise, close_early, drifting, no_pair_headline, open_saved, saved_day, saved_diary,
}
import ../rules/day { Traffic }

with test_tabs

fn warnings(tab: BrowserTab) -> List<Text> { tab.texts(css(".verdict .warning")) }

fn warning_of(figures: Str) -> Text {
  "These pairs are uneven: the high number came first in {figures}. "
    + "Growing more or less generous as the day went on could pass for his pull."
}

const disclaimer = "“Leaving already? Then I'll not swear to these books.”"

test "an uneven day keeps its figures, with a warning, and the troll won't swear to them" {
  (count, said, pull, figures) = each(
    (7, "The troll lost 20 coins by opening his mouth.", "−14%", "1 of 1"),
    (8, "The troll lost 40 coins by opening his mouth.", "−16%", "2 of 2"),
    (9, "The troll lost 20 coins by opening his mouth.", "−6%", "2 of 3"),
    (11, "The troll gained 20 coins merely by speaking first.", "4%", "2 of 5"),
  )
  tab = open_saved([saved_day(77, drifting[..count])])
  expect tab.texts(css("h2")) == [said] and tab.texts(css(".totals dd"))[3] == pull
  expect warnings(tab) == [warning_of(figures)]
  expect tab.texts(css(".verdict figcaption")) == [disclaimer]
}

test "an even day has no warning, though it's closed early" {
  (count, left_out) = each((10, 1), (12, 0))
  tab = open_saved([saved_day(77, drifting[..count])])
  expect tab.texts(css("h2")) == ["The troll gained nothing by speaking first."]
  expect tab.texts(css(".totals dd"))[3] == "0%" and warnings(tab).is_empty()
  expect tab.texts(css(".verdict figcaption")) == ["“All that shouting, and for what?”"]
  expect tab.count(css(".left-out"), showing: "leaves out 2 carts") == left_out
}

test "a day with no pair has no warning" {
  tab = open_saved([saved_day(77, drifting[..6])])
  expect tab.is_visible(no_pair_headline) and not tab.screen().contains("uneven")
}

test "closing the bridge shows the warning between the headline and the totals" {
  tab = open_tab("/?day=77")
  tab.click("Open the bridge")
  appraise(tab, drifting[..8])
  close_early(tab)
  expect tab.texts(css("h2 + .warning")) == [warning_of("2 of 2")]
  expect tab.count(css(".warning ~ .totals")) == 1
}

// Each is a seed, and how many of its carts were appraised. A test with parameters would open
// hundreds of pages, and take over a minute.
fn days_with_pairs() -> List<(u32, Int)> { List.filled_by(60, at => (u32(at), 7 + at % 6)) }

fn show_day(tab: BrowserTab, seed: u32, estimates: [Int]) {
  tab.store(:local, "diary", saved_diary([saved_day(seed, estimates)]))
}

test "wherever a day stops, a change of heart at noon shows as nothing, or is warned of" {
  var rng = random.new(1)
  tab = open_tab("/")
  for (seed, stop) in days_with_pairs() {
    (morning, afternoon) = (rng.below(253), rng.below(253))
    show_day(tab, seed, List.filled_by(stop, turn => if turn < 6 { morning } else { afternoon }))
    expect tab.is_visible("The troll gained nothing by speaking first.") or warnings(tab).size == 1
  }
}

// This model matches the carts by their goods, and compares the two numbers.
fn orders_of(traffic: Traffic, stop: Int) -> (Int, Int) {
  var high_first = 0, low_first = 0
  for later in 0..stop {
    for earlier in 0..later {
      (first, second) = (traffic.cart(earlier), traffic.cart(later))
      if not first.load.has_same_goods(second.load) { continue }
      if first.number > second.number { high_first += 1 } else { low_first += 1 }
    }
  }

  (high_first, low_first)
}

test "just the uneven days have the warning and the remark, with their own figures" {
  var rng = random.new(1)
  tab = open_tab("/")
  for (seed, stop) in days_with_pairs() {
    show_day(tab, seed, List.filled_by(stop, _ => rng.below(253)))
    (high_first, low_first) = orders_of(day.deal(:ordinary, seed), stop)
    is_uneven = high_first != low_first
    expect warnings(tab)
      == if is_uneven { [warning_of("{high_first} of {high_first + low_first}")] } else { [] }
    expect tab.is_visible(disclaimer) == is_uneven
  }
}
