import test_tabs { BrowserTab, css }

import ../helpers { drifting, open_saved, saved_day }
import ../rules/day
import ../rules/shift { Estimate }

with test_tabs

fn warnings(tab: BrowserTab) -> List<Text> { tab.texts(css(".verdict .warning")) }

fn warning_of(figures: Str) -> Text {
  "These pairs are uneven: the high number came first in {figures}. "
    + "Growing more or less generous as the day went on could pass for his pull."
}

const disclaimer = "“Leaving already? Then I'll not swear to these books.”"

test "an uneven day keeps its figures, with a warning, and the troll won't swear to them" {
  (count, said, pull, figures) = each(
    (7, "The troll lost 20 coins by opening his mouth.", "−14%", "1 of 1"),
    (8, "The troll lost 40 coins by opening his mouth.", "−16%", "2 of 2"),
    (9, "The troll lost 20 coins by opening his mouth.", "−6%", "2 of 3"),
    (11, "The troll gained 20 coins merely by speaking first.", "4%", "2 of 5"),
  )
  tab = open_saved([saved_day(77, drifting[..count])])
  expect tab.texts(css("h2")) == [said] and tab.texts(css(".totals dd"))[3] == pull
  expect warnings(tab) == [warning_of(figures)]
  expect tab.texts(css(".verdict figcaption")) == [disclaimer]
}

// How many carts were appraised, on a day that has a pair.
type Stop = Int where 7 <= it <= 12

test "wherever a day stops, a change of heart at noon shows as nothing, or is warned of" (
  seed: u32,
  stop: Stop,
  morning: Estimate,
  afternoon: Estimate,
) {
  estimates = List.filled_by(stop, turn => Int(if turn < 6 { morning } else { afternoon }))
  tab = open_saved([saved_day(seed, estimates)])
  expect tab.is_visible("The troll gained nothing by speaking first.") or warnings(tab).size == 1
}

// This model matches the carts by their goods, and compares the two numbers.
test "just the uneven days have the warning and the remark, with their own figures" (
  seed: u32,
  stop: Stop,
  said: [Estimate; 12],
) {
  traffic = day.deal(seed)
  var completed = 0, high_first = 0
  for later in 0..stop {
    for earlier in 0..later {
      (first, second) = (traffic.cart(earlier), traffic.cart(later))
      if not first.load.has_same_goods(second.load) { continue }
      completed += 1
      if first.number > second.number { high_first += 1 }
    }
  }

  tab = open_saved([saved_day(seed, said[..stop].map(estimate => Int(estimate)))])
  is_uneven = high_first != completed - high_first
  expect warnings(tab) == if is_uneven { [warning_of("{high_first} of {completed}")] } else { [] }
  expect tab.is_visible(disclaimer) == is_uneven
}
