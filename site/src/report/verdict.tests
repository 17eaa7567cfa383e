import test_tabs { BrowserTab, css }

import ../helpers { drifting, open_saved, saved_day }

with test_tabs

fn warnings(tab: BrowserTab) -> List<Text> { tab.texts(css(".verdict .warning")) }

fn warning_of(figures: Str) -> Text {
  "These pairs are uneven: the high number came first in {figures}. "
    + "Growing more or less generous as the day went on could pass for his pull."
}

const disclaimer = "“Leaving already? Then I'll not swear to these books.”"

test "an uneven day keeps its figures, with a warning, and the troll won't swear to them" {
  (count, said, pull, figures) = each(
    (7, "The troll lost 20 coins by opening his mouth.", "−14%", "1 of 1"),
    (8, "The troll lost 40 coins by opening his mouth.", "−16%", "2 of 2"),
    (9, "The troll lost 20 coins by opening his mouth.", "−6%", "2 of 3"),
    (11, "The troll gained 20 coins merely by speaking first.", "4%", "2 of 5"),
  )
  tab = open_saved([saved_day(77, drifting[..count])])
  expect tab.texts(css("h2")) == [said] and tab.texts(css(".totals dd"))[3] == pull
  expect warnings(tab) == [warning_of(figures)]
  expect tab.texts(css(".verdict figcaption")) == [disclaimer]
}
