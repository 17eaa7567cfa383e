import test_tabs { BrowserTab, css, open_tab, wait }

import ../helpers {
  day_1_estimates, drifting, goods_shown, lift_tarp, open_day_1_ledger, open_saved, progress,
  saved_day,
}

// It gives these replies in turn.
type FakeCopier { replies: List<Copier.copy_text> }

FakeCopier is Copier {
  fn copy_text(edit self, _text: Str) -> Copier.copy_text { @replies.remove(0) }
}

const copied = "Copied. They'll get the same carts, so don't tell them the trick."
const copied_plainly = "Copied. They'll get the same carts."
const by_hand = "Copy this by hand: https://page.test/?day=77"

fn notice(tab: BrowserTab) -> Text { tab.texts(css(".next [role=status]")).join("") }

test "a copied link deals a friend the same carts, and none of your answers" with test_tabs {
  tab = open_day_1_ledger(day_1_estimates)
  tab.click("Copy a link for a friend")
  link = tab.copied() else panic("nothing was copied")
  expect link.starts_with("http") and link.ends_with("/?day=1")
  expect tab.has_text(css(".next"), "Copied.")
  friend = open_tab("/?{link.cut('?').1 else ""}", browser: "friend")
  friend.click("Open the bridge")
  lift_tarp(friend)
  expect progress(friend) == "Cart 1 of 12" and goods_shown(friend) == [3, 7, 6]
}

test "copying a link mentions the trick only once the ledger has a pair" with test_tabs {
  (count, expected) =
    each((0, copied_plainly), (3, copied_plainly), (6, copied_plainly), (7, copied))
  tab = open_saved([saved_day(77, drifting[..count])])
  tab.click("Copy a link for a friend")
  expect notice(tab) == expected and tab.copied() == "https://page.test/?day=77"
}

test "whether copying mentions the trick goes by the day on show alone" with test_tabs {
  tab = open_saved([saved_day(1, day_1_estimates), saved_day(77, drifting[..6])])
  tab.click("Copy a link for a friend")
  expect notice(tab) == copied_plainly
  tab.click("Day 1")
  tab.click("Copy a link for a friend")
  expect notice(tab) == copied
}

test "a link that the browser won't copy is shown, and stays until it's been copied"
    with test_tabs, Copier = FakeCopier { replies: [:refused, :copied, :refused] } {
  tab = open_saved([saved_day(77, day_1_estimates)])
  expect notice(tab) == ""
  for expected in [by_hand, copied, by_hand] {
    tab.click("Copy a link for a friend")
    wait(1m)
    expect notice(tab) == expected
  }
}

test "a link to copy by hand goes when another day's ledger is shown"
    with test_tabs, Copier = FakeCopier { replies: [:refused, :refused] } {
  tab = open_saved([saved_day(5, day_1_estimates), saved_day(77, day_1_estimates)])
  tab.click("Copy a link for a friend")
  expect notice(tab).ends_with("/?day=77")
  tab.click("Day 1")
  expect notice(tab) == ""
  tab.click("Copy a link for a friend")
  expect notice(tab).ends_with("/?day=5")
}
