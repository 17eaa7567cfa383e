import random
import test_tabs { BrowserTab, css, open_tab }

import ./helpers {
  appraise, close_early, day_1_headline, day_77_estimates, day_77_headline, no_pair_headline,
  open_saved, progress, remove_shown, rows, saved_day_1, saved_day_77, saved_diary, saved_market_77,
}
import ./rules/day { Kind }

with test_tabs

const used = "You've already had this link's day, and it can't be worked again."
const used_at_gate = used + " Opening the bridge deals different carts."

fn has_notice(tab: BrowserTab) -> Bool { tab.screen().contains("already had") }

test "a link to a saved day shows its ledger with a notice, until another day is picked" {
  tab = open_saved([saved_day_77, saved_day_1])
  tab.visit("/?day=77")
  expect tab.is_visible(day_77_headline) and tab.is_visible(used)
  expect rows(tab).map(row => row.day) == ["Day 2", "Day 1"]
  tab.click("Day 1")
  expect tab.is_visible(day_77_headline) and tab.is_visible(used)
  tab.click("Day 2")
  expect tab.is_visible(day_1_headline) and not has_notice(tab)
  tab.click("Day 1")
  expect tab.is_visible(day_77_headline) and not has_notice(tab)
  tab.visit("/?market=77")
  expect tab.count(css(".invitation")) == 1 and not has_notice(tab)
}

test "a link to a removed day shows the first screen, and says that the carts will differ" {
  others: List<Text> = each([], [saved_day_77])
  tab = open_saved(others + [saved_market_77])
  remove_shown(tab)
  tab.visit("/?market=77")
  expect tab.is_visible(used_at_gate) and tab.count(css(".invitation")) == 0
  tab.click("Open the bridge")
  expect progress(tab) == "Cart 1 of 12" and not has_notice(tab)
  close_early(tab)
  tab.reload()
  expect tab.is_visible(no_pair_headline) and not has_notice(tab)
}

test "a link's day has no notice when it's just been worked, and a day under way comes first" {
  set_time_limit(2m)
  tab = open_tab("/?day=77")
  tab.click("Open the bridge")
  appraise(tab, day_77_estimates)
  tab.reload()
  expect tab.is_visible(day_77_headline) and not has_notice(tab)
  tab.click("Work another day")
  tab.click("Open the bridge")
  appraise(tab, [100, 100, 100])
  tab.visit("/?day=77")
  expect progress(tab) == "Cart 4 of 12" and not has_notice(tab)
  close_early(tab)
  for _ in 0..2 {
    expect tab.is_visible(no_pair_headline) and not has_notice(tab)
    tab.reload()
  }
}

test "removing the link's day takes the notice away" {
  tab = open_saved([saved_day_77, saved_day_1])
  tab.visit("/?day=77")
  remove_shown(tab)
  expect tab.is_visible(day_1_headline) and not has_notice(tab)
}

test "the notice follows the player to the first screen, and never to another day's ledger" {
  tab = open_saved([saved_day_77, saved_day_1])
  tab.visit("/?day=77")
  tab.click("Work another day")
  expect tab.is_visible(used_at_gate)
  tab.click("Back to the ledger")
  expect tab.is_visible(day_77_headline) and tab.is_visible(used)
  remove_shown(tab)
  tab.visit("/?day=77")
  expect tab.is_visible(used_at_gate)
  tab.click("Back to the ledger")
  expect tab.is_visible(day_1_headline) and not has_notice(tab) and tab.address() == "/"
}

test "a link's ledger outlasts keeping its day, a reload, and another tab's removal of another" {
  tab = open_saved([saved_day_77, saved_day_1])
  tab.visit("/?day=77")
  tab.click("Remove this day")
  tab.click("Keep it")
  tab.reload()
  expect tab.is_visible(day_77_headline) and tab.is_visible(used) and rows(tab).size == 2
  remove_shown(open_tab("/"))
  expect tab.address() == "/?day=77" and tab.is_visible(day_77_headline) and tab.is_visible(used)
  expect not tab.is_visible("All your days")
}

test "when another tab removes the link's day, this one goes to the first screen" {
  tab = open_saved([saved_day_77, saved_day_1])
  tab.visit("/?day=77")
  other = open_tab("/")
  other.click("Day 1")
  remove_shown(other)
  expect tab.is_visible(used_at_gate)
  tab.click("Back to the ledger")
  expect tab.is_visible(day_1_headline) and not has_notice(tab) and tab.address() == "/"
}

test "a day that another tab begins takes a used link out of the address" {
  tab = open_saved([saved_day_77, saved_day_1])
  tab.visit("/?day=77")
  other = open_tab("/")
  other.click("New day")
  other.click("Open the bridge")
  expect progress(tab) == "Cart 1 of 12" and tab.address() == "/"
  close_early(other)
  expect tab.is_visible(no_pair_headline) and not has_notice(tab)
}

test "in a small window, the notice has the focus and is in view" {
  tab = open_saved([saved_day_77, saved_market_77, saved_day_1])
  remove_shown(tab)
  tab.resize(240, 427)
  for (link, notice) in [("day=77", used), ("market=77", used), ("day=1", used_at_gate)] {
    tab.visit("/?{link}")
    box = tab.bounding_box(css("p", text: notice))
    expect tab.is_focused(css("p", text: notice)) and 0.0 <= box.y <= 427.0 - box.height
  }
}

test "a tab that slept at an invitation owns up to a day that's been had meanwhile" {
  (latest, notice) = each(
    (saved_diary([saved_day_77, saved_day_1]), used),
    (saved_diary([saved_day_1]).replace("[]", `[{"kind":"ordinary","seed":77}]`), used_at_gate),
  )
  tab = open_tab("/?day=77")
  is_heard = each(true, false)
  tab.store(:local, "diary", latest, is_heard: is_heard)
  if not is_heard { tab.click("Open the bridge") }
  expect tab.is_visible(notice) and tab.is_visible(day_77_headline) == (notice == used)
  expect tab.stored(:local, "diary") == latest
}

const links = [(Kind.ordinary, 77), (Kind.market, 77), (Kind.ordinary, 1), (Kind.market, 1)]

fn address_of(link: (Kind, Int)) -> Text { "/?{link.0.link_name}={link.1}" }

// Whether the browser has saved anything of this day, even just that it was removed.
fn has_had(tab: BrowserTab, link: (Kind, Int)) -> Bool {
  id = `"kind":"` + link.0.name + `","seed":` + "{link.1}"
  [",", "}"].any(end => tab.stored(:local, "diary")?.contains(id + end) == true)
}

fn press_or_follow_link(tab: BrowserTab, edit rng: random.Rng) {
  buttons = tab.texts(css(".bar button, .briefing .primary, .remove, .history td button"))
  label = buttons.get(rng.below(buttons.size + 3)) else {
    tab.visit(address_of(links[rng.below(links.size)]))
    return
  }

  match label {
    "Close early" => close_early(tab)
    "Remove this day" => remove_shown(tab)
    else => tab.click(label)
  }
}

test "whatever two tabs do, no other day is passed off as the one in the address" {
  set_time_limit(5m)
  var rng = random.new(1), at_ledger = 0, at_gate = 0
  tabs = [open_tab("/"), open_tab("/")]
  for step in 0..160 {
    if step % 20 == 0 {
      tabs[0].store(:local, "diary", saved_diary([saved_day_77, saved_market_77]))
    }

    press_or_follow_link(tabs[rng.below(2)], edit rng)
    for tab in tabs {
      is_used = links.any(link => address_of(link) == tab.address() and has_had(tab, link))
      expect has_notice(tab) == is_used
      if not is_used { continue }
      if tab.count(css(".report")) == 1 {
        at_ledger += 1
        tab.click("Copy a link for a friend")
        expect tab.is_visible(used) and tab.copied() == "https://page.test{tab.address()}"
      } else {
        at_gate += 1
        expect tab.is_visible(used_at_gate)
      }
    }
  }

  expect at_ledger >= 10 and at_gate >= 10
}
