import test_tabs { BrowserTab, css, open_tab, wait }

import ./rules/day { Kind }

// Opens day 1, whose carts are listed in rules/day.tests.
pub fn start_day_1() -> BrowserTab {
  tab = open_tab("/?day=1")
  tab.click("Open the bridge")
  tab
}

pub fn lift_tarp(tab: BrowserTab) {
  wait(1200ms)
  tab.click("Lift the tarp")
}

pub fn wait_for_question(tab: BrowserTab, glimpse: Duration = 4s) {
  lift_tarp(tab)
  wait(glimpse + 2s)
}

pub fn write_down(tab: BrowserTab, typed: Str) {
  tab.type("Your estimate, in coins", typed)
  tab.click("Write it down")
}

pub fn appraise(tab: BrowserTab, estimates: [Int], glimpse: Duration = 4s) {
  for estimate in estimates {
    wait_for_question(tab, glimpse: glimpse)
    tab.click("More")
    write_down(tab, "{estimate}")
  }
}

// Works a link's day, and then opens the page with no link.
pub fn work(tab: BrowserTab, link: Str, estimates: [Int]) {
  tab.visit("/?{link}")
  tab.click("Open the bridge")
  appraise(tab, estimates)
  tab.visit("/")
}

pub fn goods_shown(tab: BrowserTab) -> List<Int> {
  ["cheese", "goose", "barrel"].map(name => tab.count(css(".scene .{name}")))
}

pub fn worth_shown(tab: BrowserTab) -> Int {
  goods = goods_shown(tab)
  3 * goods[0] + 7 * goods[1] + 12 * goods[2]
}

pub fn close_early(tab: BrowserTab) {
  tab.click("Close early")
  tab.click("Close the bridge")
}

pub fn remove_shown(tab: BrowserTab) {
  tab.click("Remove this day")
  tab.click("Remove it")
}

pub fn progress(tab: BrowserTab) -> Text { tab.texts(css(".progress")).join("") }

pub fn headline(tab: BrowserTab) -> Text { tab.texts(css("h2")).join("") }

pub fn totals(tab: BrowserTab) -> List<Text> { tab.texts(css(".totals dd")) }

pub data Row { day: Text, glimpse: Text, pairs: Text, coins: Text, pull: Text, miss: Text }

// The rows of "All your days" from the top, which is the latest day until the table is sorted.
pub fn rows(tab: BrowserTab) -> List<Row> {
  tab.texts(css(".history td")).filter(cell => not cell.is_empty()).chunks(6).map(cells => {
    [name, glimpse, pairs, coins, pull, miss] = cells else panic("a row has six cells")
    Row { day: name, glimpse, pairs, coins, pull, miss }
  })
}

pub fn market_score(tab: BrowserTab) -> List<Text> { tab.texts(css(".score")) }

// The check for luck in "All your days".
pub fn recent_luck(tab: BrowserTab) -> Text { tab.texts(css(".history .recent")).join("") }

pub fn luck_ruled_out(pairs: Str, odds: Str) -> Text {
  "{count_of_ways(pairs, odds)} So luck is a poor explanation."
}

pub fn luck_not_ruled_out(pairs: Str, odds: Str) -> Text {
  "{count_of_ways(pairs, odds)} That doesn't rule luck out."
}

fn count_of_ways(pairs: Str, odds: Str) -> Text {
  "Over your latest {pairs}, {odds} ways of swapping would leave him at least as well off."
}

// Estimates for day 1 that gain the troll 112 coins. rules/ledger.tests adds them up by hand.
pub const day_1_estimates = [100, 110, 95, 130, 90, 105, 120, 101, 135, 80, 112, 90]

// Estimates for day 77 that gain the troll 128 coins, and miss by 11.
pub const day_77_estimates = [100, 125, 110, 120, 100, 105, 95, 105, 125, 120, 118, 85]

// The true worths of market day 77's carts.
pub const market_77_worths = [83, 68, 138, 130, 115, 122, 83, 138, 115, 122, 68, 130]

pub fn market_77_off_by(slips: [Int]) -> List<Int> {
  List.filled_by(slips.size, turn => market_77_worths[turn] + slips[turn])
}

// A player who pays the troll no heed, and is more generous in the afternoon.
pub const drifting = [100, 100, 100, 100, 100, 100, 120, 120, 120, 120, 120, 120]

// A day as the browser saves it, with "more" as each reply.
pub fn saved_day(
  seed: u32,
  estimates: [Int],
  is_closed: Bool = true,
  kind: Kind = :ordinary,
) -> Text {
  answers = estimates.map(estimate => `{"guess":"more","estimate":` + "{estimate}}").join(",")
  `{"kind":"`
    + kind.name
    + `","seed":`
    + "{seed}"
    + `,"glimpse":"look","answers":[`
    + answers
    + `],"is_closed":`
    + "{is_closed}}"
}

// The three days above, each worked to sundown. The market day is won.
pub const saved_day_77 = saved_day(77, day_77_estimates)
pub const saved_day_1 = saved_day(1, day_1_estimates)
pub const saved_market_77 = saved_day(77, market_77_worths, kind: :market)

pub const no_pair_headline = "The troll can't settle up yet."
pub const day_77_headline = "The troll gained 128 coins merely by speaking first."
pub const day_1_headline = "The troll gained 112 coins merely by speaking first."

pub fn saved_diary(days: [Text]) -> Text { `{"days":[` + days.join(",") + `],"removed":[]}` }

// A tab that's asleep doesn't hear what the others save.
pub fn save_unheard(tab: BrowserTab, latest: [Text]) {
  tab.store(:local, "diary", saved_diary(latest), is_heard: false)
}

pub fn has_saved(tab: BrowserTab, latest: [Text]) -> Bool {
  tab.stored(:local, "diary") == saved_diary(latest)
}

pub fn open_saved(days: [Text]) -> BrowserTab {
  tab = open_tab("/")
  tab.store(:local, "diary", saved_diary(days))
  tab.reload()
  tab
}

// Opens the ledger of day 1, which was closed after these estimates.
pub fn open_day_1_ledger(estimates: [Int]) -> BrowserTab { open_saved([saved_day(1, estimates)]) }

// Opens a diary that has day 1 again and again, each time closed after its own estimates. The game
// no longer deals a day twice, but an old diary may repeat one, and it still has to open.
pub fn open_repeats_of_day_1(days: [List<Int>]) -> BrowserTab {
  open_saved(days.map(estimates => saved_day(1, estimates)))
}
