// The check for luck: the troll's gain among all the totals that luck could have made. A day's
// ledger explains it and draws it. "All your days" comes below that, so it only gives the count.
import ../rules/ledger { CompletedPair }
import ../rules/luck { Odds }
import ./figures { signed }

const middle = 200
const column_width = 14
const columns_each_side = 13
const floor = 104

type Span = one_day | recent_days

// Both checks rule luck out in the same words, and otherwise differ on purpose. A day's check has
// to agree with its headline, and can suggest more days. The recent one has no headline, and only
// ever takes in five days.
table reading(span: Span, has_gained: Bool, are_odds_long: Bool) -> Str {
  :one_day     | false | _    => "So there's no sign that he pulled you toward his numbers."
  _            | _     | true => "So luck is a poor explanation."
  :one_day     | _     | _    => "That's not rare enough to rule luck out. More days would tell you more."
  :recent_days | _     | _    => "That doesn't rule luck out."
}

pub view DayChance(pairs: [CompletedPair]) {
  live gains = pairs.map(pair => pair.gain())
  live gain = ledger.total_gain(pairs)
  live odds = luck.odds_of(@gains)

  <div class="chance">
    <h3>"Could it be luck?"</h3>
    <Dots totals={luck.possible_totals(@gains)} actual={@gain}/>
    <p>
      "If his numbers did nothing, each pair's estimates could as easily have been swapped. Each dot is one way to do that, and "
      <Count odds={@odds}/>
      " {conclusion(:one_day, pairs, @odds)}"
    </p>
  </div>
}

pub view RecentChance(pairs: [CompletedPair]) {
  live odds = luck.odds_of(pairs.map(pair => pair.gain()))

  <p class="recent">
    "Over your latest {pairs.size.with_noun("pair", "pairs")}, "
    <Count odds={@odds}/>
    " ways of swapping {conclusion(:recent_days, pairs, @odds)}"
  </p>
}

view Count(odds: Odds) {
  <b>"{odds.as_good.with_commas()} of the {odds.ways.with_commas()}"</b>
}

fn conclusion(span: Span, pairs: [CompletedPair], odds: Odds) -> Text {
  has_gained = ledger.total_gain(pairs) > 0
  "would leave him at least as well off. {reading(span, has_gained, odds.are_long())}"
}

// The column that a total falls in, counted from the middle, where `reach` is at the far end.
fn column_of(total: Int, reach: Int) -> Int {
  distance = (2 * total.abs() * columns_each_side + reach) / (2 * reach)
  if total < 0 { -distance } else { distance }
}

view Dots(totals: [Int], actual: Int) {
  live reach = max(columns_each_side, totals.max() else 0)
  live columns = totals.map(total => column_of(total, @reach))
  live tallest = @columns.map(column => @columns.count(other => other == column)).max() else 1

  // A tall column's dots overlap, so that it stays in the picture.
  live spacing = min(12.0, 90.0 / F64(@tallest))

  <svg viewBox="0 0 400 132" aria-hidden="true">
    <path d="M 6 {floor + 8} H 394 M {middle} {floor + 8} v 4"/>
    for at, column in @columns key at {
      below = @columns[..at].count(other => other == column)
      <circle
        class.as-good={totals[at] >= actual}
        cx={middle + column * column_width}
        cy={F64(floor) - F64(below) * @spacing}
        r="5.5"
      />
    }
    <text x="6" y="129">"{signed(-@reach)} coins"</text>
    <text x={middle} y="129" text-anchor="middle">"0"</text>
    <text x="394" y="129" text-anchor="end">"{signed(@reach)} coins"</text>
  </svg>
}
