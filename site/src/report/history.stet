// All of the player's days, each with a way back to its ledger.
import fields
import extra/data_table

import ../rules/contest
import ../rules/ledger { CompletedPair }
import ../rules/record { Score }
import ../rules/played_day { PlayedDay }
import ./chance { RecentChance }
import ./figures { coins, miss_text, pull_text, signed }

data DayRow {
  number: Int,
  market_note: Text?,
  glimpse: Int,
  pairs: Int,
  gain: Int,
  pull: Int?,
  miss: Int?,
  is_uneven: Bool,
}

DayRow is fields.Fields

fn market_note(played: PlayedDay) -> Text? {
  if played.kind is :ordinary { return none }
  match contest.outcome_of(played) {
    some(:won) => "market, won"
    some(:moved | :leaned_away | :too_far_off) => "market, lost"
    some(:no_contest) | none => "market"
  }
}

fn row_of(at: Int, played: PlayedDay, pairs: [CompletedPair]) -> DayRow {
  DayRow {
    number: at + 1,
    market_note: market_note(played),
    glimpse: played.glimpse.seconds,
    pairs: pairs.size,
    gain: ledger.total_gain(pairs),
    pull: ledger.pull_percent(pairs),
    miss: ledger.miss(pairs),
    is_uneven: ledger.are_uneven(pairs),
  }
}

pub view History(days: [PlayedDay], shown: Int, on.pick: Int) {
  live pairs_by_day = days.map(played => ledger.pairs_of(played))
  live all_pairs = @pairs_by_day.flat_map(pairs => pairs)
  live score = record.score_of(days)
  live rows = List.filled_by(days.size, at => row_of(at, days[at], @pairs_by_day[at]))
  live columns = [
    data_table.column("number", "Day"),
    data_table.column("glimpse", "Glimpse"),
    data_table.column("pairs", "Pairs"),
    data_table.column("gain", "Coins"),
    data_table.column("pull", "Pull"),
    data_table.column("miss", "Miss"),
  ]
  live table = data_table.table(
    @rows,
    row => "{row.number}",
    @columns,
    default_sort: "-number",
    is_paged: false,
  )

  if days.size > 1 and not @all_pairs.is_empty() {
    gain = ledger.total_gain(@all_pairs)
    <section class="history">
      <h3>"All your days"</h3>
      <p>
        "Over {@all_pairs.size.with_noun("completed pair", "completed pairs")}, the troll is {coins(gain.abs())} {if gain < 0 { "down" } else { "up" }}, with a pull of "
        <b>{pull_text(ledger.pull_percent(@all_pairs))}</b>
        "."
      </p>
      <RecentChance pairs={record.recent_pairs(@pairs_by_day)}/>
      if @score.finished > 0 { <MarketScore score={@score}/> }
      <data_table.Table table={@table} label="All your days" style.max-height="36rem">
        view cell(row, field) {
          match field {
            "number" => {
              <button
                class="link"
                aria-current={row.number == shown + 1}
                on.click={on.pick(row.number - 1)}
              >
                "Day {row.number}"
              </button>
              if row.market_note is some(note) { <em>" {note}"</em> }
            }
            "glimpse" => "{row.glimpse}s"
            "gain" => "{signed(row.gain)}"
            "pull" => {
              "{pull_text(row.pull)}"
              if row.is_uneven { <em>" uneven"</em> }
            }
            "miss" => "{miss_text(row.miss)}"
            else => "{row.pairs}"
          }
        }
      </data_table.Table>
    </section>
  } else if @score.finished > 0 {
    <section><MarketScore score={@score}/></section>
  }
}

view MarketScore(score: Score) {
  <p class="score">"Market days won: " <b>"{score.won} of {score.finished}"</b> "."</p>
}
