// The table in "All your days", with a way back to each day's ledger.
import fields
import extra/data_table

import ../rules/contest
import ../rules/ledger { CompletedPair }
import ../rules/played_day { PlayedDay }
import ./figures { miss_text, pull_text, signed }

data DayRow {
  number: Int,
  market_note: Text?,
  glimpse: Int,
  pairs: Int,
  gain: Int,
  pull: Int?,
  miss: Int?,
  is_uneven: Bool,
}

DayRow is fields.Fields

// Each column has the name of the row's field that it sorts by.
table Column | label: Str {
  number     | "Day"
  glimpse    | "Glimpse"
  pairs      | "Pairs"
  gain       | "Coins"
  pull       | "Pull"
  miss       | "Miss"
}

fn market_note(played: PlayedDay) -> Text? {
  if played.kind is :ordinary { return none }
  match contest.outcome_of(played) {
    some(:won) => "market, won"
    some(:moved | :leaned_away | :too_far_off) => "market, lost"
    some(:no_contest) | none => "market"
  }
}

fn row_of(at: Int, played: PlayedDay, pairs: [CompletedPair]) -> DayRow {
  DayRow {
    number: at + 1,
    market_note: market_note(played),
    glimpse: played.glimpse.seconds,
    pairs: pairs.size,
    gain: ledger.total_gain(pairs),
    pull: ledger.pull_percent(pairs),
    miss: ledger.miss(pairs),
    is_uneven: ledger.are_uneven(pairs),
  }
}

pub view DayTable(
  days: [PlayedDay],
  pairs_by_day: [List<CompletedPair>],
  shown: Int,
  on.pick: Int,
) {
  live rows = List.filled_by(days.size, at => row_of(at, days[at], pairs_by_day[at]))
  live columns = Column.all.map(column => data_table.column(column.name, column.label))
  live table = data_table.table(
    @rows,
    row => "{row.number}",
    @columns,
    default_sort: "-number",
    is_paged: false,
  )

  <data_table.Table table={@table} label="All your days" class="days" style.max-height="36rem">
    view cell(row, field) {
      column = Column.from_name(field) else panic("the table has no other columns")
      match column {
        :number => {
          <button
            class="link"
            aria-current={row.number == shown + 1}
            on.click={on.pick(row.number - 1)}
          >
            "Day {row.number}"
          </button>
          if row.market_note is some(note) { <em>" {note}"</em> }
        }
        :glimpse => "{row.glimpse}s"
        :pairs => "{row.pairs}"
        :gain => "{signed(row.gain)}"
        :pull => {
          "{pull_text(row.pull)}"
          if row.is_uneven { <em>" uneven"</em> }
        }
        :miss => "{miss_text(row.miss)}"
      }
    }
  </data_table.Table>
}
