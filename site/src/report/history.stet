// What all of the player's days add up to.
import ../rules/ledger { CompletedPair }
import ../rules/played_day { PlayedDay }
import ../rules/record { Score }
import ./chance { RecentChance }
import ./day_table { DayTable }
import ./figures { coins, pull_text }

// "All your days" needs a second day and a pair to say anything new. The market's score needs only
// a finished market day, so it may show by itself.
pub view History(days: [PlayedDay], shown: Int, on.pick: Int) {
  live pairs_by_day = days.map(played => ledger.pairs_of(played))
  live score = record.score_of(days)
  live shows_days = days.size > 1 and @pairs_by_day.any(pairs => not pairs.is_empty())
  live shows_score = @score.finished > 0

  if @shows_days or @shows_score {
    <section class.history={@shows_days}>
      if @shows_days {
        <h3>"All your days"</h3>
        <OverallPull pairs={@pairs_by_day.flat_map(pairs => pairs)}/>
        <RecentChance pairs={record.recent_pairs(@pairs_by_day)}/>
      }
      if @shows_score { <MarketScore score={@score}/> }
      if @shows_days {
        <DayTable days={days} pairs_by_day={@pairs_by_day} shown={shown} on.pick={on.pick(value)}/>
      }
    </section>
  }
}

view OverallPull(pairs: [CompletedPair]) {
  live gain = ledger.total_gain(pairs)

  <p>
    "Over {pairs.size.with_noun("completed pair", "completed pairs")}, the troll is {coins(@gain.abs())} {if @gain < 0 { "down" } else { "up" }}, with a pull of "
    <b>{pull_text(ledger.pull_percent(pairs))}</b>
    "."
  </p>
}

view MarketScore(score: Score) {
  <p class="score">"Market days won: " <b>"{score.won} of {score.finished}"</b> "."</p>
}
