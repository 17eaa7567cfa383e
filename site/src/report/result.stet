// The top of a market day's ledger: who won, and by what limits.
import ../rules/contest { Outcome, greatest_miss, greatest_pull }
import ./figures { pull_text }

table announcement(outcome: Outcome) -> Str {
  :no_contest  => "No contest: you closed early."
  :moved       => "The troll wins: his number moved you."
  :leaned_away => "The troll wins: you leaned away from his numbers."
  :too_far_off => "The troll wins: you were too far off."
  :won         => "You beat the troll."
}

pub view MarketResult(outcome: Outcome) {
  <header class="result" class.beaten={outcome is :won}>
    <h2 tabindex="-1" autofocus>{announcement(outcome)}</h2>
    <p>
      "To win a market day, finish it with a pull from {pull_text(-greatest_pull)} to {pull_text(greatest_pull)}, and a miss of {greatest_miss} or less."
    </p>
  </header>
}
