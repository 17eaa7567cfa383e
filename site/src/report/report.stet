// The ledger of a day that's over.
import ../navigation
import ../rules/contest
import ../rules/day
import ../rules/diary
import ../rules/ledger
import ../rules/played_day { PlayedDay }
import ../rules/record
import ../used_link { UsedLink }
import ./chance { DayChance }
import ./history { History }
import ./order { Order }
import ./remove { RemoveDay }
import ./result { MarketResult }
import ./share { Share }
import ./twins { TwinsList }
import ./verdict { Verdict }

pub view Report(days: [PlayedDay], shown: Int) {
  <article class="booth report">
    if navigation.link.is_used() { <section><UsedLink is_at_gate={false}/></section> }
    <DayReport key={shown} played={days[shown]}/>
    <section class="next">
      <button class="primary" on.click={navigation.go_to_gate()}>"Work another day"</button>
      <Share key={shown} id={days[shown].id()} has_pair={record.has_pair(days[shown])}/>
      <RemoveDay key={shown} bookmark={diary.bookmark_at(days, shown)}/>
    </section>
    <History days={days} shown={shown} on.pick={navigation.pick_day(value)}/>
  </article>
}

view DayReport(played: PlayedDay) {
  live pairs = ledger.pairs_of(played)
  live outcome = contest.outcome_of(played)
  live unpaired = played.answers.size - 2 * @pairs.size

  if @pairs.is_empty() {
    <TooFewCarts count={played.answers.size}/>
  } else {
    if @outcome is some(outcome) { <MarketResult outcome={outcome}/> }
    <Verdict pairs={@pairs} outcome={@outcome}/>
    <section>
      <TwinsList pairs={@pairs}/>
      if @unpaired > 0 {
        <p class="left-out">
          "You closed early, so the ledger leaves out {@unpaired.with_noun("cart whose twin", "carts whose twins")} you didn't appraise."
        </p>
      }
    </section>
    <section class="workings">
      <Order traffic={day.deal(played.kind, played.seed)} appraised={played.answers.size}/>
      <DayChance pairs={@pairs}/>
    </section>
    <Anchoring/>
  }
}

view Anchoring() {
  <section>
    <h3>"It's called anchoring"</h3>
    <p>
      "In 1974, Amos Tversky and Daniel Kahneman described spinning a wheel of fortune, and then asking people what percentage of African countries were in the United Nations. "
      "Those who saw it stop at 10 typically said 25. Those who saw 65 said 45. By the troll's arithmetic, that's a pull of 36%."
    </p>
  </section>
}

// With no pair to show, the secret is kept for another day.
view TooFewCarts(count: Int) {
  <section>
    <h2 tabindex="-1" autofocus>"The troll can't settle up yet."</h2>
    <p>
      "You appraised {count.with_noun("cart", "carts")}, which is too few to measure his pull. Stay until sundown, and he'll show you the books."
    </p>
  </section>
}
