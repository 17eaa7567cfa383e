// The twins, side by side.
import ../art/wagon { Wagon }
import ../rules/ledger { Appraisal, CompletedPair }
import ../rules/load { Good, Load }
import ./figures { coins, signed }
import ./tug { Tug }

pub view TwinsList(pairs: [CompletedPair]) {
  var is_sorted = false

  <header>
    <h3>"The twins, side by side"</h3>
    <label>
      <input type="checkbox" role="switch" checked={edit @is_sorted}/>
      "Sort the goods"
    </label>
  </header>
  <ol>
    for pair in pairs key pair.first_turn() {
      <TwinsCard pair={pair} is_sorted={@is_sorted}/>
    }
  </ol>
}

fn manifest(load: Load) -> Text {
  Good.all.map(good => load.count(good).with_noun(good.singular, good.plural)).join(", ")
}

view TwinsCard(pair: CompletedPair, is_sorted: Bool) {
  <li class="twins">
    <div class="heading">
      <h4>"Each worth {coins(pair.worth())}" <small>{manifest(pair.low.cart.load)}</small></h4>
      <p class="gain" class.won={pair.gain() > 0}><b>{signed(pair.gain())}</b> " to the troll"</p>
    </div>
    <Twin appraisal={pair.low} is_sorted={is_sorted}/>
    <Twin appraisal={pair.high} is_sorted={is_sorted}/>
    <Tug pair={pair}/>
  </li>
}

view Twin(appraisal: Appraisal, is_sorted: Bool) {
  <figure class={if appraisal.cart.is_high() { "high" } else { "low" }}>
    <svg viewBox="-16 -40 420 340" role="img" aria-label={manifest(appraisal.cart.load)}>
      <Wagon turn={appraisal.turn} load={appraisal.cart.load} is_open={true} is_sorted={is_sorted}/>
    </svg>
    <figcaption>
      <span>"Cart {appraisal.turn + 1}: he shouted " <b>"{appraisal.cart.number}"</b></span>
      <span>
        "You said {appraisal.answer.guess.name}, then " <b>"{appraisal.answer.estimate}"</b>
      </span>
    </figcaption>
  </figure>
}
