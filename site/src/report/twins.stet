// The twins, side by side.
import ../art/wagon { Wagon }
import ../rules/ledger { Entry, Twins }
import ../rules/load { Good, Load }
import ./tug { Tug }
import ./verdict { coins, signed }

pub view TwinsList(pairs: [Twins]) {
  var is_sorted = false

  <header>
    <h3>"The twins, side by side"</h3>
    <label>
      <input type="checkbox" role="switch" checked={edit @is_sorted}/>
      "Sort the goods"
    </label>
  </header>
  <ol>
    for twins in pairs key twins.first_turn() {
      <TwinsCard twins={twins} is_sorted={@is_sorted}/>
    }
  </ol>
}

fn manifest(load: Load) -> Text {
  Good.all.map(good => load.count(good).with_noun(good.singular, good.plural)).join(", ")
}

view TwinsCard(twins: Twins, is_sorted: Bool) {
  <li class="twins">
    <div class="heading">
      <h4>"Each worth {coins(twins.worth())}" <small>{manifest(twins.low.cart.load)}</small></h4>
      <p class="gain" class.won={twins.gain() > 0}><b>{signed(twins.gain())}</b> " to the troll"</p>
    </div>
    <Twin entry={twins.low} is_sorted={is_sorted}/>
    <Twin entry={twins.high} is_sorted={is_sorted}/>
    <Tug twins={twins}/>
  </li>
}

view Twin(entry: Entry, is_sorted: Bool) {
  <figure class={if entry.cart.is_high() { "high" } else { "low" }}>
    <svg viewBox="-16 -40 420 340" role="img" aria-label={manifest(entry.cart.load)}>
      <Wagon turn={entry.turn} load={entry.cart.load} is_open={true} is_sorted={is_sorted}/>
    </svg>
    <figcaption>
      <span>"Cart {entry.turn + 1}: he shouted " <b>"{entry.cart.number}"</b></span>
      <span>"You said {entry.answer.guess.name}, then " <b>"{entry.answer.estimate}"</b></span>
    </figcaption>
  </figure>
}
