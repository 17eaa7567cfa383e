// A pair on a number line. A rope runs from each of the troll's numbers to the estimate after it.
import ../rules/ledger { Entry, Twins }

const left = 56
const width = 300
const troll_y = 26
const player_y = 66

pub view Tug(twins: Twins) {
  // Every pair has the same scale, unless an estimate would run off it.
  live greatest = max(200, max(twins.low.answer.estimate, twins.high.answer.estimate))
  live worth_x = x_of(twins.worth(), @greatest)

  // The captions above give all of these figures in words.
  <svg class="tug" viewBox="0 0 390 86" aria-hidden="true">
    <path class="track" d="M {left} {troll_y} h {width} M {left} {player_y} h {width}"/>
    <text y={troll_y + 4}>"Troll"</text>
    <text y={player_y + 4}>"You"</text>
    <line class="worth" x1={@worth_x} x2={@worth_x} y1="16" y2={player_y + 4}/>
    <text class="middle" x={@worth_x} y="12">"true {twins.worth()}"</text>
    <Rope entry={twins.low} greatest={@greatest} is_left={twins.gain() >= 0}/>
    <Rope entry={twins.high} greatest={@greatest} is_left={twins.gain() < 0}/>
  </svg>
}

fn x_of(coins: Int, greatest: Int) -> F64 { F64(left) + F64(coins * width) / F64(greatest) }

// Each label goes on the outer side of its mark, so that two close estimates stay readable.
view Rope(entry: Entry, greatest: Int, is_left: Bool) {
  live from = x_of(entry.cart.number, greatest)
  live to = x_of(entry.answer.estimate, greatest)
  live is_high = entry.cart.is_high()

  <g class="rope" class.high={@is_high} class.low={not @is_high}>
    <line x1={@from} y1={troll_y} x2={@to} y2={player_y}/>
    <rect x={@from - 4.0} y={troll_y - 4} width="8" height="8"/>
    <circle cx={@to} cy={player_y} r="5"/>
    <Label x={@from} y={troll_y} count={entry.cart.number} is_left={not @is_high}/>
    <Label x={@to} y={player_y + 12} count={entry.answer.estimate} is_left={is_left}/>
  </g>
}

view Label(x: F64, y: Int, count: Int, is_left: Bool) {
  <text class.before={is_left} x={if is_left { x - 7.0 } else { x + 7.0 }} y={y + 5}>
    "{count}"
  </text>
}
