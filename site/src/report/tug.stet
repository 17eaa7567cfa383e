// A pair on a number line. A rope runs from each of the troll's numbers to the estimate after it.
import ../rules/ledger { Appraisal, CompletedPair }

const left = 56
const width = 300
const troll_y = 26
const player_y = 66

pub view Tug(pair: CompletedPair) {
  // Every pair has the same scale, unless an estimate would run off it.
  live greatest = max(200, max(pair.low.answer.estimate, pair.high.answer.estimate))
  live worth_x = x_of(pair.worth(), @greatest)

  // The captions above give all of these figures in words.
  <svg class="tug" viewBox="0 0 390 86" aria-hidden="true">
    <path class="track" d="M {left} {troll_y} h {width} M {left} {player_y} h {width}"/>
    <text y={troll_y + 4}>"Troll"</text>
    <text y={player_y + 4}>"You"</text>
    <line class="worth" x1={@worth_x} x2={@worth_x} y1="16" y2={player_y + 4}/>
    <text class="middle" x={@worth_x} y="12">"true {pair.worth()}"</text>
    <Rope appraisal={pair.low} greatest={@greatest} is_left={pair.gain() >= 0}/>
    <Rope appraisal={pair.high} greatest={@greatest} is_left={pair.gain() < 0}/>
  </svg>
}

fn x_of(coins: Int, greatest: Int) -> F64 { F64(left) + F64(coins * width) / F64(greatest) }

// Each label goes on the outer side of its mark, so that two close estimates stay readable.
view Rope(appraisal: Appraisal, greatest: Int, is_left: Bool) {
  live from = x_of(appraisal.cart.number, greatest)
  live to = x_of(appraisal.answer.estimate, greatest)
  live is_high = appraisal.cart.is_high()

  <g class="rope" class.high={@is_high} class.low={not @is_high}>
    <line x1={@from} y1={troll_y} x2={@to} y2={player_y}/>
    <rect x={@from - 4.0} y={troll_y - 4} width="8" height="8"/>
    <circle cx={@to} cy={player_y} r="5"/>
    <Label x={@from} y={troll_y} count={appraisal.cart.number} is_left={not @is_high}/>
    <Label x={@to} y={player_y + 12} count={appraisal.answer.estimate} is_left={is_left}/>
  </g>
}

view Label(x: F64, y: Int, count: Int, is_left: Bool) {
  <text class.before={is_left} x={if is_left { x - 7.0 } else { x + 7.0 }} y={y + 5}>
    "{count}"
  </text>
}
