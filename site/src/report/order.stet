// The day's carts in the order that they crossed, with an arc from each to its twin.
import ../rules/day { Traffic, Turn, cart_count, fewest_between, pair_count }

const floor = 94

fn x_of(turn: Turn) -> Int { 18 + turn * 33 }

fn arc(from: Turn, to: Turn) -> Text {
  "M {x_of(from)} {floor} A {(x_of(to) - x_of(from)) / 2} {(to - from) * 8} 0 0 1 {x_of(to)} {floor}"
}

// Whatever the player didn't reach is drawn faintly.
pub view Order(traffic: Traffic, appraised: Int) {
  <div class="order">
    <h3>"How he did it"</h3>
    <svg viewBox="0 0 400 132" aria-hidden="true">
      for turn in 0..pair_count {
        twin = traffic.twin_of(turn)
        <path class.missed={twin >= appraised} d={arc(turn, twin)}/>
      }
      for turn in 0..cart_count {
        cart = traffic.cart(turn)
        <g
          class.high={cart.is_high()}
          class.missed={turn >= appraised}
          transform="translate({x_of(turn)} {floor})"
        >
          <rect x="-15" width="30" height="21" rx="4"/>
          <text class="number" y="15">"{cart.number}"</text>
          <text y="35">"{turn + 1}"</text>
        </g>
      }
    </svg>
    <p>
      "Here are the day's carts and his numbers. Each arc joins two twins, with at least {fewest_between} carts between them. "
      "The high number comes first in half of the pairs, so over a whole day, raising each load's second estimate by the same amount gains him nothing. "
      "A gradual drift can still tip a day either way."
    </p>
  </div>
}
