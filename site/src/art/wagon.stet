// A cart, with its shelves, its tarp and its donkey. The origin is the shelves' top left corner,
// and the road is 296 below it.
import ../rules/day { Turn }
import ../rules/load { Good, Load, shelf_size }
import ./goods { GoodPicture }

const place_width = 52
const shelf_height = 68

// Each of the day's carts has a color of its own, so that twins don't look related.
fn hue_of(turn: Turn) -> Int { (turn * 150 + 5) % 360 }

// The goods are drawn only while the tarp is up.
pub view Wagon(
  turn: Turn,
  load: Load,
  is_open: Bool,
  is_sorted: Bool = false,
  shelves_id: HtmlName? = none,
) {
  <g stroke="#2b1c14" stroke-width="2.5" stroke-linejoin="round">
    <rect id={shelves_id} fill="#8a5a33" width="388" height="212"/>
    <rect fill="#3d2a22" x="10" width="368" height="212"/>
    for shelf in 1..3 {
      <rect
        fill="#b5834f"
        stroke-width="1.5"
        x="10"
        y={shelf * shelf_height + 4}
        width="368"
        height="6"
      />
    }
    if is_open { <Goods load={load} is_sorted={is_sorted}/> }
    <Tarp hue={hue_of(turn)} is_open={is_open}/>
    <path
      fill="hsl({hue_of(turn)} 38% 34%)"
      d="M -12 6 Q -8 -22 40 -28 Q 194 -42 348 -28 Q 396 -22 400 6 Z"
    />
    <rect fill="#a8733f" x="-8" y="208" width="404" height="20" rx="4"/>
    <CartWheel x={84}/>
    <CartWheel x={304}/>
  </g>
}

view Goods(load: Load, is_sorted: Bool) {
  for at, place in load.places key at {
    if place is some(good) {
      spot = if is_sorted { load.sorted_place(at) } else { at }
      <g class="place" style.translate="{x_of(spot)}px {y_of(spot)}px">
        <GoodPicture good={good}/>
      </g>
    }
  }
}

fn x_of(place: Int) -> Int { 38 + place % shelf_size * place_width }

fn y_of(place: Int) -> Int { 5 + (place / shelf_size + 1) * shelf_height }

view Tarp(hue: Int, is_open: Bool) {
  <g class="tarp" class.open={is_open}>
    <rect fill="#f3e4c2" x="4" width="380" height="210"/>
    for stripe in 0..5 {
      <rect
        fill="hsl({hue} 42% 50%)"
        stroke="none"
        x={26 + stripe * 75}
        y="1"
        width="37"
        height="208"
      />
    }
    <rect fill="#e2cd9f" y="198" width="388" height="13" rx="6.5"/>
  </g>
}

view CartWheel(x: Int) {
  <g transform="translate({x} 256)">
    <g class="cart-wheel" fill="none">
      <path
        stroke="#7a4b28"
        stroke-width="5"
        d="M -34 0 H 34 M 0 -34 V 34 M -24 -24 L 24 24 M -24 24 L 24 -24"
      />
      <circle r="35" stroke-width="11"/>
      <circle r="35" stroke="#b5834f" stroke-width="6"/>
      <circle r="8" fill="#d9a441"/>
    </g>
  </g>
}

pub view Donkey() {
  <g
    transform="translate(462 296)"
    stroke="#2b1c14"
    stroke-width="2.5"
    stroke-linejoin="round"
    stroke-linecap="round"
  >
    <path class="leg far" fill="#776c6a" d="M -24 -52 V 0 h 12 l 3 -52 Z"/>
    <path class="leg" fill="#776c6a" d="M 28 -52 l 2 52 h 12 V -52 Z"/>
    <path class="leg" fill="#9a8f8a" d="M -40 -56 l 1 56 h 12 l 6 -56 Z"/>
    <path class="leg far" fill="#9a8f8a" d="M 12 -56 l 3 56 h 12 l 2 -56 Z"/>
    <path fill="none" stroke-width="5" d="M -42 -84 q -14 12 -11 36"/>
    <path fill="#776c6a" d="M 54 -130 q -2 -26 9 -36 q 7 18 -1 38 Z"/>
    <path
      fill="#9a8f8a"
      d="M -44 -72 Q -44 -98 -16 -96 H 14 Q 28 -102 40 -128 Q 56 -142 70 -124 L 88 -100 Q 90 -82 72 -86 L 54 -96 Q 50 -46 22 -42 H -22 Q -44 -44 -44 -72 Z"
    />
    <path fill="#e6dcd0" d="M 80 -111 L 88 -100 Q 90 -82 72 -86 L 65 -90 Q 68 -106 80 -111 Z"/>
    <path fill="#9a8f8a" d="M 44 -128 q -14 -22 -8 -38 q 15 12 17 36"/>
    <path fill="none" stroke-width="7" d="M 14 -97 Q 27 -104 37 -126"/>
    <circle fill="#2b1c14" cx="61" cy="-117" r="1.8"/>
    <path fill="#b8432f" d="M -16 -97 H 12 V -62 H -16 Z"/>
    <rect fill="#a8733f" x="-68" y="-82" width="92" height="8" rx="4"/>
  </g>
}
