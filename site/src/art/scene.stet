// The whole picture: a cart at the bridge, and the troll at his wheel.
import ../rules/day { Cart, Kind, Turn }
import ../rules/load { Load }
import ../rules/stage { Stage }
import ../rules/wheel
import ./scenery { Bridge, Bunting, Valley }
import ./spinner { Spinner }
import ./troll { Troll }
import ./wagon { Donkey, Wagon }

// The element that holds the goods of the cart at the bridge.
pub const shelves_id: HtmlName = "shelves"

pub view Scene(
  kind: Kind,
  turn: Turn,
  cart: Cart,
  last_cart: Cart?,
  stage: Stage,
  greeting: Str? = none,
) {
  live shout: Text? = if stage.is_shouted() { "{cart.number}!" } else { greeting }
  live label = if stage is :glimpsing {
    describe(cart.load)
  } else if kind is :market {
    "A covered cart waits by the troll and his wheel, under the market's bunting."
  } else {
    "A covered cart waits by the troll and his wheel."
  }

  <svg
    class="scene"
    viewBox="0 0 1000 520"
    preserveAspectRatio="xMinYMin slice"
    role="img"
    aria-label={@label}
  >
    <g
      class="camera"
      class.on-troll={stage.is_spun() or greeting is not none}
      class.returning={stage is :arriving and turn > 0}
    >
      <Valley/>
      <Bridge/>
      if kind is :market { <Bunting/> }
      if stage is :arriving and last_cart is some(leaving) {
        <g class="traffic rolling leaving">
          <Wagon turn={turn - 1} load={leaving.load} is_open={false}/>
          <Donkey/>
        </g>
      }
      <g class="traffic" class.rolling={stage is :arriving}>
        <Wagon turn={turn} load={cart.load} is_open={stage is :glimpsing} shelves_id={shelves_id}/>
        <Donkey/>
      </g>
      <g transform="translate(684 250)">
        <Spinner degrees={wheel_degrees(turn, cart, last_cart, stage)}/>
      </g>
      <g transform="translate(884 412)">
        <Troll
          mood={if @shout is not none { :shouting } else { :calm }}
          is_spinning={stage is :spinning}
        />
      </g>
      if @shout is some(words) { <Shout words={words}/> }
    </g>
  </svg>
}

// Between spins the pointer rests on a peg, so that the last cart's number doesn't sway this one.
fn wheel_degrees(turn: Turn, cart: Cart, last_cart: Cart?, stage: Stage) -> Int {
  if stage.is_spun() { return wheel.degrees_after(turn + 1, cart.number) }

  last_stop = if last_cart is some(last) { wheel.degrees_after(turn, last.number) } else { 0 }
  last_stop + wheel.segment_degrees / 2
}

// The goods are named in the order that they lie, since a tally would give the sum away.
pub fn describe(load: Load) -> Text {
  names = load.places.filter_map(place => place.map(good => Text(good.singular)))
  "On the cart: {names.join(", ")}."
}

view Shout(words: Str) {
  <g transform="translate(690 68)">
    <g class="shout">
      <path d="M -132 -6 L -108 -20 L -120 -46 L -76 -42 L -56 -62 L -22 -48 L 8 -64 L 34 -48 L 72 -60 L 86 -38 L 126 -38 L 112 -12 L 134 8 L 106 22 L 132 88 L 72 44 L 44 58 L 16 46 L -18 58 L -44 44 L -88 54 L -94 30 L -128 24 L -112 8 Z"/>
      <text y="24" class.long={words.size > 4}>{words}</text>
    </g>
  </g>
}
