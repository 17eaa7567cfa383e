import ./crossing { Crossing }
import ./rules/day { cart_count }
import ./rules/shift { Shift }

var today = Shift(1, :look)

view Page() {
  <main class="light">
    if @today.turn() is some(turn) {
      <header class="bar">
        <h1>"The Troll's Opening Number"</h1>
        <p class="progress">"Cart {turn + 1} of {cart_count}"</p>
      </header>
      <Crossing
        key={turn}
        traffic={day.deal(@today.seed)}
        turn={turn}
        glimpse={@today.glimpse}
        on.answer={@today.answer(turn, value)}
      />
    }
  </main>
}
