import ./crossing { Crossing }
import ./game
import ./rules/day { Turn, cart_count }
import ./welcome { Welcome }

view Page() {
  <main class="light">
    if game.days.last() is some(today) and today.turn() is some(turn) {
      <Bar><Progress turn={turn}/></Bar>
      <Crossing
        key="{today.seed}-{turn}"
        traffic={day.deal(today.seed)}
        turn={turn}
        glimpse={today.glimpse}
        on.answer={game.answer(today.seed, turn, value)}
      />
    } else {
      <Bar></Bar>
      <Welcome/>
    }
  </main>
}

view Bar(children: view()) {
  <header class="bar">
    <h1>"The Troll's Opening Number"</h1>
    children()
  </header>
}

view Progress(turn: Turn) {
  <p class="progress" role="status">
    "Cart {turn + 1} of {cart_count}"
    <span class="pips wide-only">
      for at in 0..cart_count { <i class.done={at < turn} class.now={at == turn}></i> }
    </span>
  </p>
}
