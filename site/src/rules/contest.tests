import ./day { Cart, DayId, Kind, Turn }
import ./played_day { Answer, Estimate }

fn play(kind: Kind, seed: u32, stop: Int, estimate_at: fn(Turn, Cart) -> Int) -> PlayedDay {
  traffic = day.deal(kind, seed)
  var played = PlayedDay(DayId { kind, seed }, :look)
  for turn in 0..stop {
    played.answer(turn, Answer { guess: :more, estimate: estimate_at(turn, traffic.cart(turn)) })
  }

  played.close()
  played
}

// A whole market day's pull, miss and result.
fn market(seed: u32, estimate_at: fn(Turn, Cart) -> Int) -> (Int?, Int?, Outcome?) {
  played = play(:market, seed, 12, estimate_at)
  pairs = ledger.pairs_of(played)
  (ledger.pull_percent(pairs), ledger.miss(pairs), outcome_of(played))
}

test "a miss of 12 wins, and one of 12 and a half doesn't" (seed: u32) {
  expect market(seed, (_, cart) => cart.load.worth() + 12) == (0, 12, :won)
  expect market(seed, (turn, cart) => cart.load.worth() + if turn < 6 { 12 } else { 13 })
    == (0, 13, :too_far_off)
}

fn swayed(cart: Cart, coins: Int) -> Int {
  cart.load.worth() + if cart.is_high() { coins } else { 0 }
}

test "a pull of 9 wins either way, and one of 10 doesn't" (seed: u32) {
  sign = each(1, -1)
  expect market(seed, (_, cart) => swayed(cart, sign * 11)) == (sign * 9, 6, :won)
  expect market(seed, (_, cart) => swayed(cart, sign * if cart.number == 163 { 12 } else { 11 }))
    == (sign * 10, 6, if sign > 0 { :moved } else { :leaned_away })
}

test "nobody wins without looking" (seed: u32, after_low: Estimate, after_high: Estimate) {
  (pull, miss, outcome) = market(seed, (_, _) => 100)
  expect pull == 0 and (miss else 0) >= 20 and outcome == :too_far_off
  expect market(seed, (_, cart) => cart.number) == (100, 59, :moved)
  expect market(seed, (_, cart) => if cart.is_high() { after_high } else { after_low }).2 != :won
}

// The estimates are near the true worth, so that days fall on both sides of each limit.
type Slip = Int where -25 <= it <= 25

test "the result matches a plain model" (kind: Kind, seed: u32, slips: [Slip; 12]) {
  stop = each(6, 7, 11, 12)
  traffic = day.deal(kind, seed)
  var gain = 0, distance = 0
  for turn, slip in slips {
    gain += if traffic.cart(turn).number > 100 { slip } else { -slip }
    distance += slip.abs()
  }

  // Over a whole day his numbers are 704 apart, so 67 coins is the first pull that shows as 10%.
  expected: Outcome? = if kind is :ordinary or stop == 6 {
    none
  } else if stop < 12 {
    :no_contest
  } else if gain >= 67 {
    :moved
  } else if gain <= -67 {
    :leaned_away
  } else if distance >= 150 {
    :too_far_off
  } else {
    :won
  }

  expect outcome_of(play(kind, seed, stop, (turn, cart) => cart.load.worth() + slips[turn]))
    == expected
}
