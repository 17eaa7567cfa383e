import ./day { DayId, Kind }
import ./played_day { Estimate }

fn answers_of(estimates: [Int]) -> List<Answer> {
  estimates.map(estimate => Answer { guess: :more, estimate })
}

// On day 1, the carts with low and high numbers pair up as 0 and 8, 9 and 1, 2 and 6, 7 and 3,
// 4 and 11, and 10 and 5.
const day_1_estimates = [100, 110, 95, 130, 90, 105, 120, 101, 135, 80, 112, 90]

fn pairs_after(count: Int) -> List<CompletedPair> {
  completed_pairs(day.deal(:ordinary, 1), answers_of(day_1_estimates[..count]))
}

test "a whole day adds up as it does by hand" {
  pairs = pairs_after(12)
  expect pairs.map(pair => pair.gain()) == [35, 30, 25, 29, 0, -7]
  expect (paid_after_low(pairs), total_worth(pairs), paid_after_high(pairs)) == (578, 670, 690)
  expect (total_gain(pairs), total_number_gap(pairs)) == (112, 704)
  expect pull_percent(pairs) == 16
}

test "a cart whose twin hasn't been appraised counts for nothing" {
  expect pairs_after(each(0..=6)).is_empty()
  expect pull_percent(pairs_after(6)) is none
  pairs = pairs_after(8)
  expect (total_gain(pairs), total_number_gap(pairs), pull_percent(pairs)) == (54, 228, some(24))
}

test "a pull is rounded to the nearest percent, and may pass 100 either way" {
  // The first pair to be completed on day 1 is 2 and 6, whose numbers are 90 apart.
  (after_high, pull) = each((100, 0), (104, 4), (105, 6), (96, -4), (95, -6), (252, 169), (0, -111))
  answers = answers_of([100, 100, 100, 100, 100, 100, after_high])
  expect pull_percent(completed_pairs(day.deal(:ordinary, 1), answers)) == pull
}

fn play(seed: u32, estimate_at: fn(Turn, Cart) -> Int) -> List<CompletedPair> {
  traffic = day.deal(:ordinary, seed)
  completed_pairs(
    traffic,
    answers_of(List.filled_by(cart_count, turn => estimate_at(turn, traffic.cart(turn)))),
  )
}

test "repeating the troll is a pull of 100, and defying him is a negative one" (seed: u32) {
  expect pull_percent(play(seed, (_, cart) => cart.number)) == 100
  expect pull_percent(play(seed, (_, cart) => 200 - cart.number)) == -100
}

test "a miss is to the nearest coin, a half goes up, and too low doesn't cancel too high" {
  (extra, expected) = each((0, 10), (5, 10), (6, 11), (17, 11), (18, 12))
  pairs = play(1, (turn, cart) => cart.load.worth() + if turn == 0 { 10 + extra } else { -10 })
  expect miss(pairs) == expected
}

test "growing more generous in the afternoon isn't taken for a pull" (seed: u32) {
  pairs = play(seed, (turn, cart) => cart.load.worth() + if turn < 6 { -20 } else { 30 })
  expect total_gain(pairs) == 0
}

test "growing bolder with each cart tips some days for the troll, and some against him" {
  gains = List.filled_by(20, seed => total_gain(play(u32(seed), (turn, _) => 80 + 4 * turn)))
  expect gains.any(gain => gain > 0) and gains.any(gain => gain < 0)
}

// This model knows nothing of how a day is dealt. It matches the carts by their goods.
test "the gain matches a plain model, wherever the day stops" (
  kind: Kind,
  seed: u32,
  said: [Estimate; 12],
  stop: u8,
) {
  traffic = day.deal(kind, seed)
  count = Int(stop) % 13
  var expected = 0
  for one in 0..count {
    for other in 0..count {
      (a, b) = (traffic.cart(one), traffic.cart(other))
      if a.load.has_same_goods(b.load) and a.number > b.number {
        expected += Int(said[one]) - said[other]
      }
    }
  }

  expect total_gain(completed_pairs(traffic, answers_of(said[..count].map(n => Int(n)))))
    == expected
}

test "a saved day's totals match a plain model, wherever it stops" (
  id: DayId,
  said: [Answer; 12],
  stop: u8,
) {
  var played = PlayedDay(id, :look)
  count = Int(stop) % 13
  for turn in 0..count { played.answer(turn, said[turn]) }

  traffic = day.deal(id.kind, id.seed)
  var after_high = 0, after_low = 0, gap = 0, worth = 0, distance = 0
  for one in 0..count {
    for other in 0..count {
      (a, b) = (traffic.cart(one), traffic.cart(other))
      if a.load.has_same_goods(b.load) and a.number > b.number {
        after_high += said[one].estimate
        after_low += said[other].estimate
        gap += a.number - b.number
        distance += (a.load.worth() - said[one].estimate).abs()
        distance += (b.load.worth() - said[other].estimate).abs()
        worth += 3 * a.load.count(:cheese) + 7 * a.load.count(:goose) + 12 * a.load.count(:barrel)
      }
    }
  }

  pairs = pairs_of(played)
  expect (paid_after_high(pairs), paid_after_low(pairs)) == (after_high, after_low)
  expect (total_number_gap(pairs), total_worth(pairs)) == (gap, worth)

  // Each of the afternoon's answers completes a pair, and none of the morning's does.
  expect pairs.size == max(0, count - 6)
  expect (pull_percent(pairs) is none) == (count <= 6)
  expect miss(pairs)
    == if count <= 6 {
      none
    } else {
      (F64(distance) / F64(2 * (count - 6)) + 0.5).floor().to_int()
    }
}
