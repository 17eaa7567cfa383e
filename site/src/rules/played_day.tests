const hundred = Answer { guess: :more, estimate: 100 }

test "a day is over after twelve answers" {
  var played = PlayedDay(DayId { kind: :ordinary, seed: 1 }, :look)
  for turn in 0..12 {
    expect played.turn() == turn
    played.answer(turn, hundred)
  }

  expect played.is_over() and played.answers.size == 12
}

test "an answer counts only for the cart that's at the bridge" {
  var played = PlayedDay(DayId { kind: :ordinary, seed: 1 }, :look)
  played.answer(0, hundred)
  played.answer(0, hundred)
  played.answer(5, hundred)
  expect played.answers.size == 1
  played.close()
  played.answer(1, hundred)
  expect played.answers.size == 1 and played.is_over()
}

expect read_estimate(" 96 ") == 96
expect read_estimate("0") == 0
expect read_estimate("252") == 252

test "an estimate is a whole number of coins that a cart could hold" {
  expect read_estimate(each("", "lots", "9.5", "-1", "253", "1e2", "99999999999999999999")) is none
}
