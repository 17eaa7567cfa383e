const hundred = Answer { guess: :more, estimate: 100 }

test "a day is over after twelve answers" {
  var shift = Shift(DayId { kind: :ordinary, seed: 1 }, :look)
  for turn in 0..12 {
    expect shift.turn() == turn
    shift.answer(turn, hundred)
  }

  expect shift.is_over() and shift.answers.size == 12
}

test "an answer counts only for the cart that's at the bridge" {
  var shift = Shift(DayId { kind: :ordinary, seed: 1 }, :look)
  shift.answer(0, hundred)
  shift.answer(0, hundred)
  shift.answer(5, hundred)
  expect shift.answers.size == 1
  shift.close()
  shift.answer(1, hundred)
  expect shift.answers.size == 1 and shift.is_over()
}

expect read_estimate(" 96 ") == 96
expect read_estimate("0") == 0
expect read_estimate("252") == 252

test "an estimate is a whole number of coins that a cart could hold" {
  expect read_estimate(each("", "lots", "9.5", "-1", "253", "1e2", "99999999999999999999")) is none
}
