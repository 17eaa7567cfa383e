const hundred = Answer { guess: :less, estimate: 100 }

test "a second day can't begin until the first is over" {
  var diary = Diary()
  diary.begin(1, :look)
  diary.begin(2, :look)
  expect diary.has_played(1) and not diary.has_played(2)
  diary.close(1)
  diary.begin(2, :look)
  expect diary.days.map(played => played.is_over()) == [true, false]
}

test "a tab that's still on an earlier day can't answer for this one, or close it" {
  var diary = Diary()
  diary.begin(1, :look)
  diary.close(1)
  diary.begin(2, :look)
  diary.answer(1, 0, hundred)
  diary.close(1)
  expect diary.is_under_way() and diary.days.all(played => played.answers.is_empty())
}
