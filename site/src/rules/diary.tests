const hundred = Answer { guess: :less, estimate: 100 }

test "a second day can't begin until the first is over" {
  var diary = Diary()
  diary.begin(1, :look)
  diary.begin(2, :look)
  expect diary.has_played(1) and not diary.has_played(2)
  diary.close(1)
  diary.begin(2, :look)
  expect diary.days.map(played => played.is_over()) == [true, false]
}

test "when chance picks a day that's been played, the next one that hasn't is dealt" {
  var diary = Diary()
  for seed in 1..=2 {
    diary.begin(u32(seed), :look)
    diary.close(u32(seed))
  }

  expect [0, 1, 2, 3].map(from => diary.unplayed_seed(u32(from))) == [0, 3, 3, 3]
}

test "a tab that's still on an earlier day can't answer for this one, or close it" {
  var diary = Diary()
  diary.begin(1, :look)
  diary.close(1)
  diary.begin(2, :look)
  diary.answer(1, 0, hundred)
  diary.close(1)
  expect diary.is_under_way() and diary.days.all(played => played.answers.is_empty())
}

test "an answer that's late, repeated or early doesn't land on another cart" {
  var diary = Diary()
  diary.begin(1, :look)
  diary.answer(1, 0, hundred)
  diary.answer(1, each(0, 2, 11), Answer { guess: :more, estimate: 7 })
  expect diary.days.map(played => played.answers) == [[hundred]]
}

// With three seeds, steps often name the same day, or ask for one that's been played.
type Seed = u32 where it < 3

// A run of answers for one cart after another, so that some days reach their end.
type Step = begin(Seed, Glimpse) | answer(Seed, from: Turn, to: Turn, Answer) | close(Seed)

data Page { seed: u32, glimpse: Glimpse, answers: List<Answer> = [] }

test "whatever several tabs send, the diary agrees with a plain model" (steps: List<Step>) {
  var diary = Diary(), pages = List<Page>(), open_seed: u32? = none
  for step in steps {
    match step {
      :begin(seed, glimpse) => {
        diary.begin(seed, glimpse)
        if open_seed is none and pages.all(page => page.seed != seed) {
          pages.push(Page { seed, glimpse })
          open_seed = seed
        }
      }
      :answer(seed, from, to, answer) => for turn in from..=to {
        diary.answer(seed, turn, answer)
        if open_seed == seed and pages[pages.size - 1].answers.size == turn {
          pages[pages.size - 1].answers.push(answer)
          if turn == 11 { open_seed = none }
        }
      }
      :close(seed) => {
        diary.close(seed)
        if open_seed == seed { open_seed = none }
      }
    }

    expect diary.days.map(it => Page { seed: it.seed, glimpse: it.glimpse, answers: it.answers })
      == pages
    expect diary.is_under_way() == (open_seed is not none)
    expect diary.has_played(1) == pages.any(page => page.seed == 1)
  }
}
