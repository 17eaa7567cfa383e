const hundred = Answer { guess: :less, estimate: 100 }

fn ordinary(seed: u32) -> DayId { DayId { kind: :ordinary, seed } }

fn market(seed: u32) -> DayId { DayId { kind: :market, seed } }

test "a second day can't begin until the first is over" {
  var diary = Diary()
  diary.begin(ordinary(1), :look)
  diary.begin(ordinary(2), :look)
  expect diary.has_played(ordinary(1)) and not diary.has_played(ordinary(2))
  diary.close(ordinary(1))
  diary.begin(ordinary(2), :look)
  expect diary.days.map(played => played.is_over()) == [true, false]
}

test "when chance picks a day that's been played, the next one that hasn't is dealt" {
  var diary = Diary()
  for seed in 1..=2 {
    diary.begin(ordinary(u32(seed)), :look)
    diary.close(ordinary(u32(seed)))
  }

  expect [0, 1, 2, 3].map(from => diary.unplayed_day(:ordinary, u32(from)).seed) == [0, 3, 3, 3]
  expect diary.unplayed_day(:market, 1) == market(1)
}

test "a tab that's still on an earlier day can't answer for this one, or close it" {
  var diary = Diary()
  diary.begin(ordinary(1), :look)
  diary.close(ordinary(1))
  diary.begin(ordinary(2), :look)
  diary.answer(ordinary(1), 0, hundred)
  diary.close(ordinary(1))
  expect diary.is_under_way() and diary.days.all(played => played.answers.is_empty())
}

test "an answer that's late, repeated or early doesn't land on another cart" {
  var diary = Diary()
  diary.begin(ordinary(1), :look)
  diary.answer(ordinary(1), 0, hundred)
  diary.answer(ordinary(1), each(0, 2, 11), Answer { guess: :more, estimate: 7 })
  expect diary.days.map(played => played.answers) == [[hundred]]
}

test "a market day isn't the ordinary day of its number, and each is played once" {
  var diary = Diary()
  diary.begin(ordinary(77), :look)
  diary.close(ordinary(77))
  diary.begin(market(77), :look)
  diary.answer(ordinary(77), 0, hundred)
  diary.close(ordinary(77))
  expect diary.is_under_way() and diary.days.all(played => played.answers.is_empty())
  diary.close(market(77))
  diary.begin(each(ordinary(77), market(77)), :look)
  expect diary.days.map(played => played.id()) == [ordinary(77), market(77)]
}

fn seeds(diary: Diary) -> List<u32> { diary.days.map(played => played.seed) }

fn closed_days(seeds: [u32]) -> Diary {
  Diary {
    days: seeds.map(seed => {
      var played = PlayedDay(ordinary(seed), :look)
      played.close()
      played
    }),
  }
}

test "a day is removed wherever it has moved to, and only once" {
  var diary = closed_days([1, 2, 3, 4])
  (first, third) = (bookmark_at(diary.days, 0), bookmark_at(diary.days, 2))
  diary.remove(first)
  expect seeds(diary) == [2, 3, 4]
  diary.remove(first)
  diary.remove(third)
  expect seeds(diary) == [2, 4]
}

test "of a day that an old diary repeats, only the copy that was asked about goes" {
  (at, left) = each((0, [2, 1, 3, 1]), (2, [1, 2, 3, 1]), (4, [1, 2, 1, 3]))
  var diary = closed_days([1, 2, 1, 3, 1])
  bookmark = bookmark_at(diary.days, at)
  for _ in 0..2 {
    diary.remove(bookmark)
    expect seeds(diary).map(seed => Int(seed)) == left
  }
}

expect [1, 2, 3].map(seed => closed_days([1, 2, 1]).position_of(ordinary(u32(seed))))
  == [2, 1, none]

test "a day that's under way can't be removed, and goes on when another is" {
  var diary = closed_days([1])
  diary.begin(ordinary(2), :look)
  diary.remove(bookmark_at(diary.days, 1))
  diary.remove(bookmark_at(diary.days, 0))
  diary.answer(ordinary(2), 0, hundred)
  expect diary.is_under_way() and diary.days.map(played => played.answers) == [[hundred]]
}

test "a removed day isn't dealt again, even once the diary has been saved and read" {
  var before = closed_days([1])
  before.remove(bookmark_at(before.days, 0))
  var diary = from_text(json.encode(before)) else panic("it can't be read")
  diary.begin(ordinary(1), :look)
  expect diary.days.is_empty() and diary.unplayed_day(:ordinary, 1) == ordinary(2)
  diary.begin(market(1), :look)
  expect diary.is_under_way()
}

test "a diary that was saved before days could be removed is read" {
  older = `{"days":[{"seed":1,"glimpse":"look","answers":[],"is_closed":true}]}`
  expect from_text(older) == closed_days([1])
}

// With three seeds of each kind, steps often name the same day, or ask for one that's been played.
type Few = DayId where it.seed < 3

// A run of answers for one cart after another, so that some days reach their end.
type Step =
  | begin(Few, Glimpse)
  | answer(Few, from: Turn, to: Turn, Answer)
  | close(Few)
  | ask_to_remove(Few)
  | say_yes(Few)

// Each day has this many answers, and is closed only if that leaves it under way.
fn days_stopped_at(stops: [Int]) -> Diary {
  var diary = Diary()
  for at, stop in stops {
    id = ordinary(u32(at))
    diary.begin(id, :look)
    for turn in 0..stop { diary.answer(id, turn, hundred) }
    if diary.is_under_way() { diary.close(id) }
  }

  diary
}

test "whatever other tabs do meanwhile, a yes removes its own day and no other" (
  meanwhile: List<Step>,
) {
  var diary = days_stopped_at([each(0, 11, 12), each(11, 12)])
  asked = bookmark_at(diary.days, each(0, 1))
  for step in meanwhile {
    match step {
      :begin(id, glimpse) => diary.begin(id, glimpse)
      :answer(id, from, to, answer) => for turn in from..=to { diary.answer(id, turn, answer) }
      :close(id) => diary.close(id)
      :ask_to_remove(_) => {}
      :say_yes(id) => if diary.days.find_where(played => played.id() == id) is some(at) {
        diary.remove(bookmark_at(diary.days, at))
      }
    }
  }

  others = diary.days.filter(played => played.id() != asked.played.id())
  diary.remove(asked)
  expect diary.days == others
}

data Page { id: DayId, glimpse: Glimpse, answers: List<Answer> = [] }

test "whatever several tabs send, the diary agrees with a plain model" (steps: List<Step>) {
  var diary = Diary(), pages = List<Page>(), open_id: DayId? = none
  var had = Set<DayId>(), questions = Map<DayId, Bookmark>()
  for step in steps {
    match step {
      :begin(id, glimpse) => {
        diary.begin(id, glimpse)
        if open_id is none and not had.has(id) {
          had.add(id)
          pages.push(Page { id, glimpse })
          open_id = id
        }
      }
      :answer(id, from, to, answer) => for turn in from..=to {
        diary.answer(id, turn, answer)
        if open_id == id and pages[pages.size - 1].answers.size == turn {
          pages[pages.size - 1].answers.push(answer)
          if turn == 11 { open_id = none }
        }
      }
      :close(id) => {
        diary.close(id)
        if open_id == id { open_id = none }
      }
      :ask_to_remove(id) => if open_id != id
          and pages.find_where(page => page.id == id) is some(at) {
        questions[id] = bookmark_at(diary.days, at)
      }
      :say_yes(id) => if questions.get(id) is some(bookmark) {
        diary.remove(bookmark)
        pages.retain(page => page.id != id)
      }
    }

    expect diary.days.map(it => Page { id: it.id(), glimpse: it.glimpse, answers: it.answers })
      == pages
    expect diary.is_under_way() == (open_id is not none)
    expect diary.has_played(market(1)) == had.has(market(1))
  }
}
