type AnyFish = Fish where it <= 13
type Step = ask(AnyFish, AnyFish) | move(AnyFish, AnyFish?) | pay(Gist) | finish

test "a round comes back just as it was left" (dinner: Dinner, steps: List<Step>) {
  var round = Round(dinner.deal())
  for step in steps {
    match step {
      :ask(first, second) => _ = round.ask(Question { first, second })
      :move(fish, host) => {
        var drawing = round.drawing
        drawing.move(fish, host)
        round.redraw(drawing)
      }
      :pay(gist) => round.pay_for(gist)
      :finish => round.finish()
    }
  }

  var diary = Diary {}
  diary.record(Sitting(dinner, round))
  expect json.decode<Diary>(json.encode(diary)).round_for(dinner) == round
}

test "whatever a sitting holds, it replays as a round of its dinner" (sitting: Sitting) {
  expect sitting.replay().clues.all(clue => clue.is_true_of(sitting.dinner.deal()))
}

fn untouched(dinner: Dinner) -> Sitting { Sitting(dinner, Round(dinner.deal())) }

fn begun(dinner: Dinner) -> Sitting {
  Sitting { ..untouched(dinner), questions: [Question { first: 1, second: 2 }] }
}

test "the dinner that was played longest ago is the one that's forgotten" {
  var diary = Diary {}
  for number in [1, 2, 1] + List.filled_by(39, index => index + 3) {
    diary.record(begun(Dinner { meal: :snack, number }))
  }

  expect diary.sittings.size == 40 and diary.sittings[0].dinner.number == 1
}

test "a worse score doesn't replace a better one, or another meal's" {
  var diary = Diary {}
  diary.award(:lunch, 1)
  diary.award(:lunch, 3)
  diary.award(:lunch, 2)
  diary.award(:snack, 1)
  expect Meal.all.map(meal => Int(diary.best(meal))) == [1, 3, 0, 0]
}

test "dinners that were only looked at don't push out one that was played" {
  banquet = Sitting { ..begun(Dinner { meal: :banquet, number: 1 }), is_over: each(false, true) }
  var diary = Diary {}
  diary.record(banquet)
  for number in 1..=100 { diary.record(untouched(Dinner { meal: :snack, number })) }
  expect diary.sittings == [banquet, untouched(Dinner { meal: :snack, number: 100 })]
}

test "stars go by the questions of every tab, even those that the one that coughed has missed" {
  // The solver asks 3 about this snack.
  dinner = Dinner { meal: :snack, number: 6 }
  questions = [(1, 2), (1, 3), (1, 4), (2, 3)].map(((first, second)) => Question { first, second })
  var diary = Diary {}
  diary.record(Sitting { ..untouched(dinner), questions })
  expect diary.best(:snack) == 0
  diary.record(Sitting { ..untouched(dinner), hosts: dinner.deal().hosts, is_over: true })
  expect Meal.all.map(meal => Int(diary.best(meal))) == [2, 0, 0, 0]
}

test "a cough is no gamble if another tab's questions have settled the dinner" {
  dinner = Dinner { meal: :lunch, number: 1 }
  questions = [(4, 2), (2, 6), (5, 1), (1, 3)].map(((first, second)) => Question { first, second })
  (asked, stars) = each((3, 2), (4, 3))
  var diary = Diary {}
  diary.record(Sitting { ..untouched(dinner), questions: questions[..asked] })
  diary.record(Sitting { ..untouched(dinner), hosts: dinner.deal().hosts, is_over: true })
  expect diary.best(:lunch) == stars
}

fn hinted(dinner: Dinner, pairs: [(Fish, Fish)]) -> Sitting {
  paid_hints = pairs.map(((first, second)) => Gist.ask(Question { first, second }))
  Sitting { ..untouched(dinner), paid_hints }
}

test "the hints of every tab are counted once each, even by a tab that coughs without them" {
  dinner = Dinner { meal: :lunch, number: 1 }
  questions = [(4, 2), (2, 6), (5, 1), (1, 3)].map(((first, second)) => Question { first, second })
  var diary = Diary {}
  diary.record(hinted(dinner, [(1, 2), (1, 3)]))
  diary.record(hinted(dinner, [(1, 4), (1, 2)]))
  diary.record(Sitting {
    ..untouched(dinner),
    questions,
    hosts: dinner.deal().hosts,
    is_over: true,
  })

  expect diary.round_for(dinner).paid_hints.size == 3 and diary.best(:lunch) == 2
}

test "a paid hint makes a dinner count as played" {
  first = hinted(Dinner { meal: :snack, number: 1 }, [(1, 2)])
  var diary = Diary {}
  diary.record(first)
  diary.record(untouched(Dinner { meal: :snack, number: 2 }))
  expect diary.sitting_for(first.dinner) == first
}
