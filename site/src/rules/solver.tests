import ./census { countdown }
import ./dinner { Dinner, Meal }
import ./nesting { every_finishing, nested }

fn expect_solved(secret: Nesting) {
  notebook = solve(secret)
  census = Census(secret.size(), notebook)
  expect census.count() == 1 and census.nesting_at(0) == secret

  // Every question rules something out, so the player isn't compared with a padded score.
  counts = countdown(secret.size(), notebook)
  for turn in 1..counts.size { expect counts[turn] < counts[turn - 1] }
}

test "the solver pins down every nesting of five fish" {
  everything = Census(5, [])
  for rank in 0..everything.count() { expect_solved(everything.nesting_at(rank)) }
}

test "the solver pins down dinners of every size" {
  set_time_limit(120s)
  for meal in Meal.all {
    for number in 1..=3 { expect_solved(Dinner { meal, number }.deal()) }
  }
}

test "when no victim has eaten, the solver has to ask about every pair" {
  expect solve(nested([0, 0, 0, 0, 0, 0])).size == 15
}

test "the solver asks the same of two dinners until their answers differ" {
  (one, other) = (solve(nested([3, 4, 0, 3, 0])), solve(nested([3, 4, 0, 3, 2])))
  var turn = 0
  while one[turn] == other[turn] { turn += 1 }
  expect one[turn].question == other[turn].question
}

test "the solver pins down any dinner" (dinner: Dinner) {
  set_time_limit(120s)
  expect_solved(dinner.deal())
}

test "stars and challenges rely on a dinner always getting the same score from the solver" {
  set_time_limit(120s)
  scores = Meal.all.map(
    meal => List.filled_by(8, it => Int(solve(Dinner { meal, number: it + 1 }.deal()).size))
  )
  expect scores[0] == [4, 5, 4, 4, 6, 3, 4, 3] and scores[1] == [8, 7, 9, 6, 7, 7, 8, 9]
  expect scores[2] == [11, 20, 15, 14, 12, 16, 18, 11]
  expect scores[3] == [19, 25, 19, 20, 22, 18, 18, 16]
}

// How many of the pairs of these nestings a question fails to tell apart, by trying each pair.
fn alike(question: Question, nestings: [Nesting]) -> Int {
  answers = nestings.map(nesting => nesting.innermost(question.first, question.second))
  answers.sum(one => answers.count(other => other == one))
}

test "once few enough nestings fit to weigh them all, no question would split them better" {
  secret = Dinner { meal: :snack, number: each(1..=20) }.deal()
  var fitting = every_finishing(Nesting(5))
  for clue in solve(secret) {
    if fitting.size <= sample_size {
      for first in 1..5 {
        for second in 1..first {
          expect alike(clue.question, fitting) <= alike(Question { first, second }, fitting)
        }
      }
    }

    fitting.retain(nesting => clue.is_true_of(nesting))
  }
}

// The score of a player who goes through the pairs in order, and skips those that are implied.
fn plodding_score(secret: Nesting) -> Int {
  var notebook = List<Clue>(), count = Census(secret.size(), []).count()
  for first in 1..secret.size() {
    for second in 1..first {
      longer = notebook + [consult(secret, Question { first, second })]
      fewer = Census(secret.size(), longer).count()
      if fewer < count { (notebook, count) = (longer, fewer) }
    }
  }

  notebook.size
}

test "on large dinners the solver asks fewer questions than a player who merely wastes none" {
  set_time_limit(120s)
  meal = each(Meal.lunch, :supper, :banquet)
  secrets = List.filled_by(12, it => Dinner { meal, number: it + 1 }.deal())
  expect secrets.sum(secret => solve(secret).size) < secrets.sum(plodding_score)
}
