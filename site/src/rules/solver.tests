import ./census { countdown }
import ./dinner { Dinner, Meal }
import ./nesting { nested }

fn expect_solved(secret: Nesting) {
  notebook = solve(secret)
  census = Census(secret.size(), notebook)
  expect census.count() == 1 and census.nesting_at(0) == secret

  // Every question rules something out, so the player isn't compared with a padded score.
  counts = countdown(secret.size(), notebook)
  for turn in 1..counts.size { expect counts[turn] < counts[turn - 1] }
}

test "the solver pins down every nesting of five fish" {
  everything = Census(5, [])
  for rank in 0..everything.count() { expect_solved(everything.nesting_at(rank)) }
}

test "the solver pins down dinners of every size" {
  set_time_limit(120s)
  for meal in Meal.all {
    for number in 1..=3 { expect_solved(Dinner { meal, number }.deal()) }
  }
}

test "when no victim has eaten, the solver has to ask about every pair" {
  expect solve(nested([0, 0, 0, 0, 0, 0])).size == 15
}

test "the solver asks the same of two dinners until their answers differ" {
  (one, other) = (solve(nested([3, 4, 0, 3, 0])), solve(nested([3, 4, 0, 3, 2])))
  var turn = 0
  while one[turn] == other[turn] { turn += 1 }
  expect one[turn].question == other[turn].question
}
