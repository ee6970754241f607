// The solver that the player is compared with.
import random

import ./census { Census }
import ./clues { Clue, Question, consult }
import ./groups { most_fish }
import ./nesting { Nesting }

// How many of the nestings that still fit are weighed for each question.
const sample_size = 120

// Plays a whole dinner, and returns the solver's notebook.
pub fn solve(dinner: Nesting) -> List<Clue> {
  require dinner.is_complete() and dinner.size() <= most_fish

  // It gets the same answers as the player would.
  claim every clue in result { clue.is_true_of(dinner) }

  // What it asks, and when it stops, follow from the number of fish and its earlier answers alone.
  claim every turn in 0..result.size {
    next_question(dinner.size(), result[..turn]) == result[turn].question
  }

  claim next_question(dinner.size(), result) is none

  var notebook = List<Clue>()
  while next_question(dinner.size(), notebook) is some(question) {
    notebook.push(consult(dinner, question))
  }

  notebook
}

// Picks the question that's likely to rule out the most. The solver never guesses, so it only stops
// when there's a single nesting left.
fn next_question(size: Size, notebook: [Clue]) -> Question? {
  census = Census(size, notebook)
  if census.count() <= 1 { return none }
  suspects = sample(census)
  questions_about(size).min_by(question => pairs_left(question, suspects, size))
}

// Returns all the nestings that fit if there are few, and otherwise one from each equal share of
// them. No two are alike, so some question tells them apart.
fn sample(census: Census) -> List<Nesting> {
  shares = min(census.count(), sample_size)
  var rng = random.new(0), suspects = List<Nesting>()
  for share in 0..shares {
    (start, end) = (census.count() * share / shares, census.count() * (share + 1) / shares)
    suspects.push(census.nesting_at(rng.between(start, end - 1)))
  }

  suspects
}

fn questions_about(size: Size) -> List<Question> {
  var questions = List<Question>()
  for first in 1..size {
    for second in first + 1..size { questions.push(Question { first, second }) }
  }

  questions
}

// Counts the pairs of suspects that would give the same answer. The fewer, the better the question.
fn pairs_left(question: Question, suspects: [Nesting], size: Size) -> Int {
  var tally = List.filled(size, 0)
  for suspect in suspects { tally[consult(suspect, question).answer] += 1 }
  tally.sum(count => count * count)
}
