// The solver that the player is compared with.
import random

import ./census { Census, count_is_exact }
import ./clues { Clue, Question, consult, is_open, is_possible, is_settled }
import ./groups { most_fish }
import ./nesting { Nesting }
import ./reasons/fairness { some_question_tells_apart }
import ./reasons/numbering { rank_of }

// How many of the nestings that still fit are weighed for each question.
const sample_size = 120

// Plays a whole dinner, and returns the solver's notebook.
pub fn solve(dinner: Nesting) -> List<Clue> {
  require dinner.is_complete() and dinner.size() <= most_fish

  // It gets the same answers as the player would.
  claim every clue in result { clue.is_true_of(dinner) }

  // What it asks, and when it stops, follow from the number of fish and its earlier answers alone.
  claim every turn in 0..result.size {
    next_question(dinner.size(), result[..turn]) == result[turn].question
  }

  claim next_question(dinner.size(), result) is none

  // It never gambles: when it stops, its answers allow no nesting but the true one.
  claim every rival: Nesting {
    if is_possible(rival, dinner.size(), result) { rival == dinner }
  }

  // Its score isn't padded: each answer rules out a nesting that the earlier ones allowed.
  claim every turn, clue in result {
    any rival: Nesting {
      is_possible(rival, dinner.size(), result[..turn]) and not clue.is_true_of(rival)
    }
  }

  claim terminates

  var notebook = List<Clue>()
  while next_question(dinner.size(), notebook) is some(question) {
    // It never asks the same question twice, and there are only so many.
    invariant notebook.all_distinct(clue => place_of(clue.question))
    decreases most_fish * most_fish - notebook.size

    notebook.push(consult(dinner, question))
    proof pigeonhole_in_range(notebook, clue => place_of(clue.question), 0, most_fish * most_fish)
  }

  notebook
}

spec fn place_of(question: Question) -> Int { question.first * most_fish + question.second }

// Picks the question that's likely to rule out the most. The solver never guesses, so it only stops
// when there's a single nesting left.
pub fn next_question(size: Size, notebook: [Clue]) -> Question? {
  claim (result is none) == is_settled(size, notebook)
  claim if result is some(question) { is_open(question, size, notebook) }

  census = Census(size, notebook)
  count = census.count()
  proof count_is_exact(census)
  if count <= 1 { return none }
  best_question(sample(census), size)
}

fn best_question(suspects: [Nesting], size: Size) -> Question {
  require suspects.size >= 2
  proved require suspects[0] != suspects[1]
  proved require every suspect in suspects { suspect.is_complete() and suspect.size() == size }
  claim any suspect in suspects { result.tells_apart(suspect, suspects[0]) }
  claim every other in questions_about(size) {
    pairs_left(result, suspects, size) <= pairs_left(other, suspects, size)
  }

  proof some_question_tells_apart(suspects[1], suspects[0])
  questions_about(size).min_by(question => pairs_left(question, suspects, size)) else never
}

// Returns all the nestings that fit if there are few, and otherwise one from each equal share of
// them. No two are alike, so some question tells them apart.
fn sample(census: Census) -> List<Nesting> {
  claim result.size == min(census.count(), sample_size)
  claim every suspect in result { census.counts(suspect) }
  claim every later in 0..result.size {
    every earlier in 0..later { result[earlier] != result[later] }
  }

  shares = min(census.count(), sample_size)
  var rng = random.new(0), suspects = List<Nesting>()
  for share in 0..shares {
    invariant every suspect in suspects {
      census.counts(suspect) and rank_of(suspect, census.puzzle) < census.count() * share / shares
    }

    (start, end) = (census.count() * share / shares, census.count() * (share + 1) / shares)
    suspects.push(census.nesting_at(rng.between(start, end - 1)))
  }

  suspects
}

fn questions_about(size: Size) -> List<Question> {
  claim every question: Question {
    result.has(question) == (0 < question.first < question.second < size)
  }

  var questions = List<Question>()
  for first in 1..size {
    for second in first + 1..size {
      invariant every it: Question {
        questions.has(it)
          == (0 < it.first < it.second < size and (it.first, it.second) < (first, second))
      }

      questions.push(Question { first, second })
    }
  }

  questions
}

// Counts the pairs of suspects that would give the same answer. The fewer, the better the question.
fn pairs_left(question: Question, suspects: [Nesting], size: Size) -> Int {
  require question.is_proper(size)
  require every suspect in suspects { suspect.size() == size }
  claim result <= suspects.size * suspects.size
  claim (result < suspects.size * suspects.size)
    == any suspect in suspects { question.tells_apart(suspect, suspects[0]) }

  var tally = List.filled(size, 0)
  for done, suspect in suspects {
    invariant every fish, count in tally {
      count == suspects[..done].count(it => it.innermost(question.first, question.second) == fish)
    }

    invariant tally.sum(count => count * count) <= done * done
    invariant (tally.sum(count => count * count) < done * done)
      == any earlier in suspects[..done] { question.tells_apart(earlier, suspects[0]) }

    tally[consult(suspect, question).answer] += 1
  }

  tally.sum(count => count * count)
}
