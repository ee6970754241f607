import ./clues { Question, consult }
import ./dinner { Dinner }
import ./examples { AnyFish, Rank, Victim, notes_on, six_fish }
import ./nesting { every_finishing, nested }

test "with no clues the count is Cayley's, n to the power of n - 2" {
  for size in 2..=most_fish { expect Census(size, []).count() == Int(size).pow(size - 2) }
}

test "it finds just the nestings that trying them all does" (
  secret: Rank,
  pairs: List<(Victim, AnyFish)>,
) {
  clues = notes_on(six_fish[secret], pairs)
  fitting = six_fish.filter(candidate => clues.all(clue => clue.is_true_of(candidate)))

  census = Census(6, clues)
  expect census.count() == fitting.size
  found = Set.of(List.filled_by(fitting.size, rank => census.nesting_at(rank).hosts))
  expect fitting.all(candidate => found.has(candidate.hosts))
}

test "clues that contradict each other fit nothing" {
  one = Clue { question: Question { first: 1, second: 2 }, answer: 3 }
  other = Clue { question: Question { first: 1, second: 3 }, answer: 1 }
  expect Census(5, [one, other]).count() == 0
}

test "a banquet that's one long chain is settled by asking about each link" {
  chain = nested([0, 1, 2, 3, 4, 5, 6, 7, 8, 9, 10, 11])
  clues = List.filled_by(11, link => consult(chain, Question { first: link + 1, second: link + 2 }))
  expect Census(13, clues).count() == 1 and Census(13, clues).nesting_at(0) == chain
  expect Census(13, clues[1..]).count() > 1
}

test "it finds just the ways of finishing a drawing that trying them all does" (
  secret: Rank,
  pairs: List<(Victim, AnyFish)>,
  moves: List<(Victim, AnyFish)>,
) {
  clues = notes_on(six_fish[secret], pairs)
  var drawing = Nesting(6)
  for (fish, host) in moves {
    drawing.move(fish, host)
    fitting = every_finishing(drawing).filter(it => clues.all(clue => clue.is_true_of(it)))
    expect can_finish(drawing, clues) == not fitting.is_empty()

    census = Census.finishing(drawing, clues)
    expect census.count() == fitting.size
    found = Set.of(List.filled_by(fitting.size, rank => census.nesting_at(rank).hosts))
    expect fitting.all(candidate => found.has(candidate.hosts))
  }
}

// A banquet has too many nestings to try, but the counts for each host of a fish have to add up.
test "a banquet that's drawn rightly is never ruled out, and no way of finishing goes missing" {
  secret = Dinner { meal: :banquet, number: each(1..=10) }.deal()
  clues = List.filled_by(6, it => consult(secret, Question { first: it + 1, second: it + 7 }))
  var drawing = Nesting(13)
  for fish in drawing.loose() {
    var total = 0
    for host in 0..13 {
      var next = copy drawing
      if next.move(fish, host) { total += Census.finishing(next, clues).count() }
    }

    expect total == Census.finishing(drawing, clues).count()
    drawing.move(fish, secret.hosts[fish])
    expect can_finish(drawing, clues)
  }
}
