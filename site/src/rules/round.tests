import ./nesting { nested }

// The swallower holds 3 and 5. Fish 3 holds 1 and 4, and fish 4 holds 2.
const hosts: List<Fish> = [3, 4, 0, 3, 0]

fn answer(edit round: Round, first: Fish, second: Fish) -> Fish? {
  round.ask(Question { first, second })?.answer
}

test "a question is paid for once, whichever fish is named first" {
  var round = Round(nested(hosts))
  expect answer(edit round, 1, 2) == 3 and answer(edit round, 2, 1) == 3
  expect answer(edit round, 4, 2) == 4
  expect round.clues.map(clue => clue.answer) == [3, 4]
}

test "naming the swallower is free, and naming one fish twice or a stranger is refused" {
  var round = Round(nested(hosts))
  expect answer(edit round, 2, swallower) == swallower
  expect answer(edit round, 2, 2) is none and answer(edit round, 2, 6) is none
  expect round.clues.is_empty()
}

test "a clue is undrawn in an empty drawing, and agrees or clashes with a finished one" {
  clue = consult(nested(hosts), Question { first: 1, second: 2 })
  expect clue.compare_with(Nesting(6)) == :undrawn
  expect clue.compare_with(nested([3, 3, 0, 0, 0])) == :agrees
  expect clue.compare_with(nested([4, 4, 0, 3, 0])) == :clashes
}

test "the truth comes out only at the end, and then nothing can change" {
  var round = Round(nested(hosts))
  round.redraw(nested([3, 3, 0, 3, 1]))
  expect round.truth() is none and round.misplaced() is none

  round.finish()
  round.redraw(nested(hosts))
  expect answer(edit round, 1, 2) is none
  expect round.truth() == nested(hosts) and round.misplaced() == [2, 5]
}
