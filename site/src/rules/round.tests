import ./nesting { nested }

// The swallower holds 3 and 5. Fish 3 holds 1 and 4, and fish 4 holds 2.
const hosts: List<Fish> = [3, 4, 0, 3, 0]

fn answer(edit round: Round, first: Fish, second: Fish) -> Fish? {
  round.ask(Question { first, second })?.answer
}

test "a question is paid for once, whichever fish is named first" {
  var round = Round(nested(hosts))
  expect answer(edit round, 1, 2) == 3 and answer(edit round, 2, 1) == 3
  expect answer(edit round, 4, 2) == 4
  expect round.clues.map(clue => clue.answer) == [3, 4]
}

test "naming the swallower is free, and naming one fish twice or a stranger is refused" {
  var round = Round(nested(hosts))
  expect answer(edit round, 2, swallower) == swallower
  expect answer(edit round, 2, 2) is none and answer(edit round, 2, 6) is none
  expect round.clues.is_empty()
}

test "a clue is undrawn in an empty drawing, and agrees or clashes with a finished one" {
  clue = consult(nested(hosts), Question { first: 1, second: 2 })
  expect clue.compare_with(Nesting(6)) == :undrawn
  expect clue.compare_with(nested([3, 3, 0, 0, 0])) == :agrees
  expect clue.compare_with(nested([4, 4, 0, 3, 0])) == :clashes
}

test "the truth comes out only at the end, and then nothing can change" {
  var round = Round(nested(hosts))
  round.redraw(nested([3, 3, 0, 3, 1]))
  expect round.truth() is none and round.misplaced() is none

  round.finish()
  round.redraw(nested(hosts))
  expect answer(edit round, 1, 2) is none
  expect round.truth() == nested(hosts) and round.misplaced() == [2, 5]
}

fn draw(edit round: Round, places: [(Fish, Fish)]) {
  var drawing = Nesting(round.size())
  for (fish, host) in places { expect drawing.move(fish, host) }
  round.redraw(drawing)
}

test "a hint is paid for once, and again only if it's about other fish or other bellies" {
  var round = Round(nested(hosts))
  expect answer(edit round, 1, 2) == 3
  for (host, paid) in [(4, 1), (4, 1), (5, 2), (4, 2)] {
    draw(edit round, [(1, host), (2, host)])
    expect round.take_hint() is some(Hint { gist: :wrong([_, _]), .. })
    expect round.paid_hints.size == paid and round.clues.size == 1
  }
}

test "a hint that's been paid for is free, even if she now cites another note" {
  var round = Round(nested(hosts))
  draw(edit round, [(3, 2)])
  expect answer(edit round, 1, 2) == 3 and round.take_hint()?.reason == [0]
  expect answer(edit round, 2, 3) == 3 and round.take_hint()?.reason == [1]
  expect round.paid_hints.size == 1
}

test "it costs nothing to be told that no hint is needed" {
  var round = Round(nested([0, 1]))
  round.redraw(nested([0, 1]))
  expect answer(edit round, 1, 2) == 1 and round.take_hint() is none
  expect round.paid_hints.is_empty()
}
