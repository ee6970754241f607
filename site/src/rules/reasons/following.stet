// Why following the naturalist's hints always ends at the right drawing. Nothing here runs.
import ../clues { Clue, fits }
import ../groups { most_fish }
import ../nesting { Nesting }
import ../round { Round }
import ./finishing { bellies_stay }

// Presses Hint and its button, from any notes and drawing, and coughs once she says to.
pub fn follow_hints(edit round: Round) {
  require not round.is_over and round.size() <= most_fish
  claim round.truth() == round.drawing
  claim terminates

  loop {
    decreases (questions_left(round), moves_left(round.drawing, round.clues))

    hint = round.take_hint() else break
    var drawing = round.drawing
    match hint.gist {
      :wrong(places) => drawing.move(places[0].fish, none)
      :belongs(place) => {
        // Some nesting has both this place and the drawn ones, so the move closes no circle.
        prove every dinner: Nesting {
          if fits(dinner, drawing, round.clues) { drawing.can_move(place.fish, place.host) }
        } by {
          bellies_stay(dinner, drawing, place.fish, place.host)
        }

        drawing.move(place.fish, place.host)
      }
      :ask(question) => _ = round.ask(question)
    }

    round.redraw(drawing)
  }

  round.finish()
}

// No question is in the notebook twice, and there are only so many.
spec fn questions_left(round: Round) -> Int {
  require round.size() <= most_fish
  claim result >= 0

  pigeonhole_in_range(
    round.clues,
    clue => clue.question.first * most_fish + clue.question.second,
    0,
    most_fish * most_fish,
  )
  most_fish * most_fish - round.clues.size
}

// Between two questions, she has fish taken out until the drawing can be finished. From then on she
// only has them put in, and it still can be.
spec fn moves_left(drawing: Nesting, clues: [Clue]) -> Int {
  loose = drawing.hosts.count(host => host is none)
  if any dinner: Nesting { fits(dinner, drawing, clues) } {
    loose
  } else {
    2 * drawing.size() + 1 - loose
  }
}
