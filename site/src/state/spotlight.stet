// The clue and the hint whose fish are lit up in the tank.
import ../rules/clues { Clue }
import ../rules/nesting { Fish }
import ./conversation
import ./finale
import ./game

var pointed_at: Clue? = none

// It's the note that the player is pointing at, or else the answer that has just been given.
pub live clue: Clue? = if @pointed_at is not none { @pointed_at } else { fresh_answer() }

// Every fish that the hint names.
pub live hinted: List<Fish> = match conversation.hint?.gist {
  some(:wrong([place]) | :belongs(place)) => [place.fish, place.host]
  some(:wrong(places)) => places.map(place => place.fish)
  some(:ask(question)) => [question.first, question.second]
  none => []
}

pub fn point_at(note: Clue?) { @pointed_at = note }

// A note that's removed from under the pointer never hears it leave.
task forget_note {
  restart on game.dinner, finale.score

  @pointed_at = none
}

fn fresh_answer() -> Clue? {
  if not conversation.picked.is_empty() { return none }
  match conversation.news {
    :answered(answer) | :reminded(answer) => answer
    else => none
  }
}
