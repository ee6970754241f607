// The clue whose fish are lit up in the tank.
import ../rules/clues { Clue }
import ./game

var pointed_at: Clue? = none

// It's the note that the player is pointing at, or else the answer that has just been given.
pub live clue: Clue? = if @pointed_at is some(note) and is_listed(note) {
  note
} else {
  fresh_answer()
}

pub fn point_at(note: Clue?) { @pointed_at = note }

// A note that's removed from under the pointer never hears it leave.
fn is_listed(note: Clue) -> Bool { game.clues.has(note) or game.solver_clues.has(note) }

fn fresh_answer() -> Clue? {
  if not game.picked.is_empty() { return none }
  match game.news {
    :answered(answer) | :reminded(answer) => answer
    else => none
  }
}
