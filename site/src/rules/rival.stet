// The solver's game, as the player may know it.
import ./clues { Clue }
import ./dinner { Dinner }
import ./round { Round }
import ./solver { solve }

// The solver's notes settle the whole dinner, so no other file can read them.
pub type Rival { notes: List<Clue> }

pub fn Rival.new(dinner: Dinner) -> Rival {
  claim result.notes == solve(dinner.deal()) and result.score() == result.notes.size

  Rival { notes: solve(dinner.deal()) }
}

pub fn Rival.score(self) -> Size { @notes.size }

// Its notes are kept back until the player's round is over.
pub fn Rival.notes_after(self, round: Round) -> List<Clue>? {
  claim result == if round.is_over { some(@notes) } else { none }

  if round.is_over { @notes } else { none }
}
