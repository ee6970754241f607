// The solver's game, as the player may know it.
import ./clues { Clue }
import ./dinner { Dinner }
import ./round { Round }
import ./score { Score }
import ./solver { solve }

// The solver's notes settle the whole dinner, so no other file can read them.
pub type Rival { notes: List<Clue> }

pub fn Rival.new(dinner: Dinner) -> Rival {
  claim result.notes == solve(dinner.deal()) and result.score() == result.notes.size

  Rival { notes: solve(dinner.deal()) }
}

pub fn Rival.score(self) -> Size { @notes.size }

// Its notes are kept back until the player's round is over.
pub fn Rival.notes_after(self, round: Round) -> List<Clue>? {
  claim result == if round.is_over { some(@notes) } else { none }

  if round.is_over { @notes } else { none }
}

// How the player's round compares, once it's over.
pub fn Rival.judge(self, round: Round) -> Score? {
  claim (result is none) == not round.is_over
  claim if result is some(score) {
    score.asked == round.clues.size
      and score.solver_asked == @notes.size
      and round.truth() is some(truth)
      and score.is_right == (round.drawing.hosts == truth.hosts)
  }

  wrong = try round.misplaced()
  Score { is_right: wrong.is_empty(), asked: round.clues.size, solver_asked: @notes.size }
}
