// The solver's game, as the player may know it.
import ./census { has_one_fit }
import ./clues { Clue, is_possible, is_settled }
import ./dinner { Dinner }
import ./nesting { Nesting }
import ./round { Round }
import ./score { Score }
import ./solver { solve }

// The solver's notes settle the whole dinner, so no other file can read them.
pub type Rival { notes: List<Clue> }

pub fn Rival.new(dinner: Dinner) -> Rival {
  claim result.notes == solve(dinner.deal()) and result.score() == result.notes.size

  Rival { notes: solve(dinner.deal()) }
}

pub fn Rival.score(self) -> Size { @notes.size }

// Its notes are kept back until the player's round is over.
pub fn Rival.notes_after(self, round: Round) -> List<Clue>? {
  claim result == if round.is_over { some(@notes) } else { none }

  if round.is_over { @notes } else { none }
}

// How the player's round compares, once it's over.
pub fn Rival.judge(self, round: Round) -> Score? {
  claim (result is none) == not round.is_over
  claim if result is some(score) {
    score.asked == round.clues.size
      and score.hints == round.paid_hints.size
      and score.solver_asked == @notes.size
      and round.truth() is some(truth)
      and score.is_right == (round.drawing.hosts == truth.hosts)
      and score.is_settled == is_settled(round.size(), round.clues)
  }

  // A guess never matches the solver: that takes a drawing that the notes left no doubt about.
  claim if result is some(score)
      and (score.stars() == 3 or score.outcome() is :beat_solver | :tied_solver) {
    round.truth() == round.drawing and every dinner: Nesting {
      if is_possible(dinner, round.size(), round.clues) { dinner == round.drawing }
    }
  }

  // Nor does a round with a paid hint.
  claim if result is some(score) and not round.paid_hints.is_empty() {
    score.stars() <= 2 and score.outcome() is not (:beat_solver | :tied_solver)
  }

  // A right drawing is called lucky just when it was a gamble, as `Evidence.standing` defines one.
  claim if result is some(score) and score.is_right {
    (score.outcome() == :lucky)
      == (is_possible(round.drawing, round.size(), round.clues)
        and not is_settled(round.size(), round.clues))
  }

  wrong = try round.misplaced()
  Score {
    is_right: wrong.is_empty(),
    is_settled: has_one_fit(round.size(), round.clues),
    asked: round.clues.size,
    hints: round.paid_hints.size,
    solver_asked: @notes.size,
  }
}
