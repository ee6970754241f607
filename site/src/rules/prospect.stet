// What a cough would earn, told beforehand. It's never given the hidden dinner, so it can't tell a
// right gamble from a wrong one.
import ./advice { Evidence }
import ./nesting { Nesting }
import ./score { Score, Stars }

// A gamble earns its stars if it's right, and none if it isn't.
pub type Worth = sure(Stars) | if_right(Stars)

// How many more questions three stars allow, or how many more questions or hints two do.
pub type Room = for_three(Int) | for_two(Int)

pub data Prospect { worth: Worth, room: Room? }

// `hints` counts only those that were paid for.
pub fn prospect_for(
  evidence: Evidence,
  drawing: Nesting,
  hints: Size,
  solver_asked: Size,
) -> Prospect {
  require drawing.size() == evidence.size

  best = Score {
    is_right: true,
    is_settled: evidence.fitting_count() <= 1,
    asked: evidence.clues.size,
    hints,
    solver_asked,
  }

  worth: Worth = match evidence.doubt(drawing) {
    none => :sure(best.stars())
    some(:gamble(_)) => :if_right(best.stars())
    some(:unfinished(_) | :contradicted(_)) => :sure(0)
  }

  Prospect { worth, room: room_after(best) }
}

fn room_after(score: Score) -> Room? {
  if score.is_settled { return none }
  if score.hints == 0 and score.asked < score.solver_asked {
    return :for_three(score.solver_asked - score.asked)
  }

  more = score.two_star_limit() - score.asked - score.hints
  if more >= 0 { :for_two(more) } else { none }
}
