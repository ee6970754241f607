// What a cough would earn, told beforehand. It's never given the hidden dinner, so it can't tell a
// right gamble from a wrong one.
import ./advice { Evidence }
import ./clues { is_possible, is_settled }
import ./nesting { Nesting }
import ./score { Score, Stars }

// A gamble earns its stars if it's right, and none if it isn't.
pub type Worth = sure(Stars) | if_right(Stars)

// How many more questions three stars allow, or how many more questions or hints two do.
pub type Room = for_three(Int) | for_two(Int)

pub data Prospect { worth: Worth, room: Room? }

// `hints` counts only those that were paid for.
pub fn prospect_for(
  evidence: Evidence,
  drawing: Nesting,
  hints: Size,
  solver_asked: Size,
) -> Prospect {
  require drawing.size() == evidence.size

  spec asked = evidence.clues.size
  spec is_sure = is_settled(evidence.size, evidence.clues)
  spec can_be_right = is_possible(drawing, evidence.size, evidence.clues)

  // Only a gamble has an "if", and only a drawing that can't be right is worth nothing.
  claim (result.worth is :if_right(_)) == (can_be_right and not is_sure)
  claim (result.worth is :sure(0) | :if_right(0)) == not can_be_right

  claim (result.room is none) == (is_sure or 2 * (asked + hints) > 3 * solver_asked)
  claim (result.room is some(:for_three(_)))
    == (not is_sure and hints == 0 and asked < solver_asked)
  claim match result.room {
    some(:for_three(more)) => asked + more == solver_asked
    some(:for_two(more)) => asked + hints + more == 3 * solver_asked / 2
    none => true
  }

  best = Score {
    is_right: true,
    is_settled: evidence.fitting_count() <= 1,
    asked: evidence.clues.size,
    hints,
    solver_asked,
  }

  worth: Worth = match evidence.standing_at_cough(drawing) {
    :certain => :sure(best.stars())
    :gamble(_) => :if_right(best.stars())
    :unfinished(_) | :contradicted(_) | :ruled_out => :sure(0)
  }

  Prospect { worth, room: room_after(best) }
}

fn room_after(score: Score) -> Room? {
  if score.is_settled { return none }
  if score.hints == 0 and score.asked < score.solver_asked {
    return :for_three(score.solver_asked - score.asked)
  }

  more = score.two_star_limit() - score.asked - score.hints
  if more >= 0 { :for_two(more) } else { none }
}
