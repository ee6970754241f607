// Why what's said of a cough beforehand is never false. Nothing here runs.
import ../advice { Evidence }
import ../nesting { Nesting }
import ../prospect { prospect_for }
import ../rival { Rival }
import ../round { Round }
import ../score { Score }

// A cough changes no note, hint or drawing, so `prospect` is what the line said just before it.
pub proof fn worth_comes_true(round: Round, rival: Rival, evidence: Evidence) {
  require round.is_over and evidence.size == round.size() and evidence.clues == round.clues

  claim if prospect_for(
    evidence,
    round.drawing,
    round.paid_hints.size,
    rival.score(),
  ) returns prospect and rival.judge(round) returns some(score) {
    match prospect.worth {
      :sure(stars) => score.stars() == stars
      :if_right(stars) => score.stars() == if round.truth() == round.drawing { stars } else { 0 }
    }
  }
}

// `later` is the score of a player who plays on, and ends with a right drawing and no gamble. They
// get the stars that were named if they keep within the room, and don't if they go past it.
pub proof fn room_comes_true(evidence: Evidence, drawing: Nesting, hints: Size, later: Score) {
  require drawing.size() == evidence.size and later.is_right and later.is_settled

  spec questions_since = later.asked - evidence.clues.size
  spec hints_since = later.hints - hints

  require questions_since >= 0 and hints_since >= 0

  claim if prospect_for(evidence, drawing, hints, later.solver_asked) returns prospect {
    match prospect.room {
      some(:for_three(more)) =>
        (later.stars() == 3) == (questions_since <= more and hints_since == 0)

      // Nobody is told of two stars while another question could still bring three.
      some(:for_two(more)) => (later.stars() >= 2) == (questions_since + hints_since <= more)
        and (questions_since == 0 or later.stars() < 3)
      none => true
    }
  }
}
