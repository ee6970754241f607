// The round that's being played, and what follows from it. Each change to it is saved at once.
import ../rules/advice { Evidence }
import ../rules/clues { Clue, Question }
import ../rules/diary { Move, Sitting }
import ../rules/dinner { Dinner }
import ../rules/hints { Hint }
import ../rules/nesting { Nesting }
import ../rules/prospect { prospect_for }
import ../rules/rival { Rival }
import ../rules/round { Round }
import ./address
import ./saved

pub var dinner = address.first_dinner()
pub var round = saved_round(@dinner)
pub live sitting = Sitting(@dinner, @round)

// Counting is slow enough to notice, so these two keep it from being redone after every move.
pub live size = @round.size()
pub live clues = @round.clues

pub live evidence = Evidence(@size, @clues)
pub live nestings_left = @evidence.counts
pub live fitting_count = @evidence.fitting_count()

live rival = rival_for(@dinner)
pub live solver_score = @rival.score()
pub live solver_clues = @rival.notes_after(@round) else []

pub live standing = @evidence.standing(@round.drawing)
pub live standing_at_cough = @evidence.standing_at_cough(@round.drawing)

pub live prospect = prospect_for(@evidence, @round.drawing, @round.paid_hints.size, @solver_score)
pub live score = @rival.judge(@round)

pub fn ask(question: Question) -> Clue? {
  clue = try @round.ask(question)
  save()
  clue
}

// This is only for a round that isn't over. It returns none if the player needs no hint.
pub fn take_hint() -> Hint? {
  hint = @round.take_hint()
  save()
  hint
}

pub fn redraw(take drawing: Nesting) {
  fish = drawing.everyone().first_where(it => drawing.hosts[it] != @round.drawing.hosts[it])
    else panic("a move, an undo and a redo each give one fish a new host")
  made = Move { fish, host: drawing.hosts[fish] }
  @round.redraw(drawing)
  save(made: made)
}

pub fn finish() {
  @round.finish()
  save()
}

pub fn open(dinner: Dinner) {
  @dinner = dinner
  reload_round()
  count_as_opened()
}

pub fn reload_round() { @round = saved_round(@dinner) }

// Saving a dinner makes it the latest, and has it wait again if it was left.
pub fn count_as_opened() { save() }

fn save(made: Move? = none) { saved.record(@sitting, made) }

// app.stet claims that only these two lead to a deal, so they have to stay private.
fn saved_round(dinner: Dinner) -> Round { saved.diary.round_for(dinner) }

fn rival_for(dinner: Dinner) -> Rival { Rival(dinner) }
