// The round that's being played, and what follows from it. Each change to it is saved at once.
import ../rules/advice { Evidence }
import ../rules/clues { Clue, Question }
import ../rules/diary { Move, Sitting }
import ../rules/dinner { Dinner }
import ../rules/hints { Hint }
import ../rules/nesting { Nesting }
import ../rules/prospect { prospect_for }
import ../rules/rival { Rival }
import ../rules/round { Round }
import ./address
import ./moving
import ./saved

pub var dinner = address.first_dinner()
pub var round = saved_round(@dinner)

// Counting is slow enough to notice, so these two keep it from being redone after every move.
pub live size = @round.size()
pub live clues = @round.clues

pub live evidence = Evidence(@size, @clues)
pub live nestings_left = @evidence.counts
pub live fitting_count = @evidence.fitting_count()

live rival = rival_for(@dinner)
pub live solver_score = @rival.score()
pub live solver_clues = @rival.notes_after(@round) else []

pub live standing = @evidence.standing(@round.drawing)
pub live doubt = @evidence.doubt(@round.drawing)

pub live prospect = prospect_for(@evidence, @round.drawing, @round.paid_hints.size, @solver_score)
pub live score = @rival.judge(@round)

pub fn ask(question: Question) -> Clue? {
  clue = try @round.ask(question)
  save()
  clue
}

// This is only for a round that isn't over. It returns none if the player needs no hint.
pub fn take_hint() -> Hint? {
  hint = @round.take_hint()
  save()
  hint
}

pub fn redraw(take drawing: Nesting) {
  fish = drawing.everyone().first_where(it => drawing.hosts[it] != @round.drawing.hosts[it])
    else panic("a move, an undo and a redo each give one fish a new host")
  made = Move { fish, host: drawing.hosts[fish] }
  @round.redraw(drawing)
  save(made: made)
}

pub fn finish() {
  @round.finish()
  save()
}

pub fn open(dinner: Dinner) {
  @dinner = dinner
  @round = saved_round(dinner)
  save()
}

// app.stet claims that only these and `take_up` lead to a deal, so they have to stay private.
fn saved_round(dinner: Dinner) -> Round { saved.diary.round_for(dinner) }

fn rival_for(dinner: Dinner) -> Rival { Rival(dinner) }

live sitting = Sitting(@dinner, @round)
live saved_sitting = saved.diary.sitting_for(@dinner)

fn save(made: Move? = none) { saved.record(@sitting, made) }

// The first dinner is remembered just as one that's opened later is. So is one whose page Back
// brings out of the browser's cache.
task note_arrival {
  loop {
    save()
    await Window.wait_for(["pageshow"])
  }
}

// Another tab may be playing the same dinner.
task catch_up {
  restart on @saved_sitting

  if @saved_sitting is some(newer) and newer != @sitting { take_up(newer) }
}

// A tab that was asleep would otherwise go on promising stars that another has spent.
task wake_up {
  loop {
    await Window.wait_for(["visibilitychange", "pageshow"])
    look_for_news()
  }
}

// A tab that was asleep would otherwise charge for a hint, catch up, and so take the hint away.
pub fn look_for_news() {
  known = copy @saved_sitting
  saved.read_again()
  if @saved_sitting != known and @saved_sitting is some(newer) { take_up(newer) }
}

fn take_up(newer: Sitting) {
  replayed = newer.replay()
  if replayed == @round { return }

  // Another tab's hint moves nothing and asks nothing, so it interrupts nothing here.
  is_only_hints = replayed.clues == @round.clues
    and replayed.drawing == @round.drawing
    and replayed.is_over == @round.is_over
  @round = replayed
  if not is_only_hints { moving.start_afresh() }
}
