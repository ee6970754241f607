// The dinner that's being played, and what the player can do to it.
import extra/undo

import ../rules/advice { Evidence }
import ../rules/clues { Clue, Question }
import ../rules/diary { Move, Sitting }
import ../rules/dinner { Dinner }
import ../rules/hints { Hint }
import ../rules/nesting { Fish, Nesting }
import ../rules/prospect { prospect_for }
import ../rules/rival { Rival }
import ../rules/round { Round }
import ./address
import ./saved

// The latest thing that the naturalist has to remark on.
pub type News =
  | arrived
  | answered(Clue)
  | reminded(Clue)
  | hinted(Hint)
  | needs_no_hint
  | redrawn
  | refused(fish: Fish, host: Fish)

pub var dinner = address.first_dinner()
pub var round = saved_round(@dinner)
pub var news = News.arrived

// The fish that the player has named, oldest first. There are never more than two.
pub var picked: List<Fish> = []

var history = undo.History<Nesting>.new()
pub live can_undo = @history.can_undo()
pub live can_redo = @history.can_redo()

// A finished round has nothing to undo or redo.
tested claim if @round.is_over { not @can_undo and not @can_redo }

// Counting is slow enough to notice, so these two keep it from being redone after every move.
pub live size = @round.size()
pub live clues = @round.clues

pub live evidence = Evidence(@size, @clues)
pub live nestings_left = @evidence.counts
pub live fitting_count = @evidence.fitting_count()

live rival = rival_for(@dinner)
pub live solver_score = @rival.score()
pub live solver_clues = @rival.notes_after(@round) else []

pub live standing = @evidence.standing(@round.drawing)
pub live doubt = @evidence.doubt(@round.drawing)

pub live prospect = prospect_for(@evidence, @round.drawing, @round.paid_hints.size, @solver_score)
pub live score = @rival.judge(@round)

pub live question: Question? = if @picked is [first, second] {
  Question { first, second }
} else {
  none
}

pub live hint: Hint? = if @news is :hinted(given) { given } else { none }

// Picks a fish, or lets it go if it's picked already. A third fish takes the oldest one's place.
pub fn pick(fish: Fish) {
  if @round.is_over { return }
  if @news is :hinted(_) | :needs_no_hint { @news = :arrived }
  if @picked.has(fish) { return @picked.retain(other => other != fish) }
  if @picked.size == 2 { _ = @picked.remove(0) }
  @picked.push(fish)
}

pub fn let_go() { @picked = [] }

pub fn ask() {
  asked = @question else return
  is_free = @round.is_free(asked)
  clue = @round.ask(asked) else return
  @news = if is_free { :reminded(clue) } else { :answered(clue) }
  @picked = []
  save()
}

pub fn ask_about(suggested: Question) {
  @picked = [suggested.first, suggested.second]
  ask()
}

pub fn take_hint() {
  if @round.is_over { return }
  @news = if @round.take_hint() is some(given) { :hinted(given) } else { :needs_no_hint }
  @picked = []
  save()
}

// Whether putting a fish there is allowed, and would change the drawing.
pub fn is_new_place(fish: Fish, host: Fish?) -> Bool {
  not @round.is_over and @round.drawing.can_move(fish, host) and @round.drawing.hosts[fish] != host
}

pub fn move(fish: Fish, host: Fish?) {
  if host is some(outer) and outer != fish and @round.drawing.holds(fish, outer) {
    @news = :refused(fish, outer)
    @picked = []
  }

  if not is_new_place(fish, host) { return }
  var drawing = @round.drawing
  @history.change(edit drawing, it => it.move(fish, host))
  redraw(drawing)
}

pub fn undo_move() {
  var drawing = @round.drawing
  if @history.undo(edit drawing) { redraw(drawing) }
}

pub fn redo_move() {
  var drawing = @round.drawing
  if @history.redo(edit drawing) { redraw(drawing) }
}

fn redraw(take drawing: Nesting) {
  fish = drawing.everyone().first_where(it => drawing.hosts[it] != @round.drawing.hosts[it])
    else panic("a move, an undo and a redo each give one fish a new host")
  made = Move { fish, host: drawing.hosts[fish] }
  @round.redraw(drawing)
  @news = :redrawn
  @picked = []
  save(made: made)
}

pub fn finish() {
  @round.finish()
  start_afresh()
  save()
}

pub fn open(dinner: Dinner) {
  @dinner = dinner
  @round = saved_round(dinner)
  start_afresh()
  save()
}

// app.stet claims that only these and `take_up` lead to a deal, so they have to stay private.
fn saved_round(dinner: Dinner) -> Round { saved.diary.round_for(dinner) }

fn rival_for(dinner: Dinner) -> Rival { Rival(dinner) }

fn start_afresh() {
  @history.clear()
  @picked = []
  @news = :arrived
}

live sitting = Sitting(@dinner, @round)
live saved_sitting = saved.diary.sitting_for(@dinner)

fn save(made: Move? = none) { saved.record(@sitting, made) }

// The first dinner is remembered just as one that's opened later is. So is one whose page Back
// brings out of the browser's cache.
task note_arrival {
  loop {
    save()
    await Window.wait_for(["pageshow"])
  }
}

// Another tab may be playing the same dinner.
task catch_up {
  restart on @saved_sitting

  if @saved_sitting is some(newer) and newer != @sitting { take_up(newer) }
}

// A tab that was asleep would otherwise go on promising stars that another has spent.
task wake_up {
  loop {
    await Window.wait_for(["visibilitychange", "pageshow"])
    look_for_news()
  }
}

// A tab that was asleep would otherwise charge for a hint, catch up, and so take the hint away.
pub fn look_for_news() {
  known = copy @saved_sitting
  saved.read_again()
  if @saved_sitting != known and @saved_sitting is some(newer) { take_up(newer) }
}

fn take_up(newer: Sitting) {
  replayed = newer.replay()
  if replayed == @round { return }

  // Another tab's hint moves nothing and asks nothing, so it interrupts nothing here.
  is_only_hints = replayed.clues == @round.clues
    and replayed.drawing == @round.drawing
    and replayed.is_over == @round.is_over
  @round = replayed
  if not is_only_hints { start_afresh() }
}
