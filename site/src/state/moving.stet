// Moving fish in the drawing, with Undo and Redo.
import extra/undo

import ../rules/nesting { Fish, Nesting }
import ./conversation
import ./game

var history = undo.History<Nesting>.new()
pub live can_undo = @history.can_undo()
pub live can_redo = @history.can_redo()

// A finished round has nothing to undo or redo.
tested claim if game.round.is_over { not @can_undo and not @can_redo }

// Whether putting a fish there is allowed, and would change the drawing.
pub fn is_new_place(fish: Fish, host: Fish?) -> Bool {
  drawing = game.round.drawing
  not game.round.is_over and drawing.can_move(fish, host) and drawing.hosts[fish] != host
}

pub fn move(fish: Fish, host: Fish?) {
  if host is some(outer) and outer != fish and game.round.drawing.holds(fish, outer) {
    conversation.announce(:refused(fish, outer))
  }

  if not is_new_place(fish, host) { return }
  var drawing = game.round.drawing
  @history.change(edit drawing, it => it.move(fish, host))
  redraw(drawing)
}

pub fn undo_move() {
  var drawing = game.round.drawing
  if @history.undo(edit drawing) { redraw(drawing) }
}

pub fn redo_move() {
  var drawing = game.round.drawing
  if @history.redo(edit drawing) { redraw(drawing) }
}

fn redraw(take drawing: Nesting) {
  game.redraw(drawing)
  conversation.announce(:redrawn)
}

// Undo, the picked fish and her news are all about the round as this tab has played it. So they go
// when it ends, or another takes its place.
pub fn start_afresh() {
  @history.clear()
  conversation.announce(:arrived)
}
