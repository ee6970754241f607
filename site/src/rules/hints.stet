// The naturalist's hints. She's never given the hidden dinner, so the claims are about every dinner
// that the notes allow.
import json { Json }

import ./census { Census, can_finish, count_fitting }
import ./clues { Clue, Question }
import ./groups { most_fish }
import ./nesting { Nesting, Placement }
import ./solver { next_question }

// What a hint says, and of which fish and bellies. Wrong places can't all be right.
pub type Gist = wrong(places: List<Placement>) | belongs(place: Placement) | ask(question: Question)

pub Gist is Json

// `reason` has the positions of the notes that she cites.
pub data Hint { gist: Gist, reason: List<Size> = [] }

// Returns none if the player needs no hint.
pub fn hint_for(drawing: Nesting, clues: [Clue]) -> Hint? {
  require drawing.size() <= most_fish

  if not can_finish(drawing, clues) {
    places = wrong_places(drawing, clues)
    return Hint { gist: :wrong(places), reason: reason_against(places, drawing, clues) }
  }

  if first_certain(drawing, clues) is some(place) { return Hint { gist: :belongs(place) } }
  Hint { gist: :ask(try next_question(drawing.size(), clues)) }
}

// Any one place that's wrong by itself comes first. Otherwise each is dropped if it can be spared.
fn wrong_places(drawing: Nesting, clues: [Clue]) -> List<Placement> {
  drawn = places_in(drawing)
  for place in drawn {
    if not can_be_right([place], drawing, clues) { return [place] }
  }

  var needed = drawn
  for place in drawn {
    fewer = needed.filter(it => it != place)
    if not can_be_right(fewer, drawing, clues) { needed = fewer }
  }

  needed
}

fn reason_against(places: [Placement], drawing: Nesting, clues: [Clue]) -> List<Size> {
  var needed = List.filled_by(clues.size, note => Size(note))
  for note in 0..clues.size {
    fewer = needed.filter(it => it != note)
    if not can_be_right(places, drawing, fewer.map(it => clues[it])) { needed = fewer }
  }

  needed
}

fn places_in(drawing: Nesting) -> List<Placement> {
  drawing.everyone().filter_map(fish => Placement { fish, host: try drawing.hosts[fish] })
}

// Whether the clues allow some of a drawing's places, wherever its other fish go.
fn can_be_right(places: [Placement], drawing: Nesting, clues: [Clue]) -> Bool {
  var part = copy drawing
  for fish in 1..drawing.size() {
    if not places.any(it => it.fish == fish) { part.move(fish, none) }
  }

  can_finish(part, clues)
}

// If a fish has the same host in every nesting that fits, then any one of them shows which.
fn first_certain(drawing: Nesting, clues: [Clue]) -> Placement? {
  census = Census(drawing.size(), clues)
  example = census.nesting_at(0)
  for fish in drawing.loose() {
    host = example.hosts[fish] else never
    var alone = Nesting(drawing.size())
    alone.move(fish, host)
    if count_fitting(alone, clues) == census.count() { return Placement { fish, host } }
  }

  none
}
