// The naturalist's hints. She's never given the hidden dinner, so the claims are about every dinner
// that the notes allow.
import json { Json }

import ./census { Census, can_finish, count_fitting, count_is_exact }
import ./clues { Clue, Question, fits, is_open, is_possible, is_settled }
import ./groups { most_fish }
import ./nesting { Nesting, Placement, finishes }
import ./reasons/counting { is_count, same_count_means_same_fits }
import ./solver { next_question }

// What a hint says, and of which fish and bellies. Wrong places can't all be right.
pub type Gist = wrong(places: List<Placement>) | belongs(place: Placement) | ask(question: Question)

pub Gist is Json

// `reason` has the positions of the notes that she cites.
pub data Hint { gist: Gist, reason: List<Size> = [] }

pub spec fn has_place(nesting: Nesting, place: Placement) -> Bool {
  place.fish < nesting.size() and nesting.hosts[place.fish] == place.host
}

// Whether some nesting that fits the clues has all these places at once.
pub spec fn allows(size: Size, clues: [Clue], places: [Placement]) -> Bool {
  any dinner: Nesting {
    is_possible(dinner, size, clues) and every place in places { has_place(dinner, place) }
  }
}

// Whether every nesting that fits the clues has this place.
pub spec fn forces(size: Size, clues: [Clue], place: Placement) -> Bool {
  every dinner: Nesting {
    if is_possible(dinner, size, clues) { has_place(dinner, place) }
  }
}

// The victims are numbered alphabetically.
spec fn is_in_order(places: [Placement]) -> Bool {
  every later in 0..places.size {
    every earlier in 0..later { places[earlier].fish < places[later].fish }
  }
}

// Hints 1 and 2. The places are drawn ones, in order, and none can be spared. If any is wrong by
// itself, then the first such is the only one.
spec fn is_to_blame(places: [Placement], drawing: Nesting, clues: [Clue]) -> Bool {
  size = drawing.size()
  (every place in places { has_place(drawing, place) })
    and is_in_order(places)
    and not allows(size, clues, places)
    and (every spare in places { is_needed_place(spare, places, size, clues) })
    and every place: Placement {
      if has_place(drawing, place) and not allows(size, clues, [place]) {
        places.size == 1 and places[0].fish <= place.fish
      }
    }
}

// Whether the clues allow all the other places at once.
spec fn is_needed_place(spare: Placement, places: [Placement], size: Size, clues: [Clue]) -> Bool {
  any dinner: Nesting {
    is_possible(dinner, size, clues)
      and every place in places { place == spare or has_place(dinner, place) }
  }
}

// The notes are enough to rule the places out, and wouldn't be with any one left out.
spec fn is_reason(reason: [Size], places: [Placement], size: Size, clues: [Clue]) -> Bool {
  (every note in reason { note < clues.size })
    and (every later in 0..reason.size {
      every earlier in 0..later { reason[earlier] < reason[later] }
    })
    and not allows(size, reason.map(it => clues[it]), places)
    and every spare in reason { is_needed_note(spare, reason, places, size, clues) }
}

// Whether the reason's other notes allow the places.
spec fn is_needed_note(
  spare: Size,
  reason: [Size],
  places: [Placement],
  size: Size,
  clues: [Clue],
) -> Bool {
  require every note in reason { note < clues.size }

  any dinner: Nesting {
    is_possible(dinner, size, [])
      and (every note in reason { note == spare or clues[note].is_true_of(dinner) })
      and every place in places { has_place(dinner, place) }
  }
}

// Hint 3 is about the first such place.
spec fn is_overlooked(place: Placement, drawing: Nesting, clues: [Clue]) -> Bool {
  place.fish < drawing.size()
    and drawing.hosts[place.fish] is none
    and forces(drawing.size(), clues, place)
}

// Returns none if the player needs no hint.
pub fn hint_for(drawing: Nesting, clues: [Clue]) -> Hint? {
  require drawing.size() <= most_fish
  proved require allows(drawing.size(), clues, [])

  spec size = drawing.size()
  claim (result?.gist is some(:wrong(_)))
    == not any dinner: Nesting { fits(dinner, drawing, clues) }
  claim (result is none) == (is_possible(drawing, size, clues) and is_settled(size, clues))
  claim if result is some(hint) {
    match hint.gist {
      :wrong(places) => places.size > 0
        and is_to_blame(places, drawing, clues)
        and is_reason(hint.reason, places, size, clues)
      :belongs(place) => is_overlooked(place, drawing, clues) and every other: Placement {
        if is_overlooked(other, drawing, clues) { place.fish <= other.fish }
      }
      :ask(question) => next_question(size, clues) == question
        and is_open(question, size, clues)
        and not any place: Placement { is_overlooked(place, drawing, clues) }
    }
  }

  claim if result is some(hint) and hint.gist is not :wrong(_) { hint.reason.is_empty() }

  // She never misleads, whichever of the dinners that the notes allow is the hidden one.
  claim every dinner: Nesting {
    if is_possible(dinner, size, clues) {
      match result?.gist {
        some(:wrong(places)) => any place in places { not has_place(dinner, place) }
        some(:belongs(place)) => has_place(dinner, place)
        some(:ask(_)) => true
        none => drawing == dinner
      }
    }
  }

  claim terminates

  if not can_finish(drawing, clues) {
    places = wrong_places(drawing, clues)
    return Hint { gist: :wrong(places), reason: reason_against(places, drawing, clues) }
  }

  if first_certain(drawing, clues) is some(place) { return Hint { gist: :belongs(place) } }
  Hint { gist: :ask(try next_question(drawing.size(), clues)) }
}

// Any one place that's wrong by itself comes first. Otherwise each is dropped if it can be spared.
fn wrong_places(drawing: Nesting, clues: [Clue]) -> List<Placement> {
  proved require allows(drawing.size(), clues, [])
  proved require not any dinner: Nesting { fits(dinner, drawing, clues) }
  claim is_to_blame(result, drawing, clues)

  drawn = places_in(drawing)
  for done, place in drawn {
    invariant every earlier in drawn[..done] { allows(drawing.size(), clues, [earlier]) }

    if not can_be_right([place], drawing, clues) { return [place] }
  }

  var needed = drawn
  for done, place in drawn {
    invariant is_in_order(needed) and every it in needed { has_place(drawing, it) }
    invariant not allows(drawing.size(), clues, needed)
    invariant every spare in drawn[..done] {
      if needed.has(spare) { is_needed_place(spare, needed, drawing.size(), clues) }
    }

    fewer = needed.filter(it => it != place)
    if not can_be_right(fewer, drawing, clues) { needed = fewer }
  }

  needed
}

fn reason_against(places: [Placement], drawing: Nesting, clues: [Clue]) -> List<Size> {
  proved require every place in places { has_place(drawing, place) }
  proved require not allows(drawing.size(), clues, places)
  claim is_reason(result, places, drawing.size(), clues)

  var needed = List.filled_by(clues.size, note => Size(note))
  for note in 0..clues.size {
    invariant not allows(drawing.size(), needed.map(it => clues[it]), places)
    invariant every spare in needed {
      if spare < note { is_needed_note(spare, needed, places, drawing.size(), clues) }
    }

    fewer = needed.filter(it => it != note)
    if not can_be_right(places, drawing, fewer.map(it => clues[it])) { needed = fewer }
  }

  needed
}

fn places_in(drawing: Nesting) -> List<Placement> {
  claim every place: Placement { result.has(place) == has_place(drawing, place) }
  claim is_in_order(result)

  drawing.everyone().filter_map(fish => Placement { fish, host: try drawing.hosts[fish] })
}

// Whether the clues allow some of a drawing's places, wherever its other fish go.
fn can_be_right(places: [Placement], drawing: Nesting, clues: [Clue]) -> Bool {
  proved require every place in places { has_place(drawing, place) }
  claim result == allows(drawing.size(), clues, places)

  can_finish(only_with(places, drawing), clues)
}

// The drawing with all its other fish taken out.
fn only_with(places: [Placement], drawing: Nesting) -> Nesting {
  proved require every place in places { has_place(drawing, place) }
  claim result.size() == drawing.size()
  claim every dinner: Nesting {
    finishes(dinner, result)
      == (dinner.size() == drawing.size()
        and dinner.is_complete()
        and every place in places { has_place(dinner, place) })
  }

  var part = copy drawing
  for fish in 1..drawing.size() {
    if not places.any(it => it.fish == fish) { part.move(fish, none) }
  }

  part
}

// If a fish has the same host in every nesting that fits, then any one of them shows which.
fn first_certain(drawing: Nesting, clues: [Clue]) -> Placement? {
  claim if result is some(place) { is_overlooked(place, drawing, clues) }
  claim every other: Placement {
    if is_overlooked(other, drawing, clues) { result is some(place) and place.fish <= other.fish }
  }

  census = Census(drawing.size(), clues)
  example = census.nesting_at(0)
  count = census.count()
  proof count_is_exact(census)
  for fish in 1..drawing.size() {
    if drawing.hosts[fish] is not none { continue }
    place = Placement { fish, host: example.hosts[fish] else never }
    if is_certain(place, example, count, clues) { return place }
  }

  none
}

// A place is certain if all `count` of the nestings that fit have it.
fn is_certain(place: Placement, example: Nesting, count: Int, clues: [Clue]) -> Bool {
  proved require has_place(example, place) and is_count(count, Nesting(example.size()), clues)
  claim result == forces(example.size(), clues, place)

  alone = only_with([place], example)
  with_place = count_fitting(alone, clues)
  proof same_count_means_same_fits(count, Nesting(example.size()), clues, with_place, alone, clues)
  with_place == count
}
