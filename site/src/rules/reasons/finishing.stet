// Which answers can still come true when a drawing is finished. Nothing here runs.
import ../nesting { Fish, Nesting, encloses, enclosing_is_transitive, finishes, swallower }

// Two fish in the same piece have their answer already, however the drawing is finished.
pub proof fn joined_fish_keep_their_answer(drawing: Nesting, first: Fish, second: Fish) {
  require first < drawing.size() and second < drawing.size()
  require drawing.innermost(first, second) is not none
  claim any finished: Nesting { finishes(finished, drawing) }
  claim every finished: Nesting {
    if finishes(finished, drawing) {
      finished.innermost(first, second) == drawing.innermost(first, second)
    }
  } by {
    answer_stays(finished, drawing, first, second)
  }

  prove finishes(with_rest_swallowed(drawing), drawing)
}

// Two fish in separate pieces can be made to meet in just those that can come to hold each of them.
pub proof fn separate_fish_can_meet(drawing: Nesting, first: Fish, second: Fish, answer: Fish) {
  require first < drawing.size() and second < drawing.size()
  require drawing.innermost(first, second) is none
  claim (drawing.can_come_to_hold(answer, first) and drawing.can_come_to_hold(answer, second))
    == any finished: Nesting {
      finishes(finished, drawing) and finished.innermost(first, second) == answer
    }

  if drawing.can_come_to_hold(answer, first) and drawing.can_come_to_hold(answer, second) {
    // Each fish's piece goes directly inside the answer, unless that holds the fish already.
    halfway = with_piece_in(drawing, first, answer)
    bellies_stay(halfway, drawing, drawing.outermost(answer), answer)
    one_piece_each(halfway, drawing.outermost(answer), drawing.outermost(second), answer)
    joined = if drawing.holds(answer, second) {
      halfway
    } else {
      moved(halfway, drawing.outermost(second), answer)
    }

    finished = with_rest_swallowed(joined)
    pieces_meet(finished, drawing, first, second, answer)
  } else {
    prove every finished: Nesting {
      if finishes(finished, drawing) { finished.innermost(first, second) != answer }
    } by {
      // The answer has to hold both fish.
      held_only_with_its_piece(finished, drawing, answer, first)
      held_only_with_its_piece(finished, drawing, answer, second)
    }
  }
}

// The next three build the finished drawings that the proofs above give as examples.
fn with_piece_in(drawing: Nesting, fish: Fish, host: Fish) -> Nesting {
  require fish < drawing.size()

  if drawing.holds(host, fish) { drawing } else { moved(drawing, drawing.outermost(fish), host) }
}

fn moved(drawing: Nesting, fish: Fish, host: Fish) -> Nesting {
  var later = drawing
  later.move(fish, host)
  later
}

fn with_rest_swallowed(drawing: Nesting) -> Nesting {
  claim finishes(result, drawing)

  var finished = drawing
  for fish in 1..drawing.size() {
    if finished.hosts[fish] is none { finished.move(fish, swallower) }
  }

  finished
}

// As `finishes`, but there may still be fish in open water.
pub spec fn builds_on(later: Nesting, drawing: Nesting) -> Bool {
  later.size() == drawing.size()
    and every fish, host in drawing.hosts { host is none or later.hosts[fish] == host }
}

pub proof fn bellies_stay(later: Nesting, drawing: Nesting, outer: Fish, inner: Fish) {
  require builds_on(later, drawing) and inner < drawing.size()
  claim if encloses(drawing, outer, inner) { encloses(later, outer, inner) }
  decreases drawing.depths[inner]

  if drawing.hosts[inner] is some(host) { bellies_stay(later, drawing, outer, host) }
}

// A fish that comes to hold `inner` is outside every fish that held it before.
proof fn nothing_comes_between(
  later: Nesting,
  drawing: Nesting,
  newcomer: Fish,
  outer: Fish,
  inner: Fish,
) {
  require builds_on(later, drawing) and inner < drawing.size()
  claim if encloses(drawing, outer, inner) and encloses(later, newcomer, inner) {
    (encloses(drawing, newcomer, inner) and encloses(drawing, outer, newcomer))
      or (later.hosts[outer] is some(host) and encloses(later, newcomer, host))
  }

  decreases drawing.depths[inner]

  if drawing.hosts[inner] is some(host) {
    nothing_comes_between(later, drawing, newcomer, outer, host)
  }
}

proof fn one_piece_each(drawing: Nesting, piece: Fish, other: Fish, fish: Fish) {
  require piece < drawing.size() and other < drawing.size() and fish < drawing.size()
  claim if encloses(drawing, piece, fish) and encloses(drawing, other, fish) {
    piece == other or drawing.hosts[piece] is not none or drawing.hosts[other] is not none
  }

  decreases drawing.depths[fish]

  if drawing.hosts[fish] is some(host) { one_piece_each(drawing, piece, other, host) }
}

proof fn answer_stays(later: Nesting, drawing: Nesting, first: Fish, second: Fish) {
  require builds_on(later, drawing) and first < drawing.size() and second < drawing.size()
  require drawing.innermost(first, second) is not none
  claim later.innermost(first, second) == drawing.innermost(first, second)

  if drawing.innermost(first, second) is some(drawn) {
    // The drawn answer still holds both fish, and no new fish can get inside it to do so.
    bellies_stay(later, drawing, drawn, first)
    bellies_stay(later, drawing, drawn, second)
    if later.innermost(first, second) is some(found) {
      nothing_comes_between(later, drawing, found, drawn, first)
      nothing_comes_between(later, drawing, found, drawn, second)
    }
  }
}

proof fn held_only_with_its_piece(later: Nesting, drawing: Nesting, outer: Fish, inner: Fish) {
  require builds_on(later, drawing) and inner < drawing.size()
  claim if encloses(later, outer, inner) { drawing.can_come_to_hold(outer, inner) }

  // A new holder is outside the whole piece, so it can't be one of the piece's own fish.
  nothing_comes_between(later, drawing, outer, drawing.outermost(inner), inner)
  if outer < drawing.size() {
    bellies_stay(later, drawing, drawing.outermost(inner), outer)
  }
}

proof fn pieces_meet(later: Nesting, drawing: Nesting, first: Fish, second: Fish, answer: Fish) {
  require builds_on(later, drawing) and first < drawing.size() and second < drawing.size()
  require drawing.innermost(first, second) is none
  require encloses(drawing, answer, first) or later.hosts[drawing.outermost(first)] == answer
  require encloses(drawing, answer, second) or later.hosts[drawing.outermost(second)] == answer
  claim later.innermost(first, second) == answer

  (one, other) = (
    if encloses(drawing, answer, first) { answer } else { drawing.outermost(first) },
    if encloses(drawing, answer, second) { answer } else { drawing.outermost(second) },
  )

  // The answer holds both fish, by way of their pieces.
  bellies_stay(later, drawing, one, first)
  bellies_stay(later, drawing, other, second)
  enclosing_is_transitive(later, answer, one, first)
  enclosing_is_transitive(later, answer, other, second)
  if later.innermost(first, second) is some(found) {
    nothing_comes_between(later, drawing, found, one, first)
    nothing_comes_between(later, drawing, found, other, second)
  }
}
