// Why nestings can be counted a mouthful at a time. A mouthful is a victim with all that it holds,
// and whether a nesting fits is settled by looking at each of its mouthfuls alone. Nothing here
// runs.
import ../clues { Clue, fits }
import ./fairness { swallower_holds_everyone }
import ../groups { Group, is_in, members_of_difference, most_fish, only }
import ../nesting { Fish, Nesting, encloses, enclosing_is_transitive, swallower }

// What a nesting has to fit.
pub spec type Puzzle { pub readonly drawing: Nesting, pub readonly clues: List<Clue> }
  claim @drawing.size() <= most_fish and every clue in @clues { clue.is_proper(@drawing.size()) }

pub spec fn puzzle_of(drawing: Nesting, clues: [Clue]) -> Puzzle {
  require drawing.size() <= most_fish and every clue in clues { clue.is_proper(drawing.size()) }

  Puzzle { drawing, clues }
}

pub spec fn mouthful(nesting: Nesting, outer: Fish) -> Group {
  opaque

  require nesting.size() <= most_fish
  claim every fish in 0..17 {
    is_in(result, fish) == (0 < fish < nesting.size() and encloses(nesting, outer, fish))
  }

  held_below(nesting, outer, nesting.size())
}

spec fn held_below(nesting: Nesting, outer: Fish, end: Size) -> Group {
  require end <= nesting.size() <= most_fish
  claim every fish in 0..17 {
    is_in(result, fish) == (0 < fish < end and encloses(nesting, outer, fish))
  }

  if end == 0 { return 0 }
  earlier = held_below(nesting, outer, end - 1)
  members_of_difference(earlier, only(end - 1))
  if encloses(nesting, outer, end - 1) { earlier ^ only(end - 1) } else { earlier }
}

// A mouthful has a clue's answer just when it has both of the fish that were named.
spec fn keeps_clue(group: Group, clue: Clue) -> Bool {
  is_in(group, clue.answer)
    == (is_in(group, clue.question.first) and is_in(group, clue.question.second))
}

pub spec fn keeps_every_clue(group: Group, clues: [Clue]) -> Bool {
  opaque

  every clue in clues { keeps_clue(group, clue) }
}

// A mouthful has a fish's host just when that fish is in its belly.
spec fn keeps_host(group: Group, outer: Fish, fish: Int, host: Fish) -> Bool {
  is_in(group, host) == (is_in(group, fish) and fish != outer)
}

// Whether `outer` may have the rest of `group` in its belly.
pub spec fn can_be_mouthful(puzzle: Puzzle, outer: Fish, group: Group) -> Bool {
  is_in(group, outer)
    and keeps_every_clue(group, puzzle.clues)
    and every fish, drawn in puzzle.drawing.hosts {
      drawn is not some(host) or keeps_host(group, outer, fish, host)
    }
}

pub proof fn mouthfuls_decide(nesting: Nesting, puzzle: Puzzle) {
  require nesting.is_complete() and nesting.size() == puzzle.drawing.size()
  claim fits(nesting, puzzle.drawing, puzzle.clues)
    == every outer in 1..nesting.size() { can_be_mouthful(puzzle, outer, mouthful(nesting, outer)) }

  prove every clue in puzzle.clues {
    clue.is_true_of(nesting)
      == every outer in 1..nesting.size() { keeps_clue(mouthful(nesting, outer), clue) }
  } by {
    mouthfuls_decide_a_clue(nesting, clue)
  }

  prove every fish, drawn in puzzle.drawing.hosts {
    if drawn is some(host) {
      (nesting.hosts[fish] == host) == every outer in 1..nesting.size() {
        keeps_host(mouthful(nesting, outer), outer, fish, host)
      }
    }
  } by {
    if drawn is some(host) { mouthfuls_decide_a_host(nesting, fish, host) }
  }
}

proof fn mouthfuls_decide_a_clue(nesting: Nesting, clue: Clue) {
  require nesting.is_complete() and nesting.size() <= most_fish and clue.is_proper(nesting.size())
  claim clue.is_true_of(nesting)
    == every outer in 1..nesting.size() { keeps_clue(mouthful(nesting, outer), clue) }

  (first, second) = (clue.question.first, clue.question.second)
  swallower_holds_everyone(nesting, first)
  swallower_holds_everyone(nesting, second)
  if nesting.innermost(first, second) is some(answer) {
    prove every outer in 1..nesting.size() {
      encloses(nesting, outer, answer)
        == (encloses(nesting, outer, first) and encloses(nesting, outer, second))
    } by {
      // Whoever holds the answer holds both of the fish that are in it.
      if encloses(nesting, outer, answer) {
        enclosing_is_transitive(nesting, outer, answer, first)
        enclosing_is_transitive(nesting, outer, answer, second)
      }
    }

    mouthfuls_tell_fish_apart(nesting, answer, clue.answer)
  }
}

proof fn mouthfuls_decide_a_host(nesting: Nesting, fish: Fish, host: Fish) {
  require nesting.is_complete() and nesting.size() <= most_fish
  require 0 < fish < nesting.size() and host < nesting.size()
  claim (nesting.hosts[fish] == host)
    == every outer in 1..nesting.size() { keeps_host(mouthful(nesting, outer), outer, fish, host) }

  if nesting.hosts[fish] is some(true_host) { mouthfuls_tell_fish_apart(nesting, true_host, host) }
}

// Two fish that are in just the same mouthfuls are the same fish.
proof fn mouthfuls_tell_fish_apart(nesting: Nesting, one: Fish, other: Fish) {
  require nesting.size() <= most_fish and one < nesting.size() and other < nesting.size()
  claim one == other
    or (one != swallower and not is_in(mouthful(nesting, one), other))
    or (other != swallower and not is_in(mouthful(nesting, other), one))
}
