// The numbers that a census works out, defined with no tables. Nothing here runs.
import ../groups { Group, is_in, is_part_of, lowest_of, only }
import ./mouthfuls { Puzzle, can_be_mouthful, keeps_every_clue }
import ../nesting { Fish }

// The ways in which a group can fill a belly, as any number of mouthfuls.
pub spec fn belly_ways(puzzle: Puzzle, group: Group) -> Int {
  claim result >= 0
  decreases (group, 4, 0)

  if group == 0 { 1 } else { belly_ways_from(puzzle, group, group) }
}

// Those whose first mouthful is `part`, or a part with a smaller number.
pub spec fn belly_ways_from(puzzle: Puzzle, group: Group, part: Group) -> Int {
  require is_part_of(part, group)
  claim result >= 0
  decreases (group, 3, part)

  if part == 0 { return 0 }
  ways_with_first(puzzle, group, part) + belly_ways_from(puzzle, group, (part - 1) & group)
}

pub spec fn ways_with_first(puzzle: Puzzle, group: Group, part: Group) -> Int {
  require is_part_of(part, group) and part != 0
  claim result >= 0
  decreases (group, 2, 0)

  if not is_in(part, lowest_of(group)) { return 0 }
  mouthful_ways_from(puzzle, part, 1) * belly_ways(puzzle, group ^ part)
}

// The ways in which a group can be one mouthful, if its outermost fish is `outer` or a later one.
pub spec fn mouthful_ways_from(puzzle: Puzzle, group: Group, outer: Fish) -> Int {
  claim result >= 0
  claim result == 0 or keeps_every_clue(group, puzzle.clues)
  decreases (group, 1, max(puzzle.drawing.size() - outer, 0))

  if outer >= puzzle.drawing.size() { return 0 }
  ways_with_outer(puzzle, group, outer) + mouthful_ways_from(puzzle, group, outer + 1)
}

pub spec fn ways_with_outer(puzzle: Puzzle, group: Group, outer: Fish) -> Int {
  require outer < puzzle.drawing.size()
  claim result >= 0
  decreases (group, 0, 0)

  if can_be_mouthful(puzzle, outer, group) { belly_ways(puzzle, group ^ only(outer)) } else { 0 }
}
