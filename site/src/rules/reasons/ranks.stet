// Which nesting each rank stands for. A belly's ranks are shared out among its possible first
// mouthfuls, and a mouthful's among its possible outermost fish. Nothing here runs.
import ../groups { Group, is_in, is_part_of, lowest_of, only, taking_a_fish_out, taking_a_part_out }
import ./mouthfuls { Puzzle }
import ../nesting { Fish }
import ./ways { belly_ways, belly_ways_from, mouthful_ways_from, ways_with_first, ways_with_outer }

pub spec fn mouthful_ways(puzzle: Puzzle, group: Group) -> Int {
  mouthful_ways_from(puzzle, group, 1)
}

// How many of a belly's ranks come before those in which `part` is the first mouthful.
pub spec fn ranks_before_part(puzzle: Puzzle, group: Group, part: Group) -> Int {
  require is_part_of(part, group)

  belly_ways_from(puzzle, group, group) - belly_ways_from(puzzle, group, part)
}

spec fn falls_to_part(puzzle: Puzzle, group: Group, rank: Int, part: Group) -> Bool {
  is_part_of(part, group)
    and part != 0
    and 0 <= rank - ranks_before_part(puzzle, group, part) < ways_with_first(puzzle, group, part)
}

spec fn part_at(puzzle: Puzzle, group: Group, rank: Int) -> Group {
  opaque

  require group != 0 and 0 <= rank < belly_ways(puzzle, group)
  claim falls_to_part(puzzle, group, rank, result)

  part_from(puzzle, group, rank, group)
}

spec fn part_from(puzzle: Puzzle, group: Group, rank: Int, part: Group) -> Group {
  require is_part_of(part, group)
  require ranks_before_part(puzzle, group, part) <= rank < belly_ways_from(puzzle, group, group)
  claim falls_to_part(puzzle, group, rank, result)
  decreases part

  if falls_to_part(puzzle, group, rank, part) { return part }
  part_from(puzzle, group, rank, (part - 1) & group)
}

proof fn one_part_for_a_rank(puzzle: Puzzle, group: Group, rank: Int, part: Group) {
  require falls_to_part(puzzle, group, rank, part)
  claim 0 <= rank < belly_ways(puzzle, group) and part_at(puzzle, group, rank) == part

  parts_take_turns(puzzle, group, group, part)

  // Of two different parts, one's ranks are all used up before the other's begin.
  other = part_at(puzzle, group, rank)
  parts_take_turns(puzzle, group, part, other)
  parts_take_turns(puzzle, group, other, part)
}

proof fn parts_take_turns(puzzle: Puzzle, group: Group, earlier: Group, later: Group) {
  require is_part_of(earlier, group) and is_part_of(later, group)
  claim if later < earlier {
    belly_ways_from(puzzle, group, earlier)
      >= ways_with_first(puzzle, group, earlier) + belly_ways_from(puzzle, group, later)
  }

  decreases earlier

  if later < earlier {
    // Counting down in this way passes over no part of the group.
    prove later <= (earlier - 1) & group
    parts_take_turns(puzzle, group, (earlier - 1) & group, later)
  }
}

// How many of a mouthful's ranks come before those in which `outer` is outermost.
pub spec fn ranks_before_outer(puzzle: Puzzle, group: Group, outer: Fish) -> Int {
  mouthful_ways(puzzle, group) - mouthful_ways_from(puzzle, group, outer)
}

pub spec fn falls_to_outer(puzzle: Puzzle, group: Group, rank: Int, outer: Fish) -> Bool {
  0 < outer < puzzle.drawing.size()
    and 0 <= rank - ranks_before_outer(puzzle, group, outer) < ways_with_outer(puzzle, group, outer)
}

pub spec fn outer_at(puzzle: Puzzle, group: Group, rank: Int) -> Fish {
  opaque

  require 0 <= rank < mouthful_ways(puzzle, group)
  claim falls_to_outer(puzzle, group, rank, result)

  outer_from(puzzle, group, rank, 1)
}

spec fn outer_from(puzzle: Puzzle, group: Group, rank: Int, outer: Fish) -> Fish {
  require outer > 0
    and ranks_before_outer(puzzle, group, outer) <= rank < mouthful_ways(puzzle, group)
  claim falls_to_outer(puzzle, group, rank, result)
  decreases max(puzzle.drawing.size() - outer, 0)

  if falls_to_outer(puzzle, group, rank, outer) { return outer }
  outer_from(puzzle, group, rank, outer + 1)
}

pub proof fn one_outer_for_a_rank(puzzle: Puzzle, group: Group, rank: Int, outer: Fish) {
  require falls_to_outer(puzzle, group, rank, outer)
  claim 0 <= rank < mouthful_ways(puzzle, group) and outer_at(puzzle, group, rank) == outer

  outers_take_turns(puzzle, group, 1, outer)
  other = outer_at(puzzle, group, rank)
  outers_take_turns(puzzle, group, outer, other)
  outers_take_turns(puzzle, group, other, outer)
}

proof fn outers_take_turns(puzzle: Puzzle, group: Group, earlier: Fish, later: Fish) {
  require later < puzzle.drawing.size()
  claim if earlier < later {
    mouthful_ways_from(puzzle, group, earlier)
      >= ways_with_outer(puzzle, group, earlier) + mouthful_ways_from(puzzle, group, later)
  }

  decreases max(later - earlier, 0)

  if earlier < later { outers_take_turns(puzzle, group, earlier + 1, later) }
}

// A belly's rank comes apart into a first mouthful, that mouthful's rank, and a rank for the rest.
pub spec data Split { first: Group, first_rank: Int, others_rank: Int }

pub spec fn is_split(puzzle: Puzzle, group: Group, split: Split) -> Bool {
  is_part_of(split.first, group)
    and group != 0
    and is_in(split.first, lowest_of(group))
    and 0 <= split.first_rank < mouthful_ways(puzzle, split.first)
    and 0 <= split.others_rank < belly_ways(puzzle, group ^ split.first)
}

pub spec fn joined(puzzle: Puzzle, group: Group, split: Split) -> Int {
  require is_part_of(split.first, group)

  ranks_before_part(puzzle, group, split.first)
    + split.others_rank * mouthful_ways(puzzle, split.first)
    + split.first_rank
}

pub spec fn split_at(puzzle: Puzzle, group: Group, rank: Int) -> Split {
  opaque

  require group != 0 and 0 <= rank < belly_ways(puzzle, group)
  claim is_split(puzzle, group, result) and joined(puzzle, group, result) == rank

  first = part_at(puzzle, group, rank)
  rest = rank - ranks_before_part(puzzle, group, first)
  ways = mouthful_ways(puzzle, first)
  Split { first, first_rank: rest % ways, others_rank: rest / ways }
}

pub proof fn one_split_for_a_rank(puzzle: Puzzle, group: Group, split: Split) {
  require is_split(puzzle, group, split)
  claim 0 <= joined(puzzle, group, split) < belly_ways(puzzle, group)
  claim split_at(puzzle, group, joined(puzzle, group, split)) == split

  one_part_for_a_rank(puzzle, group, joined(puzzle, group, split), split.first)
}

// The host that `fish` has if `group` fills the belly of `host` in the way with this rank.
pub spec fn host_in_belly(puzzle: Puzzle, host: Fish, group: Group, rank: Int, fish: Int) -> Fish {
  require is_in(group, fish) and 0 <= rank < belly_ways(puzzle, group)
  claim result == host or is_in(group, result)
  decreases (group, 1)

  split = split_at(puzzle, group, rank)
  taking_a_part_out(group, split.first)
  if is_in(split.first, fish) {
    host_in_mouthful(puzzle, host, split.first, split.first_rank, fish)
  } else {
    host_in_belly(puzzle, host, group ^ split.first, split.others_rank, fish)
  }
}

// The same, if `group` is a single mouthful there.
pub spec fn host_in_mouthful(
  puzzle: Puzzle,
  host: Fish,
  group: Group,
  rank: Int,
  fish: Int,
) -> Fish {
  require is_in(group, fish) and 0 <= rank < mouthful_ways(puzzle, group)
  claim result == host or is_in(group, result)
  decreases (group, 0)

  outer = outer_at(puzzle, group, rank)
  if fish == outer { return host }
  taking_a_fish_out(group, outer)
  host_in_belly(
    puzzle,
    outer,
    group ^ only(outer),
    rank - ranks_before_outer(puzzle, group, outer),
    fish,
  )
}
