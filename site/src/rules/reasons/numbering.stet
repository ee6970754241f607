// Why the ranks number just the nestings that fit, each of them once. Nothing here runs.
import ./bellies {
  is_in_belly, one_outer_makes_a_mouthful, opening_a_mouthful, outer_of, taking_a_mouthful_out,
}
import ../clues { fits }
import ../groups {
  Group, all_victims, is_in, lowest_of, most_fish, only, taking_a_fish_out, taking_a_part_out,
}
import ./mouthfuls { Puzzle, can_be_mouthful, mouthful, mouthfuls_decide }
import ../nesting { Fish, Nesting, hosts_settle_a_nesting, swallower }
import ./ranks {
  Split, host_in_belly, host_in_mouthful, joined, mouthful_ways, one_outer_for_a_rank,
  one_split_for_a_rank, outer_at, ranks_before_outer, split_at,
}
import ./ways { belly_ways }

pub spec fn has_rank(nesting: Nesting, puzzle: Puzzle, rank: Int) -> Bool {
  nesting.size() == puzzle.drawing.size()
    and has_belly_rank(nesting, puzzle, swallower, all_victims(nesting.size()), rank)
}

pub spec fn rank_of(nesting: Nesting, puzzle: Puzzle) -> Int {
  require nesting.is_complete() and nesting.size() == puzzle.drawing.size()

  belly_rank(nesting, puzzle, swallower, all_victims(nesting.size()))
}

pub proof fn each_rank_fits(nesting: Nesting, puzzle: Puzzle, rank: Int) {
  require has_rank(nesting, puzzle, rank)
  claim fits(nesting, puzzle.drawing, puzzle.clues) and rank_of(nesting, puzzle) == rank

  ranked_belly_is_allowed(nesting, puzzle, swallower, all_victims(nesting.size()), rank)
  mouthfuls_decide(nesting, puzzle)
}

pub proof fn each_fit_has_a_rank(nesting: Nesting, puzzle: Puzzle) {
  require fits(nesting, puzzle.drawing, puzzle.clues)
  claim has_rank(nesting, puzzle, rank_of(nesting, puzzle))

  mouthfuls_decide(nesting, puzzle)
  allowed_belly_is_ranked(nesting, puzzle, swallower, all_victims(nesting.size()))
}

pub proof fn one_nesting_for_a_rank(one: Nesting, other: Nesting, puzzle: Puzzle, rank: Int) {
  require has_rank(one, puzzle, rank) and has_rank(other, puzzle, rank)
  claim one == other

  hosts_settle_a_nesting(one, other)
}

spec fn has_belly_rank(
  nesting: Nesting,
  puzzle: Puzzle,
  host: Fish,
  group: Group,
  rank: Int,
) -> Bool {
  0 <= rank < belly_ways(puzzle, group) and every fish, place in nesting.hosts {
    if is_in(group, fish) { place == host_in_belly(puzzle, host, group, rank, fish) }
  }
}

spec fn has_mouthful_rank(
  nesting: Nesting,
  puzzle: Puzzle,
  host: Fish,
  group: Group,
  rank: Int,
) -> Bool {
  0 <= rank < mouthful_ways(puzzle, group) and every fish, place in nesting.hosts {
    if is_in(group, fish) { place == host_in_mouthful(puzzle, host, group, rank, fish) }
  }
}

// Whether each fish of a group has a mouthful that the puzzle allows.
spec fn is_allowed(nesting: Nesting, puzzle: Puzzle, group: Group) -> Bool {
  require nesting.size() == puzzle.drawing.size()

  every outer in 1..nesting.size() {
    if is_in(group, outer) { can_be_mouthful(puzzle, outer, mouthful(nesting, outer)) }
  }
}

// These two work a rank out from a nesting, which undoes `host_in_belly` and `host_in_mouthful`.
spec fn belly_rank(nesting: Nesting, puzzle: Puzzle, host: Fish, group: Group) -> Int {
  require is_in_belly(nesting, host, group)
  decreases (group, 1)

  if group == 0 { return 0 }
  outer = outer_of(nesting, host, group, lowest_of(group))
  first = mouthful(nesting, outer)
  taking_a_mouthful_out(nesting, host, group, outer)
  taking_a_part_out(group, first)
  joined(puzzle, group, Split {
    first,
    first_rank: mouthful_rank(nesting, puzzle, outer),
    others_rank: belly_rank(nesting, puzzle, host, group ^ first),
  })
}

spec fn mouthful_rank(nesting: Nesting, puzzle: Puzzle, outer: Fish) -> Int {
  require 0 < outer < nesting.size() <= most_fish
  decreases (mouthful(nesting, outer), 0)

  group = mouthful(nesting, outer)
  opening_a_mouthful(nesting, outer)
  taking_a_fish_out(group, outer)
  ranks_before_outer(puzzle, group, outer) + belly_rank(nesting, puzzle, outer, group ^ only(outer))
}

proof fn ranked_belly_is_allowed(
  nesting: Nesting,
  puzzle: Puzzle,
  host: Fish,
  group: Group,
  rank: Int,
) {
  require nesting.size() == puzzle.drawing.size() and is_in_belly(nesting, host, group)
  require has_belly_rank(nesting, puzzle, host, group, rank)
  claim is_allowed(nesting, puzzle, group) and belly_rank(nesting, puzzle, host, group) == rank
  decreases (group, 1)

  if group == 0 { return }
  Split { first, first_rank, others_rank } = split_at(puzzle, group, rank)
  taking_a_part_out(group, first)
  prove has_mouthful_rank(nesting, puzzle, host, first, first_rank)
  prove has_belly_rank(nesting, puzzle, host, group ^ first, others_rank)
  ranked_mouthful_is_allowed(nesting, puzzle, host, first, first_rank)
  ranked_belly_is_allowed(nesting, puzzle, host, group ^ first, others_rank)
}

proof fn ranked_mouthful_is_allowed(
  nesting: Nesting,
  puzzle: Puzzle,
  host: Fish,
  group: Group,
  rank: Int,
) {
  require nesting.size() == puzzle.drawing.size() and is_in_belly(nesting, host, group)
  require has_mouthful_rank(nesting, puzzle, host, group, rank)

  spec outer = outer_at(puzzle, group, rank)
  claim nesting.hosts[outer] == host and mouthful(nesting, outer) == group
  claim is_allowed(nesting, puzzle, group) and mouthful_rank(nesting, puzzle, outer) == rank

  decreases (group, 0)

  taking_a_fish_out(group, outer)
  inner_rank = rank - ranks_before_outer(puzzle, group, outer)
  prove has_belly_rank(nesting, puzzle, outer, group ^ only(outer), inner_rank)
  one_outer_makes_a_mouthful(nesting, host, group, outer)
  ranked_belly_is_allowed(nesting, puzzle, outer, group ^ only(outer), inner_rank)
}

proof fn allowed_belly_is_ranked(nesting: Nesting, puzzle: Puzzle, host: Fish, group: Group) {
  require nesting.size() == puzzle.drawing.size() and is_in_belly(nesting, host, group)
  require is_allowed(nesting, puzzle, group)
  claim has_belly_rank(nesting, puzzle, host, group, belly_rank(nesting, puzzle, host, group))
  decreases (group, 1)

  if group == 0 { return }
  outer = outer_of(nesting, host, group, lowest_of(group))
  first = mouthful(nesting, outer)
  taking_a_mouthful_out(nesting, host, group, outer)
  taking_a_part_out(group, first)
  allowed_mouthful_is_ranked(nesting, puzzle, host, outer)
  allowed_belly_is_ranked(nesting, puzzle, host, group ^ first)
  one_split_for_a_rank(puzzle, group, Split {
    first,
    first_rank: mouthful_rank(nesting, puzzle, outer),
    others_rank: belly_rank(nesting, puzzle, host, group ^ first),
  })
}

proof fn allowed_mouthful_is_ranked(nesting: Nesting, puzzle: Puzzle, host: Fish, outer: Fish) {
  require 0 < outer < nesting.size()
    and nesting.size() == puzzle.drawing.size()
    and nesting.hosts[outer] == host

  spec group = mouthful(nesting, outer)

  require is_allowed(nesting, puzzle, group)

  claim has_mouthful_rank(nesting, puzzle, host, group, mouthful_rank(nesting, puzzle, outer))

  decreases (group, 0)

  opening_a_mouthful(nesting, outer)
  taking_a_fish_out(group, outer)
  allowed_belly_is_ranked(nesting, puzzle, outer, group ^ only(outer))
  one_outer_for_a_rank(puzzle, group, mouthful_rank(nesting, puzzle, outer), outer)
}
