// Counts the nestings that fit some clues, and finds any one of them by its place in that count.
//
// A banquet has 13^11 nestings, which is far too many to try. But call a fish and all that it holds
// a "mouthful". A nesting fits a clue exactly when each of its mouthfuls has the clue's answer if,
// and only if, it has both of the fish that were named. So whether a group of victims may be a
// mouthful doesn't depend on how the rest is arranged, and there are at most 2^12 groups to count.
//
// The proof is in reasons/, and reads best in this order: counting, mouthfuls, ways, ranks, bellies
// and numbering. `count_is_exact`, below, puts them together.
import ./clues { Clue, fits, is_possible, is_settled }
import ./groups {
  Group, all_victims, has, has_lowest_of, is_in, is_part_of, members_of_difference, most_fish, only,
  taking_a_fish_out, taking_a_part_out,
}
import ./nesting {
  Fish, Nesting, Placement, an_empty_belly_holds_nobody, hosts_settle_a_nesting, swallower,
}
import ./reasons/counting { Roll, is_count, lists_all }
import ./reasons/mouthfuls { Puzzle, can_be_mouthful, keeps_every_clue, puzzle_of }
import ./reasons/numbering {
  each_fit_has_a_rank, each_rank_fits, has_rank, one_nesting_for_a_rank, rank_of,
}
import ./reasons/ranks {
  Split, host_in_belly, host_in_mouthful, mouthful_ways, one_outer_for_a_rank, one_split_for_a_rank,
  ranks_before_outer, ranks_before_part,
}
import ./reasons/ways { belly_ways, belly_ways_from, mouthful_ways_from, ways_with_first }

// `mouthfuls` and `bellies` have an entry for each group. One says in how many ways it can be a
// single mouthful, and the other in how many ways it can fill a belly, as any number of mouthfuls.
pub type Census {
  size: Size,
  placements: List<Placement>,
  mouthfuls: List<Int>,
  bellies: List<Int>,
  pub readonly puzzle: ProofOnly<Puzzle>,
}
  claim @size == @puzzle.drawing.size()
  claim every it in @placements {
    it.fish < @size and @puzzle.drawing.hosts[it.fish] == it.host
  }
  claim every fish, drawn in @puzzle.drawing.hosts {
    drawn is not some(host) or @placements.has(Placement { fish, host })
  }
  claim @bellies.size <= @mouthfuls.size <= 4096
  claim every group, ways in @mouthfuls { ways == mouthful_ways_from(@puzzle, Group(group), 1) }
  claim every group, ways in @bellies { ways == belly_ways(@puzzle, Group(group)) }

pub fn Census.new(size: Size, clues: [Clue]) -> Census {
  claim every nesting: Nesting { result.counts(nesting) == is_possible(nesting, size, clues) }

  Census.finishing(Nesting(size), clues)
}

pub spec fn Census.counts(self, nesting: Nesting) -> Bool {
  fits(nesting, @puzzle.drawing, @puzzle.clues)
}

// Counts only the nestings that leave each fish in the belly that it's drawn in.
fn Census.finishing(drawing: Nesting, clues: [Clue]) -> Census {
  require drawing.size() <= most_fish and every clue in clues { clue.is_proper(drawing.size()) }
  claim result.puzzle.drawing == drawing and result.puzzle.clues == clues

  size = drawing.size()
  placements =
    drawing.everyone().filter_map(fish => Placement { fish, host: try drawing.hosts[fish] })

  // The empty group fills a belly in one way. Each other group builds on its own subsets, which
  // have smaller numbers.
  var census = Census {
    size,
    placements,
    mouthfuls: [0],
    bellies: [1],
    puzzle: proof_only(puzzle_of(drawing, clues)),
  }

  for group in 1..=all_victims(size) {
    invariant census.mouthfuls.size == group and census.bellies.size == group

    census.mouthfuls.push(if keeps_clues(group, clues) { census.count_mouthfuls(group) } else { 0 })
    census.bellies.push(census.count_bellies(group))
  }

  census
}

pub fn Census.count(self) -> Int { @bellies[all_victims(@size)] }

// Each rank gives a different one of the nestings that fit.
pub fn Census.nesting_at(self, rank: Int) -> Nesting {
  require 0 <= rank < @count()
  claim has_rank(result, @puzzle, rank)
  claim @counts(result) and rank_of(result, @puzzle) == rank
  claim terminates
  claim never panics except ["deep recursion"]

  var found = Nesting(@size)
  @fill_belly(edit found, swallower, all_victims(@size), rank)
  proof each_rank_fits(found, @puzzle, rank)
  found
}

// Listing the nesting at each rank lists all that fit.
pub proof fn count_is_exact(census: Census) {
  require census.count() returns _
  claim is_count(census.count(), census.puzzle.drawing, census.puzzle.clues)

  (puzzle, count) = (census.puzzle, census.count())
  prove every rank in 0..count { census.nesting_at(rank) returns _ }
  roll = Roll { nestings: range_list(0, count).map(rank => census.nesting_at(rank)) }
  prove every rank, listed in roll.nestings {
    has_rank(listed, puzzle, rank) and census.counts(listed) and rank_of(listed, puzzle) == rank
  }

  prove every later in 0..count {
    every earlier in 0..later { roll.nestings[later].hosts != roll.nestings[earlier].hosts }
  } by {
    if roll.nestings[later].hosts == roll.nestings[earlier].hosts {
      hosts_settle_a_nesting(roll.nestings[later], roll.nestings[earlier])
    }
  }

  prove every nesting: Nesting {
    if fits(nesting, puzzle.drawing, puzzle.clues) { roll.nestings.has(nesting) }
  } by {
    each_fit_has_a_rank(nesting, puzzle)
    rank = rank_of(nesting, puzzle)
    one_nesting_for_a_rank(nesting, roll.nestings[rank], puzzle, rank)
  }

  prove lists_all(roll, puzzle.drawing, puzzle.clues)
}

fn keeps_clues(group: Group, clues: [Clue]) -> Bool {
  claim result == keeps_every_clue(group, clues)

  clues.all(clue => {
    has_both = has(group, clue.question.first) and has(group, clue.question.second)
    has(group, clue.answer) == has_both
  })
}

// Whether `outer` can have the rest of `group` in its belly. A nesting keeps a placement exactly
// when each of its mouthfuls has the host if, and only if, the fish is in that mouthful's belly.
fn Census.can_be_outer(self, outer: Fish, group: Group) -> Bool {
  require outer < @size
  claim if keeps_every_clue(group, @puzzle.clues) {
    result == can_be_mouthful(@puzzle, outer, group)
  }

  proof members_of_difference(group, only(outer))
  has(group, outer)
    and @placements.all(it => has(group, it.host) == has(group ^ only(outer), it.fish))
}

fn Census.count_mouthfuls(self, group: Group) -> Int {
  claim if keeps_every_clue(group, @puzzle.clues) {
    result == mouthful_ways_from(@puzzle, group, 1)
  }

  var total = 0
  for outer in 1..@size {
    invariant if keeps_every_clue(group, @puzzle.clues) {
      total + mouthful_ways_from(@puzzle, group, outer) == mouthful_ways_from(@puzzle, group, 1)
    }

    if @can_be_outer(outer, group) { total += @bellies[group ^ only(outer)] }
  }

  total
}

fn Census.count_bellies(self, group: Group) -> Int {
  claim result == belly_ways_from(@puzzle, group, group)

  var total = 0, part = group
  while part != 0 {
    invariant is_part_of(part, group)
    invariant total + belly_ways_from(@puzzle, group, part)
      == belly_ways_from(@puzzle, group, group)

    total += @count_with_first(group, part)
    part = (part - 1) & group
  }

  total
}

// The ways to fill a belly with `group` in which `part` is the first mouthful. Neighbors have no
// order, so to count each belly once, the first is always the one with the lowest-numbered fish.
fn Census.count_with_first(self, group: Group, part: Group) -> Int {
  claim if is_part_of(part, group) and part != 0 { result == ways_with_first(@puzzle, group, part) }

  if has_lowest_of(part, group) { @mouthfuls[part] * @bellies[group ^ part] } else { 0 }
}

// Whether there's room to fill the belly of `host` with a group: none of its fish has eaten yet.
spec fn is_ready(found: Nesting, host: Fish, group: Group) -> Bool {
  host < found.size()
    and not is_in(group, host)
    and every drawn in found.hosts { drawn is not some(eater) or not is_in(group, eater) }
}

// These two go through the same choices as the counts do, and stop at the one that `rank` falls in.
fn Census.fill_belly(self, edit found: Nesting, host: Fish, group: Group, rank: Int) {
  proved require found.size() == @size and is_ready(found, host, group)
  proved require group < @bellies.size and 0 <= rank < belly_ways(@puzzle, group)
  claim found.size() == @size
  claim every fish in 0..@size {
    found.hosts[fish]
      == if is_in(group, fish) {
        some(host_in_belly(@puzzle, host, group, rank, fish))
      } else {
        (old found).hosts[fish]
      }
  }

  claim terminates
  claim never panics except ["deep recursion"]
  decreases (group, 1)

  var rest = rank, part = group
  while part != 0 {
    invariant is_part_of(part, group) and identical(found, old found)
    invariant 0 <= rest <= rank and rest == rank - ranks_before_part(@puzzle, group, part)

    ways = @count_with_first(group, part)
    if rest < ways {
      spec split = Split {
        first: part,
        first_rank: rest % @mouthfuls[part],
        others_rank: rest / @mouthfuls[part],
      }

      proof one_split_for_a_rank(@puzzle, group, split)
      proof taking_a_part_out(group, part)
      @add_mouthful(edit found, host, part, rest % @mouthfuls[part])
      @fill_belly(edit found, host, group ^ part, rest / @mouthfuls[part])
      return
    }

    rest -= ways
    part = (part - 1) & group
  }
}

fn Census.add_mouthful(self, edit found: Nesting, host: Fish, group: Group, rank: Int) {
  proved require found.size() == @size and is_ready(found, host, group)
  proved require group < @bellies.size and 0 <= rank < mouthful_ways(@puzzle, group)
  claim found.size() == @size
  claim every fish in 0..@size {
    found.hosts[fish]
      == if is_in(group, fish) {
        some(host_in_mouthful(@puzzle, host, group, rank, fish))
      } else {
        (old found).hosts[fish]
      }
  }

  claim terminates
  claim never panics except ["deep recursion"]
  decreases (group, 0)

  var rest = rank
  for outer in 1..@size {
    invariant 0 <= rest <= rank and rest == rank - ranks_before_outer(@puzzle, group, outer)

    if not @can_be_outer(outer, group) { continue }
    eaten = group ^ only(outer)
    if rest < @bellies[eaten] {
      proof one_outer_for_a_rank(@puzzle, group, rank, outer)
      proof taking_a_fish_out(group, outer)
      proof an_empty_belly_holds_nobody(found, outer, host)
      found.move(outer, host)
      @fill_belly(edit found, outer, eaten, rest)
      return
    }

    rest -= @bellies[eaten]
  }
}

// How many nestings fit before any question, after the first, after the second and so on.
pub fn countdown(size: Size, clues: [Clue]) -> List<Int> {
  claim result.size == clues.size + 1
  claim every asked, count in result { is_count(count, Nesting(size), clues[..asked]) }

  List.filled_by(clues.size + 1, asked => count_fitting(Nesting(size), clues[..asked]))
}

pub fn count_fitting(drawing: Nesting, clues: [Clue]) -> Int {
  claim is_count(result, drawing, clues)

  census = Census.finishing(drawing, clues)
  count = census.count()
  proof count_is_exact(census)
  count
}

// Whether some way of finishing the drawing fits all the clues at once.
pub fn can_finish(drawing: Nesting, clues: [Clue]) -> Bool {
  require drawing.size() <= most_fish
  claim result == any nesting: Nesting { fits(nesting, drawing, clues) }

  count_fitting(drawing, clues) > 0
}

// Whether the clues allow one nesting, and no other.
pub fn has_one_fit(size: Size, clues: [Clue]) -> Bool {
  claim result
    == (is_settled(size, clues) and any nesting: Nesting { is_possible(nesting, size, clues) })

  count_fitting(Nesting(size), clues) == 1
}
