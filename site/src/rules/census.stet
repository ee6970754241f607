// Counts the nestings that fit some clues, and finds any one of them by its place in that count.
//
// A banquet has 13^11 nestings, which is far too many to try. But call a fish and all that it holds
// a "mouthful". A nesting fits a clue exactly when each of its mouthfuls has the clue's answer if,
// and only if, it has both of the fish that were named. So whether a group of victims may be a
// mouthful doesn't depend on how the rest is arranged, and there are at most 2^12 groups to count.
import ./clues { Clue }
import ./nesting { Fish, Nesting, swallower }

pub const most_fish = 13

// A set of victims, with one bit for each.
type Group = u16

// Both lists have an entry for each group. One says in how many ways it can be a single mouthful,
// and the other in how many ways it can fill a belly, as any number of mouthfuls.
pub type Census { size: Size, mouthfuls: List<Int>, bellies: List<Int> }

pub fn Census.new(size: Size, clues: [Clue]) -> Census {
  require 0 < size <= most_fish

  // The empty group fills a belly in one way. Each other group builds on its own subsets, which
  // have smaller numbers.
  var census = Census { size, mouthfuls: [0], bellies: [1] }
  for group in 1..=all_victims(size) {
    census.mouthfuls.push(if fits(group, clues) { census.count_mouthfuls(group) } else { 0 })
    census.bellies.push(census.count_bellies(group))
  }

  census
}

pub fn Census.count(self) -> Int { @bellies[all_victims(@size)] }

// Each rank gives a different one of the nestings that fit.
pub fn Census.nesting_at(self, rank: Int) -> Nesting {
  require 0 <= rank < @count()

  var found = Nesting(@size)
  @fill_belly(edit found, swallower, all_victims(@size), rank)
  found
}

fn all_victims(size: Size) -> Group { (Group(1) << (size - 1)) - 1 }

fn only(fish: Fish) -> Group {
  if fish == swallower { 0 } else { Group(1) << (fish - 1) }
}

fn has(group: Group, fish: Fish) -> Bool { group & only(fish) != 0 }

fn fits(group: Group, clues: [Clue]) -> Bool {
  clues.all(clue => {
    has_both = has(group, clue.question.first) and has(group, clue.question.second)
    has(group, clue.answer) == has_both
  })
}

// Any member can be the outer fish, with the others in its belly.
fn Census.count_mouthfuls(self, group: Group) -> Int {
  var total = 0
  for outer in 1..@size {
    if has(group, outer) { total += @bellies[group ^ only(outer)] }
  }

  total
}

fn Census.count_bellies(self, group: Group) -> Int {
  var total = 0, part = group
  while part != 0 {
    total += @count_with_first(group, part)
    part = (part - 1) & group
  }

  total
}

// The ways to fill a belly with `group` in which `part` is the first mouthful. Neighbors have no
// order, so to count each belly once, the first is always the one with the lowest-numbered fish.
fn Census.count_with_first(self, group: Group, part: Group) -> Int {
  lowest = group ^ (group & (group - 1))
  if part & lowest == 0 { 0 } else { @mouthfuls[part] * @bellies[group ^ part] }
}

// These two go through the same choices as the counts do, and stop at the one that `rank` falls in.
fn Census.fill_belly(self, edit found: Nesting, host: Fish, group: Group, rank: Int) {
  var rest = rank, part = group
  while part != 0 {
    ways = @count_with_first(group, part)
    if rest < ways {
      @add_mouthful(edit found, host, part, rest % @mouthfuls[part])
      @fill_belly(edit found, host, group ^ part, rest / @mouthfuls[part])
      return
    }

    rest -= ways
    part = (part - 1) & group
  }
}

fn Census.add_mouthful(self, edit found: Nesting, host: Fish, group: Group, rank: Int) {
  var rest = rank
  for outer in 1..@size {
    if not has(group, outer) { continue }
    eaten = group ^ only(outer)
    if rest < @bellies[eaten] {
      found.move(outer, host)
      @fill_belly(edit found, outer, eaten, rest)
      return
    }

    rest -= @bellies[eaten]
  }
}

// How many nestings fit before any question, after the first, after the second and so on.
pub fn countdown(size: Size, clues: [Clue]) -> List<Int> {
  List.filled_by(clues.size + 1, asked => Census(size, clues[..asked]).count())
}
