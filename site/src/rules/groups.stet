// Sets of victims, with one bit for each. The lemmas say what the bits mean in terms of fish.
import ./nesting { Fish, swallower }

pub const most_fish = 13

pub type Group = u16

// The swallower is in no group.
pub spec fn is_in(group: Group, fish: Int) -> Bool {
  opaque

  claim if result { 1 <= fish <= 16 and group != 0 }

  1 <= fish <= 16 and (group >> (fish - 1)) & 1 == 1
}

pub spec fn is_part_of(part: Group, group: Group) -> Bool { part & group == part }

pub fn all_victims(size: Size) -> Group {
  require 0 < size <= most_fish
  claim every fish in 0..17 { is_in(result, fish) == (0 < fish < size) }

  (Group(1) << (size - 1)) - 1
}

pub fn only(fish: Fish) -> Group {
  require fish < most_fish
  claim every other in 0..17 {
    is_in(result, other) == (other == fish and fish != swallower)
  }

  if fish == swallower { 0 } else { Group(1) << (fish - 1) }
}

pub fn has(group: Group, fish: Fish) -> Bool {
  require fish < most_fish
  claim result == is_in(group, fish)

  group & only(fish) != 0
}

// The lowest-numbered fish of a group.
pub spec fn lowest_of(group: Group) -> Fish {
  opaque

  require group != 0
  claim is_in(group, result)

  group.trailing_zeros() + 1
}

pub fn has_lowest_of(part: Group, group: Group) -> Bool {
  require group != 0
  claim result == is_in(part, lowest_of(group))

  part & (group ^ (group & (group - 1))) != 0
}

// The fish that are in just one of two groups. Joining and taking away are both done this way.
pub proof fn members_of_difference(one: Group, other: Group) {
  claim every fish in 0..17 {
    is_in(one ^ other, fish) == (is_in(one, fish) != is_in(other, fish))
  }
}

pub proof fn taking_a_fish_out(group: Group, fish: Fish) {
  require is_in(group, fish) and fish < most_fish
  claim group ^ only(fish) < group
  claim every other in 0..17 {
    is_in(group ^ only(fish), other) == (is_in(group, other) and other != fish)
  }
}

pub proof fn taking_a_part_out(group: Group, part: Group) {
  require is_part_of(part, group) and part != 0
  claim group ^ part < group and part <= group
  claim every fish in 0..17 { is_in(group, fish) or not is_in(part, fish) }
  claim every fish in 0..17 {
    is_in(group ^ part, fish) == (is_in(group, fish) and not is_in(part, fish))
  }
}

pub proof fn members_of_part(part: Group, group: Group) {
  claim is_part_of(part, group)
    == every fish in 0..17 { is_in(group, fish) or not is_in(part, fish) }
}

pub proof fn members_settle_a_group(one: Group, other: Group) {
  require every fish in 0..17 { is_in(one, fish) == is_in(other, fish) }
  claim one == other
}
