// How the contents of a belly come apart into mouthfuls. Nothing here runs.
import ../groups {
  Group, is_in, is_part_of, members_of_part, members_settle_a_group, most_fish, only,
  taking_a_fish_out, taking_a_part_out,
}
import ./mouthfuls { mouthful }
import ../nesting { Fish, Nesting, encloses }

// Whether a group is made of whole mouthfuls, all directly inside `host`. They needn't be all of
// its belly.
pub spec fn is_in_belly(nesting: Nesting, host: Fish, group: Group) -> Bool {
  nesting.size() <= most_fish
    and not is_in(group, host)
    and (every fish in nesting.size()..17 { not is_in(group, fish) })
    and every fish, place in nesting.hosts {
      if is_in(group, fish) {
        place is some(eater) and (eater == host or is_in(group, eater))
      } else {
        place is not some(eater) or not is_in(group, eater)
      }
    }
}

// The fish directly inside `host` whose mouthful has `fish`.
pub spec fn outer_of(nesting: Nesting, host: Fish, group: Group, fish: Fish) -> Fish {
  require is_in_belly(nesting, host, group) and is_in(group, fish)
  claim is_in(group, result) and result < nesting.size() and nesting.hosts[result] == host
  claim every outer in 0..nesting.size() {
    if nesting.hosts[outer] == host { encloses(nesting, outer, fish) == (outer == result) }
  }

  decreases nesting.depths[fish]

  if nesting.hosts[fish] is some(eater) and eater != host {
    outer_of(nesting, host, group, eater)
  } else {
    fish
  }
}

// Taking one mouthful out of a belly leaves whole mouthfuls.
pub proof fn taking_a_mouthful_out(nesting: Nesting, host: Fish, group: Group, outer: Fish) {
  require is_in_belly(nesting, host, group) and is_in(group, outer) and nesting.hosts[outer] == host
  claim is_part_of(mouthful(nesting, outer), group) and is_in(mouthful(nesting, outer), outer)
  claim is_in_belly(nesting, host, group ^ mouthful(nesting, outer))

  prove every fish in 0..nesting.size() {
    if encloses(nesting, outer, fish) { is_in(group, fish) }
  } by {
    prey_is_in_too(nesting, host, group, outer, fish)
  }

  members_of_part(mouthful(nesting, outer), group)
  taking_a_part_out(group, mouthful(nesting, outer))
}

proof fn prey_is_in_too(nesting: Nesting, host: Fish, group: Group, outer: Fish, fish: Fish) {
  require is_in_belly(nesting, host, group) and is_in(group, outer) and fish < nesting.size()
  claim if encloses(nesting, outer, fish) { is_in(group, fish) }
  decreases nesting.depths[fish]

  if nesting.hosts[fish] is some(eater) { prey_is_in_too(nesting, host, group, outer, eater) }
}

// A mouthful without its outermost fish is that fish's belly.
pub proof fn opening_a_mouthful(nesting: Nesting, outer: Fish) {
  require 0 < outer < nesting.size() <= most_fish
  claim is_in_belly(nesting, outer, mouthful(nesting, outer) ^ only(outer))

  taking_a_fish_out(mouthful(nesting, outer), outer)
}

// A group in a belly is a single mouthful if only one of its fish is directly inside the host.
pub proof fn one_outer_makes_a_mouthful(nesting: Nesting, host: Fish, group: Group, outer: Fish) {
  require is_in_belly(nesting, host, group) and is_in(group, outer)
  require every fish, place in nesting.hosts {
    if is_in(group, fish) { (place == host) == (fish == outer) }
  }

  claim mouthful(nesting, outer) == group

  prove every fish in 0..nesting.size() {
    encloses(nesting, outer, fish) == is_in(group, fish)
  } by {
    prey_is_in_too(nesting, host, group, outer, fish)
    if is_in(group, fish) { prove outer_of(nesting, host, group, fish) == outer }
  }

  members_settle_a_group(mouthful(nesting, outer), group)
}
