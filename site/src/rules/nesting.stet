// Who is inside whom. Both the hidden dinner and the player's drawing of it are a Nesting.
import json { Json }

// A fish is known by its number, and the outermost one is number 0.
pub type Fish = Size
pub const swallower: Fish = 0

// A fish's host is the one that it sits directly inside. A belly is just the fish that share a
// host, so there's no order among neighbors for anyone to get wrong.
pub type Nesting { pub readonly hosts: List<Fish?>, pub readonly depths: List<Size> }
  claim @hosts.size > 0 and @depths.size == @hosts.size
  claim @hosts[swallower] is none
  // Each fish is deeper than its host, so no chain of bellies can come round in a circle.
  claim every fish in 0..@hosts.size {
    match @hosts[fish] {
      some(host) => host < @hosts.size and @depths[fish] == @depths[host] + 1
      none => @depths[fish] == 0
    }
  }

// A fish directly inside a certain host.
pub data Placement { fish: Fish, host: Fish }

pub Placement is Json

// What "is or contains" means: `outer` is `inner`, or its host, or its host's host, and so on.
pub spec fn encloses(nesting: Nesting, outer: Int, inner: Int) -> Bool {
  require 0 <= inner < nesting.hosts.size
  claim if result and outer != inner {
    0 <= outer < nesting.hosts.size and nesting.depths[outer] < nesting.depths[inner]
  }

  decreases nesting.depths[inner]

  outer == inner or (nesting.hosts[inner] is some(host) and encloses(nesting, outer, host))
}

pub proof fn enclosing_is_transitive(nesting: Nesting, outer: Fish, middle: Fish, inner: Fish) {
  require middle < nesting.size() and inner < nesting.size()
  require encloses(nesting, outer, middle) and encloses(nesting, middle, inner)
  claim encloses(nesting, outer, inner)
  decreases nesting.depths[inner]

  if middle != inner and nesting.hosts[inner] is some(host) {
    enclosing_is_transitive(nesting, outer, middle, host)
  }
}

// There's a fish at each depth on the way down to this one, so no depth can overflow.
proof fn depth_is_below_size(nesting: Nesting, fish: Fish) {
  require fish < nesting.size()
  claim nesting.depths[fish] < nesting.depths.count(depth => depth <= nesting.depths[fish])
  decreases nesting.depths[fish]

  if nesting.hosts[fish] is some(host) { depth_is_below_size(nesting, host) }
}

pub proof fn an_empty_belly_holds_nobody(nesting: Nesting, outer: Fish, inner: Fish) {
  require inner < nesting.size() and every host in nesting.hosts { host != outer }
  claim encloses(nesting, outer, inner) == (outer == inner)
  decreases nesting.depths[inner]

  if nesting.hosts[inner] is some(host) { an_empty_belly_holds_nobody(nesting, outer, host) }
}

// The depths follow from the hosts, so they never make two nestings differ.
pub proof fn hosts_settle_a_nesting(one: Nesting, other: Nesting) {
  require one.hosts == other.hosts
  claim one == other

  prove every fish in 0..one.size() { one.depths[fish] == other.depths[fish] } by {
    hosts_settle_a_depth(one, other, fish)
  }
}

proof fn hosts_settle_a_depth(one: Nesting, other: Nesting, fish: Fish) {
  require one.hosts == other.hosts and fish < one.size()
  claim one.depths[fish] == other.depths[fish]
  decreases one.depths[fish]

  if one.hosts[fish] is some(host) { hosts_settle_a_depth(one, other, host) }
}

// To finish a drawing is to put each fish in open water inside some fish, and move nothing else.
pub spec fn finishes(finished: Nesting, drawing: Nesting) -> Bool {
  finished.size() == drawing.size()
    and finished.is_complete()
    and every fish, host in drawing.hosts { host is none or finished.hosts[fish] == host }
}

// Makes a sea in which nobody has swallowed anybody.
pub fn Nesting.new(size: Size) -> Nesting {
  require size > 0
  claim result.size() == size and every host in result.hosts { host is none }

  Nesting { hosts: List.filled(size, none), depths: List.filled(size, 0) }
}

pub fn Nesting.size(self) -> Size { @hosts.size }

// Whether every fish but the swallower sits inside another.
pub fn Nesting.is_complete(self) -> Bool {
  claim result == every fish in 1..@size() { @hosts[fish] is not none }

  @hosts[1..].all(host => host is not none)
}

pub fn Nesting.everyone(self) -> List<Fish> { List.filled_by(@size(), fish => fish) }

// Lists everyone, with each fish somewhere after its host.
pub fn Nesting.outermost_first(self) -> List<Fish> {
  claim is_permutation(result, @everyone())
  claim every later in 0..result.size {
    every earlier in 0..later { not encloses(self, result[later], result[earlier]) }
  }

  @everyone().sorted_by(fish => @depths[fish])
}

// The fish that sit directly inside `host`.
pub fn Nesting.belly(self, host: Fish) -> List<Fish> {
  @everyone().filter(fish => @hosts[fish] == host)
}

// The fish that have yet to be put inside anyone, which leaves out the swallower.
pub fn Nesting.loose(self) -> List<Fish> {
  @everyone().filter(fish => fish != swallower and @hosts[fish] is none)
}

// Whether `outer` is `inner` or contains it, however deeply.
pub fn Nesting.holds(self, outer: Fish, inner: Fish) -> Bool {
  require inner < @size()
  claim result == encloses(self, outer, inner)

  var fish = inner
  while fish != outer {
    decreases @depths[fish]

    fish = @hosts[fish] else return false
  }

  true
}

// The fish whose piece of a drawing this one is in: the swallower, or one in open water.
pub fn Nesting.outermost(self, inner: Fish) -> Fish {
  require inner < @size()
  claim result < @size() and @hosts[result] is none and encloses(self, result, inner)
  claim terminates
  decreases @depths[inner]

  if @hosts[inner] is some(host) { @outermost(host) } else { inner }
}

// The naturalist's answer: the innermost fish that is or contains both. It's none if no fish does,
// as in a drawing that's still in pieces.
pub fn Nesting.innermost(self, first: Fish, second: Fish) -> Fish? {
  require first < @size() and second < @size()
  claim if result is some(found) {
    found < @size() and encloses(self, found, first) and encloses(self, found, second)
  }

  claim every other in 0..@size() {
    if encloses(self, other, first) and encloses(self, other, second) {
      result is some(found) and encloses(self, other, found)
    }
  }

  var fish = first
  while not @holds(fish, second) {
    invariant every other in 0..@size() {
      if encloses(self, other, first) and encloses(self, other, second) {
        encloses(self, other, fish)
      }
    }

    decreases @depths[fish]

    host = try @hosts[fish]
    proof enclosing_is_transitive(self, host, fish, first)
    fish = host
  }

  fish
}

// Nothing swallows the swallower, and no fish can go inside one that it holds.
pub fn Nesting.can_move(self, fish: Fish, host: Fish?) -> Bool {
  fish != swallower
    and fish < @size()
    and (host is not some(outer) or (outer < @size() and not @holds(fish, outer)))
}

// Whether `outer` holds `inner` already, or could be given the whole piece that `inner` is in.
pub fn Nesting.can_come_to_hold(self, outer: Fish, inner: Fish) -> Bool {
  require inner < @size()

  @holds(outer, inner) or @can_move(@outermost(inner), outer)
}

// Moves a fish, with all that it holds, into a belly, or out into open water if `host` is none.
// Returns false, and changes nothing, if it can't go there.
pub fn Nesting.move(edit self, fish: Fish, host: Fish?) -> ignorable Bool {
  claim result == old @can_move(fish, host) and @size() == old @size()
  claim if result { @hosts[fish] == host } else { identical(self, old self) }
  claim every other in 0..@size() { other == fish or @hosts[other] == (old @hosts)[other] }
  claim never panics

  prove every other in 0..@size() { @depths[other] < @size() } by {
    depth_is_below_size(self, other)
  }

  if not @can_move(fish, host) { return false }
  new_depth = if host is some(outer) { @depths[outer] + 1 } else { 0 }
  shift = Int(new_depth) - @depths[fish]
  depths = List.filled_by(@size(), other => {
    Size(@depths[other] + if @holds(fish, other) { shift } else { 0 })
  })

  @hosts[fish] = host
  @depths = depths
  true
}
