// Works out where each fish of a nesting goes in the tank.
import ../rules/nesting { Fish, Nesting, swallower }
import ./anatomy { Belly, belly_around, build_of, clearance }
import ./packing { Extent, Point, pack }

// The picture is scaled to fit its box on the page, so there's one shape for each way of holding a
// screen. The width and height are those of its viewBox.
pub table Tank | width: F64 | height: F64 {
  wide         | 960.0      | 620.0
  tall         | 440.0      | 580.0
}

pub data Pose { at: Point, scale: F64, belly: Belly }

const margin = 10.0
const largest_scale = 1.3

// How a belly's contents are packed, and how round it is.
type Figure { aspect: F64, plumpness: F64 }

// How the loose fish are packed, and how far apart.
type Spread { aspect: F64, gap: F64 }

// Bellies and loose fish are tried in all of these shapes. The earlier ones win a tie.
const figures = [0.16, 0.1, 0.05, 0.0].flat_map(plumpness => {
  [2.4, 4.0, 1.2, 0.6, 0.3].map(aspect => Figure { aspect, plumpness })
})

const spreads = [40.0, 16.0, 0.0].flat_map(gap => {
  [0.3, 0.6, 1.0, 1.6, 2.6, 5.0].map(aspect => Spread { aspect, gap })
})

// Some fish that have been placed, measured from the middle of their top edge.
type Shoal { extent: Extent, members: List<Member> = [] }
type Member { fish: Fish, at: Point, belly: Belly }

// Returns a pose for each fish. `spare_room` is how much of the swallower's belly shows if it's
// empty, so that there's somewhere to put the first fish.
pub fn arrange(nesting: Nesting, tank: Tank, spare_room: Extent) -> List<Pose> {
  best = best_shoal(nesting, tank, spare_room)
  scale = scale_for(best, tank)
  top = (tank.height - scale * best.extent.height) / 2.0
  best.members.sorted_by(member => member.fish).map(member => {
    at = Point { x: tank.width / 2.0 + scale * member.at.x, y: top + scale * member.at.y }
    Pose { at, scale, belly: member.belly }
  })
}

pub const no_room = Extent { width: 0.0, height: 0.0 }

// The best shapes are those that draw the fish largest, though round bellies and some water between
// the loose fish are each worth a little.
fn best_shoal(nesting: Nesting, tank: Tank, spare_room: Extent) -> Shoal {
  // A fish keeps to its own side, so that it's where the player last saw it.
  on_left = nesting.loose().count(fish => fish <= nesting.size() / 2)
  var best = Shoal { extent: no_room }, best_merit = 0.0
  for figure in figures {
    host = mouthful(nesting, swallower, figure, spare_room)
    loose = nesting.loose().map(fish => mouthful(nesting, fish, figure, no_room))
    for spread in spreads {
      shoal = surround(host, loose.map(it => it.padded(spread.gap)), on_left, tank, spread.aspect)
      merit = scale_for(shoal, tank) * (1.0 + 0.8 * figure.plumpness + 0.002 * spread.gap)
      if merit > best_merit { (best, best_merit) = (shoal, merit) }
    }
  }

  best
}

fn scale_for(shoal: Shoal, tank: Tank) -> F64 {
  across = (tank.width - 2.0 * margin) / shoal.extent.width
  down = (tank.height - 2.0 * margin) / shoal.extent.height
  min(largest_scale, min(across, down))
}

// Places a fish, with all that it holds in a belly beneath it.
fn mouthful(nesting: Nesting, fish: Fish, figure: Figure, spare_room: Extent) -> Shoal {
  eaten = nesting.belly(fish).map(victim => mouthful(nesting, victim, figure, no_room))
  contents = gather(eaten, figure.aspect)
  room = if eaten.is_empty() { spare_room } else { contents.extent }
  narrowest = eaten.map(shoal => shoal.extent.width).min() else 0.0
  belly = belly_around(fish, room, narrowest, figure.plumpness)
  build = build_of(fish)
  width = max(build.width, belly.width + 2.0 * clearance)
  height = build.above + max(build.below, belly.depth + clearance)

  var shoal = Shoal { extent: Extent { width, height } }
  shoal.members.push(Member { fish, at: Point { x: 0.0, y: build.above }, belly })
  shoal.add(contents, 0.0, build.above + belly.shoulder)
  shoal
}

fn gather(shoals: [Shoal], aspect: F64) -> Shoal {
  packed = pack(shoals.map(shoal => shoal.extent), aspect)
  var whole = Shoal { extent: packed.extent }
  for index, top in packed.tops { whole.add(shoals[index], top.x, top.y) }
  whole
}

// The loose fish swim on both sides of the swallower in a wide tank, and under it in a tall one.
fn surround(host: Shoal, loose: [Shoal], on_left: Size, tank: Tank, aspect: F64) -> Shoal {
  if tank == :tall { return stack([host, gather(loose, aspect)]) }
  line_up([gather(loose[..on_left], aspect), host, gather(loose[on_left..], aspect)])
}

fn stack(shoals: [Shoal]) -> Shoal {
  var whole = Shoal { extent: no_room }
  for shoal in shoals {
    whole.add(shoal, 0.0, whole.extent.height)
    whole.extent.width = max(whole.extent.width, shoal.extent.width)
    whole.extent.height += shoal.extent.height
  }

  whole
}

fn line_up(shoals: [Shoal]) -> Shoal {
  width = shoals.sum(shoal => shoal.extent.width)
  height = shoals.map(shoal => shoal.extent.height).max() else 0.0
  var whole = Shoal { extent: Extent { width, height } }, left = -width / 2.0
  for shoal in shoals {
    whole.add(shoal, left + shoal.extent.width / 2.0, (height - shoal.extent.height) / 2.0)
    left += shoal.extent.width
  }

  whole
}

fn Shoal.padded(self, gap: F64) -> Shoal {
  var whole = Shoal { extent: Extent { width: @extent.width + gap, height: @extent.height + gap } }
  whole.add(self, 0.0, gap / 2.0)
  whole
}

fn Shoal.add(edit self, other: Shoal, x: F64, y: F64) {
  for member in other.members {
    @members.push(Member { ..member, at: Point { x: member.at.x + x, y: member.at.y + y } })
  }
}
