// The measurements of a fish and of the belly that hangs under it, as a real black swallower's
// does. They're all from the middle of the fish, before it's scaled to fit the tank.
import ../rules/nesting { Fish, swallower }
import ./packing { Extent, Point }

// The room that a fish takes up by itself. `below` includes its name.
pub data Build { width: F64, above: F64, below: F64, neck: F64 }

pub fn build_of(fish: Fish) -> Build {
  if fish == swallower {
    return Build { width: 260.0, above: 58.0, below: 62.0, neck: 56.0 }
  }

  Build { width: 126.0, above: 34.0, below: 52.0, neck: 14.0 }
}

// The room between a belly's wall and what it holds, and between it and its neighbors.
const lining = 9.0
pub const clearance = 4.0

// A belly's contents begin at `shoulder`, and it hangs down to `depth`. `slack` is the part of its
// width, on each side, that's only there to make it round. An empty belly is all zeros.
pub data Belly { width: F64 = 0.0, slack: F64 = 0.0, shoulder: F64 = 0.0, depth: F64 = 0.0 }

// `narrowest` is the width of the narrowest thing in it, and `plumpness` is its slack for each unit
// of height. Things that lie side by side reach into its corners, so it droops to clear them.
pub fn belly_around(fish: Fish, contents: Extent, narrowest: F64, plumpness: F64) -> Belly {
  if contents.width == 0.0 { return Belly {} }
  slack = plumpness * contents.height
  droop = 5.0 + (0.045 + 0.2 * plumpness) * (contents.width - narrowest)
  shoulder = build_of(fish).below + droop
  depth = shoulder + contents.height + lining + droop
  Belly { width: contents.width + 2.0 * (lining + slack), slack, shoulder, depth }
}

// A cubic Bézier curve.
pub data Curve { from: Point, pull: Point, push: Point, to: Point }

fn Curve.at(self, t: F64) -> Point {
  u = 1.0 - t
  (a, b, c, d) = (u * u * u, 3.0 * u * u * t, 3.0 * u * t * t, t * t * t)
  Point {
    x: a * @from.x + b * @pull.x + c * @push.x + d * @to.x,
    y: a * @from.y + b * @pull.y + c * @push.y + d * @to.y,
  }
}

// The right half of a belly's wall, from the fish down to the lowest point. The left is its mirror.
pub fn Belly.wall(self, fish: Fish) -> [Curve; 3] {
  half = @width / 2.0
  neck = min(build_of(fish).neck, half)
  room = @depth - @shoulder
  hip = Point { x: half, y: @shoulder + min(0.55 * room, 44.0 + 3.0 * @slack) }
  knee = Point { x: half, y: @depth - min(0.45 * room, 75.0 + 3.0 * @slack) }
  swell = Curve {
    from: Point { x: neck, y: 0.0 },
    pull: Point { x: neck + 0.35 * (half - neck), y: 0.55 * @shoulder },
    push: Point { x: half, y: 0.3 * @shoulder },
    to: hip,
  }

  sag = Curve {
    from: knee,
    pull: Point { x: half, y: @depth - 0.08 * (@depth - knee.y) - 0.3 * @slack },
    push: Point { x: 0.75 * half - 0.4 * @slack, y: @depth },
    to: Point { x: 0.0, y: @depth },
  }

  [swell, Curve { from: hip, pull: hip, push: knee, to: knee }, sag]
}

// Whether the wall, at this point's height, is further from the middle than the point is.
pub fn Belly.surrounds(self, fish: Fish, point: Point) -> Bool {
  if not 0.0 < point.y < @depth { return false }
  wall = @wall(fish)
  curve = wall.first_where(it => point.y <= it.to.y) else return false

  // Each curve only goes downward, so halving finds the place.
  var low = 0.0, high = 1.0
  for _ in 0..16 {
    middle = (low + high) / 2.0
    if curve.at(middle).y < point.y { low = middle } else { high = middle }
  }

  point.x.abs() < curve.at(low).x
}

// The whole wall, as an SVG path.
pub fn Belly.outline(self, fish: Fish) -> Text {
  wall = @wall(fish)
  var path = "M{written(wall[0].from, 1.0)}"
  for curve in wall {
    path += "C{written(curve.pull, 1.0)} {written(curve.push, 1.0)} {written(curve.to, 1.0)}"
  }

  for _, curve in reverse wall {
    path += "C{written(curve.push, -1.0)} {written(curve.pull, -1.0)} {written(curve.from, -1.0)}"
  }

  path + "Z"
}

fn written(point: Point, side: F64) -> Text {
  "{(side * point.x).to_fixed(1)} {point.y.to_fixed(1)}"
}
