// Finds what's under the pointer.
import ../rules/nesting { Fish, Nesting }
import ./anatomy { build_of }
import ./layout { Pose, Tank }
import ./packing { Extent, Point }

// Converts pixels from the corner of the picture's box to the tank's own units. The tank is as
// large as will fit in that box, and is centered there.
pub fn in_tank(tank: Tank, box: Extent, pixel: Point) -> Point {
  scale = min(box.width / tank.width, box.height / tank.height)
  Point {
    x: tank.width / 2.0 + (pixel.x - box.width / 2.0) / scale,
    y: tank.height / 2.0 + (pixel.y - box.height / 2.0) / scale,
  }
}

// The innermost fish whose body or belly is at a point, or none in open water.
pub fn fish_at(nesting: Nesting, poses: [Pose], point: Point) -> Fish? {
  nesting.outermost_first().last_where(fish => covers(fish, poses[fish], point))
}

fn covers(fish: Fish, pose: Pose, point: Point) -> Bool {
  local = Point { x: (point.x - pose.at.x) / pose.scale, y: (point.y - pose.at.y) / pose.scale }
  build = build_of(fish)
  is_on_body = local.x.abs() < build.width / 2.0 and -build.above < local.y < build.below
  is_on_body or pose.belly.surrounds(fish, local)
}
