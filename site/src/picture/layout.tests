import ../rules/dinner { Dinner, DinnerNumber, Meal }
import ../rules/nesting { nested }
import ./anatomy { Curve }

const room = Extent { width: 240.0, height: 130.0 }

fn along(curve: Curve, t: F64) -> Point {
  u = 1.0 - t
  (a, b, c, d) = (u * u * u, 3.0 * u * u * t, 3.0 * u * t * t, t * t * t)
  Point {
    x: a * curve.from.x + b * curve.pull.x + c * curve.push.x + d * curve.to.x,
    y: a * curve.from.y + b * curve.pull.y + c * curve.push.y + d * curve.to.y,
  }
}

// Points on the right half of a belly's wall, measured from its fish.
fn wall_points(fish: Fish, pose: Pose) -> List<Point> {
  if pose.belly.width == 0.0 { return [] }
  pose.belly.wall(fish)
    .flat_map(curve => List.filled_by(13, step => along(curve, F64(step) / 12.0)))
}

// A point is in the belly if a line from it, away from the middle, crosses the wall an odd number
// of times.
fn is_in_belly(point: Point, wall: [Point], pose: Pose) -> Bool {
  (x, y) = ((point.x - pose.at.x).abs() / pose.scale, (point.y - pose.at.y) / pose.scale)
  var is_inside = false
  for index in 1..wall.size {
    (a, b) = (wall[index - 1], wall[index])
    if (a.y > y) != (b.y > y) and x < a.x + (y - a.y) / (b.y - a.y) * (b.x - a.x) {
      is_inside = not is_inside
    }
  }

  is_inside
}

// Points round all that's drawn for a fish: its nose and tail, its name and its belly.
fn edge_points(fish: Fish, pose: Pose) -> List<Point> {
  body: List<Point> = [
    Point { x: 56.0, y: -12.0 },
    Point { x: 20.0, y: -30.0 },
    Point { x: 48.0, y: 48.0 },
  ]
  (body + wall_points(fish, pose)).flat_map(point => {
    [-1.0, 1.0].map(side => Point {
      x: pose.at.x + side * point.x * pose.scale,
      y: pose.at.y + point.y * pose.scale,
    })
  })
}

fn expect_true_picture(nesting: Nesting, tank: Tank) {
  poses = arrange(nesting, tank, room)
  expect poses.size == nesting.size()
  for inner, pose in poses {
    edge = edge_points(inner, pose)
    expect edge.all(point => 0.0 <= point.x <= tank.width and 0.0 <= point.y <= tank.height)
    for outer, outer_pose in poses {
      if nesting.holds(inner, outer) { continue }
      wall = wall_points(outer, outer_pose)
      expect edge.all(point => is_in_belly(point, wall, outer_pose) == nesting.holds(outer, inner))
      (dx, dy) = ((pose.at.x - outer_pose.at.x).abs(), (pose.at.y - outer_pose.at.y).abs())
      expect dx >= 120.0 * pose.scale or dy >= 80.0 * pose.scale
    }
  }
}

type AnyFish = Fish where it <= 12

test "a fish is drawn in just the bellies that hold it, in the tank and clear of the others" (
  meal: Meal,
  number: DinnerNumber,
  moves: List<(AnyFish, AnyFish?)>,
  tank: Tank,
) {
  var drawing = Dinner { meal, number }.deal()
  for (fish, host) in moves { drawing.move(fish, host) }
  expect_true_picture(drawing, tank)
}

test "so it is for an empty drawing, the longest chain and the fullest belly" {
  for tank in Tank.all {
    expect_true_picture(Nesting(13), tank)
    expect_true_picture(nested([0, 1, 2, 3, 4, 5, 6, 7, 8, 9, 10, 11]), tank)
    expect_true_picture(nested([0; 12]), tank)
    expect_true_picture(nested([0, 1, 1, 1, 1, 1, 1, 1, 1, 1, 1, 1]), tank)
  }
}

test "a fish in the corner of a wide belly doesn't poke through it" {
  var drawing = Dinner { meal: :banquet, number: 2 }.deal()
  drawing.move(12, 2)
  expect_true_picture(drawing, :wide)
  expect_true_picture(nested([0, 0, 10, 6, 1, 1, 1, 0, 0, 0, 4, 5]), :wide)
  expect_true_picture(nested([7, 0, 7, 0, 0, 0, 9, 4, 0, 0, 8, 9]), :wide)
}

test "a loose fish stays on its side of the swallower while the others are moved" {
  var drawing = Nesting(7)
  for fish in [4, 5] {
    drawing.move(Size(fish), 2)
    poses = arrange(drawing, :wide, room)
    expect poses[3].at.x < poses[0].at.x < poses[6].at.x
  }
}
