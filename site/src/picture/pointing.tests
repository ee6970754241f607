import ../rules/dinner { Dinner, DinnerNumber, Meal }
import ./layout { arrange, no_room }

test "a fish is found at its middle and at the bottom of its belly, and its host just below that" (
  meal: Meal,
  number: DinnerNumber,
  tank: Tank,
) {
  dealt = Dinner { meal, number }.deal()
  poses = arrange(dealt, tank, no_room)
  for fish, pose in poses {
    expect fish_at(dealt, poses, pose.at) == fish
    if pose.belly.depth == 0.0 { continue }
    bottom = pose.at.y + pose.belly.depth * pose.scale
    expect fish_at(dealt, poses, Point { x: pose.at.x, y: bottom - 1.0 }) == fish
    expect fish_at(dealt, poses, Point { x: pose.at.x, y: bottom + 1.0 }) == dealt.hosts[fish]

    // A belly is round, so the corner of its box isn't in it.
    corner = Point { x: pose.at.x + pose.belly.width * pose.scale / 2.0 - 2.0, y: bottom - 2.0 }
    expect fish_at(dealt, poses, corner) != fish
  }
}

test "a box of another shape has spare room on both sides of the tank" {
  corner = Point { x: 0.0, y: 0.0 }
  expect in_tank(:wide, Extent { width: 680.0, height: 310.0 }, Point { x: 100.0, y: 0.0 })
    == corner
  expect in_tank(:wide, Extent { width: 480.0, height: 410.0 }, Point { x: 0.0, y: 50.0 }) == corner
}
