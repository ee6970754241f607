// The poses that fish pass through on their way from one arrangement to another.
import ../rules/coughing { Cough }
import ../rules/nesting { Fish, Nesting, swallower }
import ./anatomy { Belly }
import ./layout { Pose }
import ./packing { Point }

// `progress` runs from 0 to 1. The fish start quickly, and slow down as they arrive.
pub fn between(from: [Pose], to: [Pose], progress: F64) -> List<Pose> {
  require from.size == to.size

  left = 1.0 - progress
  List.filled_by(to.size, fish => blend(from[fish], to[fish], 1.0 - left * left * left))
}

pub fn mouth_of(fish: Fish, pose: Pose) -> Point {
  Point { x: pose.at.x + pose.scale * if fish == swallower { 100.0 } else { 32.0 }, y: pose.at.y }
}

// The host swells, and the fish that it's bringing up shrinks into its mouth with all that it
// holds.
pub fn heave(sea: Nesting, poses: [Pose], cough: Cough) -> List<Pose> {
  mouth = mouth_of(cough.host, poses[cough.host])
  List.filled_by(poses.size, fish => {
    pose = poses[fish]
    if fish == cough.host { return Pose { ..pose, scale: 1.07 * pose.scale } }
    if sea.holds(cough.fish, fish) { Pose { ..pose, at: mouth, scale: 0.04 } } else { pose }
  })
}

fn blend(from: Pose, to: Pose, share: F64) -> Pose {
  Pose {
    at: Point { x: mix(from.at.x, to.at.x, share), y: mix(from.at.y, to.at.y, share) },
    scale: mix(from.scale, to.scale, share),
    belly: Belly {
      width: mix(from.belly.width, to.belly.width, share),
      slack: mix(from.belly.slack, to.belly.slack, share),
      shoulder: mix(from.belly.shoulder, to.belly.shoulder, share),
      depth: mix(from.belly.depth, to.belly.depth, share),
    },
  }
}

fn mix(from: F64, to: F64, share: F64) -> F64 { from * (1.0 - share) + to * share }
