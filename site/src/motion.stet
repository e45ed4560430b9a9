// How the picture catches up with the pot. The rules never wait for it.
import math { tau }
import ./pot { Pot }
import ./shape { Pose, resting_pose }

pub const letters_a_second = 11.0
const radians_a_second = 0.55
const seconds_to_fall = 0.9

pub fn advanced(pose: Pose, pot: Pot, seconds: F64) -> Pose {
  rest = resting_pose(pot)

  // The coil is laid faster if the player is well ahead of it.
  pace = max(letters_a_second, rest.laid - pose.laid)
  laid = min(pose.laid + pace * seconds, rest.laid)
  falling = if laid == rest.laid {
    seconds / seconds_to_fall * (0.4 + 2.0 * pose.slump)
  } else {
    0.0
  }

  slump = min(pose.slump + falling, rest.slump)

  // The wheel turns clockwise, which brings the words past in reading order.
  spin = (pose.spin - radians_a_second * seconds * (1.0 - slump)).floor_mod(tau)
  Pose { spin, laid, slump }
}
