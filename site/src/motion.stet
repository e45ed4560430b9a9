// How the picture catches up with the pot. The rules never wait for it.
import math { tau }
import ./pot { Pot }
import ./shape { Pose, resting_pose }

pub const letters_a_second = 11.0
const radians_a_second = 0.55
const seconds_to_fall = 0.9
const seconds_to_fire = 2.4

pub fn advanced(pose: Pose, pot: Pot, seconds: F64) -> Pose {
  rest = resting_pose(pot)

  // The coil is laid faster if the player is well ahead of it.
  pace = max(letters_a_second, rest.laid - pose.laid)
  laid = min(pose.laid + pace * seconds, rest.laid)

  // Falling and firing both wait for the last of the coil.
  since_laid = if laid == rest.laid { seconds } else { 0.0 }
  slump = min(pose.slump + since_laid / seconds_to_fall * (0.4 + 2.0 * pose.slump), rest.slump)
  fired = min(pose.fired + since_laid / seconds_to_fire, rest.fired)

  // The wheel turns clockwise, which brings the words past in reading order.
  spin = (pose.spin - radians_a_second * seconds * (1.0 - slump)).floor_mod(tau)
  Pose { spin, laid, slump, fired }
}
