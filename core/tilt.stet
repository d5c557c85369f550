// Measures how far the device is tilted from a neutral pose.

import vectors { vec3 }
import ./gravity { Vector }
import ./pose { Orientation }

// In degrees, as the user sees the screen. `right` grows as its right edge dips, and `forward` as
// its top edge tips away. As a vector, its length is the whole angle from neutral, up to 180.
pub data Tilt { right: F64, forward: F64 }

// `neutral` and `up` are unit vectors toward the sky, in the neutral pose and now.
pub fn measure(neutral: Vector, up: Vector, orientation: Orientation) -> Tilt {
  origin = on_screen(neutral, orientation)
  target = on_screen(up, orientation)
  rightward = level_rightward(origin)

  // The sky moves toward the edge that rises, which is opposite the one that dips.
  right = -target.dot(rightward)
  forward = -target.dot(origin.cross(rightward))
  angle = right.hypot(forward).atan2(target.dot(origin)).to_degrees()
  heading = forward.atan2(right)
  Tilt { right: angle * heading.cos(), forward: angle * heading.sin() }
}

// From the device's axes to those of what the screen shows.
fn on_screen(vector: Vector, orientation: Orientation) -> Vector {
  match orientation {
    :portrait => vector
    :landscape_left => vec3(-vector.y, vector.x, vector.z)
    :upside_down => vec3(-vector.x, -vector.y, vector.z)
    :landscape_right => vec3(vector.y, -vector.x, vector.z)
  }
}

// The level direction that's nearest to the screen's right. If that edge points mostly up or down,
// as when its user lies on their side, it's the one at a right angle to the screen's top.
fn level_rightward(up: Vector) -> Vector {
  direction = if up.x.abs() < 0.9 {
    vec3(1.0, 0.0, 0.0) - up * up.x
  } else {
    vec3(0.0, 1.0, 0.0).cross(up)
  }

  direction / direction.length()
}
