// Keeps the pose that the user chose as the same physical pose, whatever correction is in use.

import vectors { vec3 }
import ./correction { Correction, convert }
import ./gravity { Reading, Vector, is_capped, standard_gravity }

// Gravity in that pose, under the correction that was in use then. An offset bends a weak reading
// more than a strong one, so `strength` matters. It's none if the cap on gravity hid it.
pub type Neutral { up: Vector, strength: F64?, correction: Correction }

pub fn Neutral.new(gravity: Vector, correction: Correction, latest: Reading?) -> Neutral {
  strength: F64? = if not is_capped(gravity) {
    gravity.length()
  } else if latest is some(reading) and reading.gravity == gravity {
    reading.strength()
  } else {
    none
  }

  Neutral { up: gravity / gravity.length(), strength, correction }
}

// The direction of the sky in that pose under this correction, as a unit vector.
pub fn Neutral.up_under(self, correction: Correction) -> Vector {
  if correction == @correction { return @up }
  gravity = match @strength {
    some(strength) => convert(@up * strength, @correction, correction)
    none => @one_g_under(correction)
  }

  // If the correction cancels all of it, the device has no tilt to measure in that pose.
  gravity.normalize() else @up
}

// Of all the strengths that it may have had, takes the one that this correction makes 1 g.
fn Neutral.one_g_under(self, correction: Correction) -> Vector {
  start = convert(vec3(0.0, 0.0, 0.0), @correction, correction)
  direction = (convert(@up, @correction, correction) - start).normalize_or_zero()
  across = start - direction * start.dot(direction)
  across + direction * (standard_gravity * standard_gravity - across.length_squared()).sqrt()
}
