// Waits for the device to settle in an orientation.

import ./gravity { Reading }
import ./pose { Orientation, clear_orientation }
import ./time_near { TimeNearFirst }

const settle_time = 300ms

// How far the device may drift while it settles, in radians. It's 15°, which is more than the sway
// of a walk, and less than a turn that's only passing through.
const settle_drift = 0.26

pub type Settling {
  pub readonly candidate: Orientation? = none,
  pub readonly steady: TimeNearFirst = TimeNearFirst.new(),
}

pub fn Settling.new() -> Settling { Settling {} }

// Returns the orientation that the device has settled in, if it's still there at this sample.
pub fn Settling.follow(edit self, reading: Reading) -> Orientation? {
  candidate = clear_orientation(reading.gravity)
  if candidate != @candidate { self = Settling { candidate } }
  @steady.follow(reading.up(), settle_drift, reading.elapsed)

  // Gravity lags, so only the sample shows that the device has begun to turn away again.
  is_still_there = clear_orientation(reading.acceleration) == candidate
  if @steady.duration >= settle_time and is_still_there { candidate } else { none }
}
