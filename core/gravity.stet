// Splits what the accelerometer measures into gravity and the device's own movement.

import vectors { Vec3 }

// In m/s², along the device's own axes. With the device upright and facing its user, x points
// right, y points up and z points at the user. At rest, the sensor reads 1 g toward the sky.
pub type Vector = Vec3<F64>

pub const standard_gravity = 9.80665

// The estimate covers 63% of a change in this long, whatever the sample rate.
const smoothing_time = 200ms

// The estimate never grows past this, or the rest after a knock would look like a hard movement the
// other way. The margin over 1 g is for a sensor that reads high.
const strongest_gravity = 1.2 * standard_gravity

// One sample, taken apart. `elapsed` is the time since the sample before it.
pub data Reading { acceleration: Vector, gravity: Vector, elapsed: Duration }

// With no history, the best guess is that the sample is all gravity.
pub fn Reading.first(acceleration: Vector) -> Reading {
  Reading { acceleration, gravity: capped(acceleration), elapsed: 0s }
}

pub fn Reading.next(self, acceleration: Vector, elapsed: Duration) -> Reading {
  weight = 1.0 - (-elapsed.float_seconds() / smoothing_time.float_seconds()).exp()

  // The mean of both ends stands for the time between them. With the new sample alone, a slow
  // sensor's gravity would swallow part of each movement.
  mean = (@acceleration + acceleration) / 2.0
  Reading { acceleration, gravity: capped(@gravity.mix(mean, weight)), elapsed }
}

pub fn Reading.movement(self) -> Vector { @acceleration - @gravity }

// The direction of the sky, as a unit vector, or zero if there's no gravity at all.
pub fn Reading.up(self) -> Vector { @gravity.normalize_or_zero() }

// The same reading under another correction. Gravity moves with the sample, so the step between the
// two corrections doesn't show as movement.
pub fn Reading.converted(self, convert: fn(Vector) -> Vector) -> Reading {
  gravity = capped(convert(@up() * @strength()))
  Reading { ..self, acceleration: convert(@acceleration), gravity }
}

// How strong gravity reads. Where the estimate is capped, only the sample shows how much is
// missing.
pub fn Reading.strength(self) -> F64 {
  length = @gravity.length()
  if is_capped(@gravity) { max(length, @acceleration.dot(@up())) } else { length }
}

// The margin is for rounding.
pub fn is_capped(gravity: Vector) -> Bool { gravity.length() >= strongest_gravity - 1e-9 }

fn capped(gravity: Vector) -> Vector {
  length = gravity.length()
  if length > strongest_gravity { gravity * (strongest_gravity / length) } else { gravity }
}
