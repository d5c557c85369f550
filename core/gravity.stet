// Splits what the accelerometer measures into gravity and the device's own movement.

import vectors { Vec3 }

// In m/s², along the device's own axes. With the device upright and facing its user, x points
// right, y points up and z points at the user. At rest, the sensor reads 1 g toward the sky.
pub type Vector = Vec3<F64>

pub const standard_gravity = 9.80665

// The estimate covers 63% of a change in this long, whatever the sample rate.
const smoothing_time = 200ms

// A knock pulls on the estimate no harder than this. Otherwise the estimate would overshoot, and
// the rest after the knock would look like a movement the other way.
const strongest_pull = 2.0 * standard_gravity

// One sample, taken apart. `elapsed` is the time since the sample before it.
pub data Reading { acceleration: Vector, gravity: Vector, elapsed: Duration }

// With no history, the best guess is that the sample is all gravity, up to 1 g.
pub fn Reading.first(acceleration: Vector) -> Reading {
  Reading { acceleration, gravity: shortened_to(acceleration, standard_gravity), elapsed: 0s }
}

pub fn Reading.next(self, acceleration: Vector, elapsed: Duration) -> Reading {
  weight = 1.0 - (-elapsed.float_seconds() / smoothing_time.float_seconds()).exp()
  pull = shortened_to(acceleration - @gravity, strongest_pull)
  Reading { acceleration, gravity: @gravity + pull * weight, elapsed }
}

pub fn Reading.movement(self) -> Vector { @acceleration - @gravity }

// The direction of the sky, as a unit vector, or zero if there's no gravity at all.
pub fn Reading.up(self) -> Vector { @gravity.normalize_or_zero() }

fn shortened_to(vector: Vector, limit: F64) -> Vector {
  length = vector.length()
  if length > limit { vector * (limit / length) } else { vector }
}
