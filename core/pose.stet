// What an acceleration says about how the device is held.

import ./gravity { Vector, standard_gravity }

// In landscape_left the device's top edge points to its user's left, and in landscape_right to
// their right.
pub type Orientation = portrait | landscape_left | upside_down | landscape_right

const tan_20_squared = 0.1325
const tan_25_squared = 0.2174
const tan_22_5 = 0.4142
const sin_20 = 0.3421
const cos_20 = 0.94
const cos_100 = -0.174

// With fewer m/s² than this, as in a fall, there's no telling which way is up.
const weakest_pull = 3.0

// Whether the screen is within 20° of level, facing up or down.
pub fn is_flat(acceleration: Vector) -> Bool {
  along_screen_squared(acceleration) <= tan_20_squared * squared(acceleration.z)
}

// Whether it's flat, or may be flat and pushed level. A flat device that's slid along a table or
// braked in a car seems to tilt, but it still reads a whole 1 g toward the sky, which is somewhere
// within 20° of straight through its screen.
pub fn is_flat_or_pushed(acceleration: Vector) -> Bool {
  is_flat(acceleration) or most_toward_sky(acceleration) >= standard_gravity
}

// The most of it that lies along any direction 20° from straight through the screen.
pub fn most_toward_sky(acceleration: Vector) -> F64 {
  cos_20 * acceleration.z.abs() + sin_20 * along_screen_squared(acceleration).sqrt()
}

pub fn is_face_down(acceleration: Vector) -> Bool {
  is_flat(acceleration) and acceleration.z <= -weakest_pull
}

// Whether the screen faces up or sideways, or leans forward by no more than 10°.
pub fn is_in_view(acceleration: Vector) -> Bool {
  not is_weightless(acceleration) and acceleration.z >= cos_100 * acceleration.length()
}

pub fn is_weightless(acceleration: Vector) -> Bool { acceleration.length() < weakest_pull }

// Whether the device is at least 25° from level. The margin over `is_flat` absorbs a wobble.
pub fn is_raised(acceleration: Vector) -> Bool {
  along_screen_squared(acceleration)
    >= max(squared(weakest_pull), tan_25_squared * squared(acceleration.z))
}

// The orientation that a raised device is within 22.5° of. That leaves a band 45° wide around each
// boundary, in which it has none.
pub fn clear_orientation(acceleration: Vector) -> Orientation? {
  x = acceleration.x
  y = acceleration.y
  if not is_raised(acceleration) { return none }
  if x.abs() <= tan_22_5 * y { return :portrait }
  if y.abs() <= tan_22_5 * x { return :landscape_left }
  if x.abs() <= tan_22_5 * -y { return :upside_down }
  if y.abs() <= tan_22_5 * -x { return :landscape_right }
  none
}

// Whether the device is twisted more than 112.5° from this orientation, which takes it past the
// whole of the next one.
pub fn is_twisted_from(orientation: Orientation, acceleration: Vector) -> Bool {
  x = acceleration.x
  y = acceleration.y
  match orientation {
    :portrait => -y > tan_22_5 * x.abs()
    :landscape_left => -x > tan_22_5 * y.abs()
    :upside_down => y > tan_22_5 * x.abs()
    :landscape_right => x > tan_22_5 * y.abs()
  }
}

fn along_screen_squared(acceleration: Vector) -> F64 {
  squared(acceleration.x) + squared(acceleration.y)
}

fn squared(number: F64) -> F64 { number * number }
