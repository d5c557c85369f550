// Reads a handheld device's accelerometer as what its user meant.
//
// Give a Tracker each sample as it arrives. It reads no clock and no sensor itself, so the same
// calls always get the same answers.

pub module

must not panic

import ./core/gravity { Reading }

// An acceleration in m/s². With the device upright and facing its user, x points right, y points up
// and z points at the user. At rest, it's 1 g toward the sky.
pub type Vector = gravity.Vector

// 1 g, in m/s².
pub const standard_gravity = gravity.standard_gravity

// No accelerometer reads this much on an axis, and refusing more keeps the arithmetic finite.
pub const max_acceleration = 1e6

// After a longer silence than this, what was measured before it is stale.
pub const max_sample_gap = 500ms

// What the accelerometer measured, including gravity. `at` may count from any fixed point.
pub data Sample { at: Duration, acceleration: Vector }

pub type BadSample = out_of_range | out_of_order

BadSample is Shown {
  fn text(self) -> Text {
    match self {
      :out_of_range => "the acceleration isn't a number within {max_acceleration} m/s² of zero"
      :out_of_order => "the sample is older than the one before it"
    }
  }
}

// Follows one device.
pub type Tracker { latest: Latest? = none }

type Latest { at: Duration, reading: Reading }

pub fn Tracker.new() -> Tracker { Tracker {} }

// Takes the next sample. One that's refused changes nothing.
pub fn Tracker.add(edit self, sample: Sample) fails BadSample {
  claim fails
    == (not is_in_range(sample.acceleration)
      or (old @latest is some(latest) and sample.at < latest.at))
  claim if fails { identical(self, old self) }

  if not is_in_range(sample.acceleration) { fail :out_of_range }
  if @latest is some(latest) and sample.at < latest.at { fail :out_of_order }

  reading = if @latest is some(latest) and sample.at - latest.at <= max_sample_gap {
    latest.reading.next(sample.acceleration, sample.at - latest.at)
  } else {
    Reading.first(sample.acceleration)
  }

  @latest = Latest { at: sample.at, reading }
}

// Forgets the samples so far, so that the next may have any time. Call it if your clock is reset.
pub fn Tracker.restart(edit self) { @latest = none }

// The part of the latest sample that's gravity, or none before the first sample.
pub fn Tracker.gravity(self) -> Vector? { @latest?.reading.gravity }

// The rest of the latest sample, or none before the first sample.
pub fn Tracker.movement(self) -> Vector? { @latest?.reading.movement() }

// NaN fails every comparison, so it's out of range too.
fn is_in_range(acceleration: Vector) -> Bool {
  acceleration.x.abs() <= max_acceleration
    and acceleration.y.abs() <= max_acceleration
    and acceleration.z.abs() <= max_acceleration
}
