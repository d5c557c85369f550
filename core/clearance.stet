// Decides when a device is surely off the level. A flat one that's pushed along seems to tilt, and
// only gives itself away by reading a whole 1 g toward the sky. But it reads less in every dip, as
// when a car rocks on its springs, so it has to fall short for longer or by more than a dip would.

import ./gravity { Reading, standard_gravity }
import ./pose { is_flat, most_toward_sky, suggests_flat }

// Half of a bounce at 1 Hz.
const longest_dip = 500ms

// In m/s. It's a little more than gravity shows of a bounce of 1.5 m/s² at 1 Hz.
const deepest_dip = 0.32

// The room above `deepest_dip` lasts through the upward half of a step.
const most_sinking = 2.0 * deepest_dip

pub type Clearance {
  // How long gravity has fallen short of 1 g toward the sky.
  short_for: Duration = 0s,

  // The downward speed that the device would have gained, if it were flat. Each step of a walk ends
  // `short_for`, but this adds up from one to the next.
  sinking: F64 = 0.0,
}

pub fn Clearance.new() -> Clearance { Clearance {} }

// Returns whether the device is off the level at this sample.
pub fn Clearance.follow(edit self, reading: Reading) -> Bool {
  claim if result { not seems_flat(reading) }

  if is_flat(reading.gravity) {
    self = Clearance.new()
    return false
  }

  shortfall = standard_gravity - most_toward_sky(reading.gravity)
  @short_for = if shortfall > 0.0 { @short_for + reading.elapsed } else { 0s }
  @sinking = (@sinking + shortfall * reading.elapsed.float_seconds()).clamp(0.0, most_sinking)
  is_past_a_dip = @short_for >= longest_dip or @sinking >= deepest_dip

  // Gravity lags when the device is laid down, so the sample has to agree.
  is_past_a_dip and shortfall > 0.0 and not suggests_flat(reading.acceleration)
}

// Whether this reading alone shows the device to be flat, or flat and pushed along.
pub fn seems_flat(reading: Reading) -> Bool {
  suggests_flat(reading.gravity) or suggests_flat(reading.acceleration)
}
