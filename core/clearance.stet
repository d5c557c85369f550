// Decides when a device is surely off the level. A flat one that's pushed along seems to tilt, and
// only gives itself away by reading a whole 1 g toward the sky. But it reads less in every dip, as
// when a car rocks on its springs, so it has to fall short for longer or by more than a dip would.

import ./gravity { Reading, standard_gravity }
import ./pose { is_flat, is_flat_or_pushed, most_toward_sky }

// Half of a bounce at 1 Hz.
const longest_dip = 500ms

// In m/s. It's a little more than gravity shows of a bounce of 1.5 m/s² at 1 Hz.
const deepest_dip = 0.32

// The room above `deepest_dip` lasts through the upward half of a step.
const most_sinking = 2.0 * deepest_dip

pub type Clearance {
  // How long gravity has fallen short of 1 g toward the sky.
  short_for: Duration = 0s,

  // The downward speed that the device would have gained, if it were flat. Each step of a walk ends
  // `short_for`, but this adds up from one to the next.
  sinking: F64 = 0.0,

  // Whether it has been found to be off the level, with no sign of lying flat since.
  was_off_level: Bool = false,
}

pub fn Clearance.new() -> Clearance { Clearance {} }

// Returns whether the device is off the level at this sample.
pub fn Clearance.follow(edit self, reading: Reading) -> Bool {
  claim if result {
    not is_flat_or_pushed(reading.gravity) and not is_flat_or_pushed(reading.acceleration)
  }

  is_off_level = @measure(reading)

  // The second part only matters after `forget_progress`, while a dip is being ruled out again.
  @was_off_level = is_off_level or @is_still_off_level(reading)
  is_off_level
}

fn Clearance.measure(edit self, reading: Reading) -> Bool {
  if is_flat(reading.gravity) {
    self = Clearance.new()
    return false
  }

  shortfall = standard_gravity - most_toward_sky(reading.gravity)
  @short_for = if shortfall > 0.0 { @short_for + reading.elapsed } else { 0s }
  @sinking = (@sinking + shortfall * reading.elapsed.float_seconds()).clamp(0.0, most_sinking)
  is_past_a_dip = @short_for >= longest_dip or @sinking >= deepest_dip

  // Gravity lags when the device is laid down, so the sample has to agree.
  is_past_a_dip and shortfall > 0.0 and not is_flat_or_pushed(reading.acceleration)
}

// Whether the device is off the level between samples. It takes the latest reading again, since a
// new correction may have changed that.
pub fn Clearance.is_still_off_level(self, latest: Reading) -> Bool {
  @was_off_level
    and not is_flat_or_pushed(latest.gravity)
    and not is_flat_or_pushed(latest.acceleration)
}

// For a new correction, or the end of a calibration. Later samples have to rule out a dip again.
// But none has been missed, so what was found before stands, and unlocking needn't wait.
pub fn Clearance.forget_progress(edit self) { self = Clearance { was_off_level: @was_off_level } }
