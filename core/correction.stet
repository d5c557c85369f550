// Makes up for a sensor that reads a little off.

import vectors { vec3 }
import ./gravity { Vector }

const lowest_gain = 0.8
const highest_gain = 1.2
const largest_offset = 2.0

// On each axis, the sensor reads `gain` times the truth, plus `offset` m/s².
pub data Correction { gain: Vector = vec3(1.0, 1.0, 1.0), offset: Vector = vec3(0.0, 0.0, 0.0) }

pub data BadCorrection {}

BadCorrection is Shown {
  fn text(self) -> Text {
    "gains run from {lowest_gain} to {highest_gain}, and offsets within {largest_offset} m/s² of 0"
  }
}

pub fn Correction.apply(self, raw: Vector) -> Vector { (raw - @offset).over(@gain) }

// What `new` makes of the raw sample that `previous` corrected to this.
pub fn convert(corrected: Vector, previous: Correction, new: Correction) -> Vector {
  new.apply(corrected.times(previous.gain) + previous.offset)
}

// NaN fails every comparison, so it's outside the limits too.
pub fn is_within_limits(correction: Correction) -> Bool {
  Correction { gain, offset } = correction
  is_axis_within_limits(gain.x, offset.x)
    and is_axis_within_limits(gain.y, offset.y)
    and is_axis_within_limits(gain.z, offset.z)
}

fn is_axis_within_limits(gain: F64, offset: F64) -> Bool {
  lowest_gain <= gain <= highest_gain and offset.abs() <= largest_offset
}

pub fn nearest_within_limits(correction: Correction) -> Correction {
  Correction {
    gain: correction.gain.map(gain => gain.clamp(lowest_gain, highest_gain)),
    offset: correction.offset.map(offset => offset.clamp(-largest_offset, largest_offset)),
  }
}
