// Two ways to time how long a vector has stayed within some radius. They differ in its center.

import ./gravity { Vector }

// Centers on the first value, which suits a smooth one such as gravity.
pub type TimeNearFirst { pub readonly first: Vector? = none, pub readonly duration: Duration = 0s }
  claim if @first is none { @duration == 0s }

pub fn TimeNearFirst.new() -> TimeNearFirst { TimeNearFirst {} }

// The time starts again when the value strays from where it was at the start. Comparing it with the
// last value instead would let a slow, even turn pass for stillness.
pub fn TimeNearFirst.follow(edit self, value: Vector, radius: F64, elapsed: Duration) {
  if @first is some(first) and (value - first).length() <= radius {
    @duration += elapsed
  } else {
    @first = value
    @duration = 0s
  }
}

// Centers on the mean so far, which suits samples. The first of those is noisy, and may have come
// just before the device stopped, so the noise in a later one could start the time again.
pub type TimeNearMean {
  pub readonly mean: Vector? = none,
  pub readonly count: F64 = 1.0,
  pub readonly duration: Duration = 0s,
}

pub fn TimeNearMean.new() -> TimeNearMean { TimeNearMean {} }

pub fn TimeNearMean.follow(edit self, sample: Vector, radius: F64, elapsed: Duration) {
  claim @duration
    == if old @mean is some(mean) and (sample - mean).length() <= radius {
      old @duration + elapsed
    } else {
      0s
    }

  if @mean is some(mean) and (sample - mean).length() <= radius {
    @count += 1.0
    @mean = mean + (sample - mean) / @count
    @duration += elapsed
  } else {
    self = TimeNearMean { mean: sample }
  }
}
