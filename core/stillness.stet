// Times how long the samples have stayed near their mean.

import ./gravity { Vector }

pub type Stillness {
  pub readonly mean: Vector? = none,
  pub readonly duration: Duration = 0s,
  count: F64 = 1.0,
}

pub fn Stillness.new() -> Stillness { Stillness {} }

// Unlike Steady, it doesn't go by the first sample. That one is noisy, and may have come just
// before the device stopped, so the noise in a later one could start the time again.
pub fn Stillness.follow(edit self, sample: Vector, radius: F64, elapsed: Duration) {
  claim @duration
    == if old @mean is some(mean) and (sample - mean).length() <= radius {
      old @duration + elapsed
    } else {
      0s
    }

  if @mean is some(mean) and (sample - mean).length() <= radius {
    @count += 1.0
    @mean = mean + (sample - mean) / @count
    @duration += elapsed
  } else {
    self = Stillness { mean: sample }
  }
}
