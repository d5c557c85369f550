// Times how long a vector has stayed near one value.

import ./gravity { Vector }

pub type Steady { pub readonly anchor: Vector? = none, pub readonly duration: Duration = 0s }
  claim if @anchor is none { @duration == 0s }

pub fn Steady.new() -> Steady { Steady {} }

// The time starts again when the value strays from where it was at the start. Comparing it with the
// last value instead would let a slow, even turn pass for stillness.
pub fn Steady.follow(edit self, value: Vector, radius: F64, elapsed: Duration) {
  if @anchor is some(anchor) and (value - anchor).length() <= radius {
    @duration += elapsed
  } else {
    @anchor = value
    @duration = 0s
  }
}
