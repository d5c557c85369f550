// Remembers the hardest movement of the last 0.6 to 0.9 s, in constant memory.

const span = 300ms

// The hardest in each of three spans. `age` is how long the latest has lasted so far.
pub type Peak { latest: F64, earlier: F64 = 0.0, earliest: F64 = 0.0, age: Duration = 0s }

pub fn Peak.new(strength: F64) -> Peak { Peak { latest: strength } }

pub fn Peak.follow(edit self, strength: F64, elapsed: Duration) {
  @age += elapsed
  if @age >= span {
    self = Peak { latest: strength, earlier: @latest, earliest: @earlier }
  } else if strength > @latest {
    @latest = strength
  }
}

pub fn Peak.strength(self) -> F64 { max(@latest, max(@earlier, @earliest)) }
