// Remembers the hardest movement of the last 0.6 to 0.9 s, in constant memory.

const span = 300ms

// The hardest in each of three spans. `age` is how long the latest has lasted so far.
pub type Peak { latest: F64, earlier: F64 = 0.0, earliest: F64 = 0.0, age: Duration = 0s }

pub fn Peak.new(strength: F64) -> Peak { Peak { latest: strength } }

pub fn Peak.follow(edit self, strength: F64, elapsed: Duration) {
  claim @remembers(strength, 0s)
  claim every past: F64, ago: Duration {
    if (old self).remembers(past, ago) and 0s <= ago and 0s <= elapsed and ago + elapsed < 600ms {
      @remembers(past, ago + elapsed)
    }
  }

  @age += elapsed
  if @age >= span {
    self = Peak { latest: strength, earlier: @latest, earliest: @earlier }
  } else {
    @latest = max(@latest, strength)
  }
}

pub fn Peak.is_at_most(self, limit: F64) -> Bool {
  @latest <= limit and @earlier <= limit and @earliest <= limit
}

// For the proofs in proved.stet: whether it still counts a movement that came `ago` before now.
// The comparisons are negated so that they hold of a NaN too.
pub spec fn Peak.remembers(self, strength: F64, ago: Duration) -> Bool {
  not (strength > @latest)
    or (not (strength > @earlier) and @age <= ago)
    or (not (strength > @earliest) and @age + span <= ago)
}
