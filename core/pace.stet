// Judges whether strokes come at the pace of a hand.
//
// The time from one stroke to the next is never measured exactly. So one that seems a little too
// quick or too slow is let through, so long as others make up the difference.

// Reversals that come faster than this are a rattle, and slower ones are separate moves.
pub const shortest_stroke = 40ms
pub const longest_stroke = 350ms

// Gravity's estimate sways with a slow shake, so strokes one way can seem this much too long.
pub const most_late = 150ms

pub type Pace {
  // Whether a shake may be recognized at the latest stroke.
  pub readonly is_kept: Bool = true,

  // How far the strokes have got ahead of the quickest pace.
  pub readonly early: Duration = 0s,

  // How long before its first sample the last stroke that wasn't early may have begun.
  leeway: Duration,

  // The time between the latest stroke and the one before it.
  last_interval: Duration = 0s,
}
  claim @early >= 0s

// `elapsed` is the time between the stroke's first sample and the one before it.
pub fn Pace.new(elapsed: Duration) -> Pace {
  claim result.leeway <= elapsed

  Pace { leeway: min(elapsed, shortest_stroke) }
}

// The pace after one more stroke, or none if the strokes are surely a rattle.
pub fn Pace.after(self, since_stroke: Duration, elapsed: Duration) -> Pace? {
  claim if result is some(pace) {
    (since_stroke >= 40ms or since_stroke + @leeway > 40ms)
      and pace.leeway <= max(@leeway, elapsed)
      and pace.last_interval == since_stroke
      and (@last_interval + since_stroke <= 700ms or not pace.is_kept)
  }

  early = max(@early + shortest_stroke - since_stroke, 0s)
  if early > 0s and early >= @leeway { return none }

  // One early stroke is excused, since a quick shake's hardest sample may always fall in one.
  is_racing = early > 0s and @early > 0s
  is_dragging = @last_interval + since_stroke > longest_stroke * 2
  Pace {
    is_kept: not is_racing and not is_dragging,
    early,
    leeway: if early > 0s { @leeway } else { Pace.new(elapsed).leeway },
    last_interval: since_stroke,
  }
}
