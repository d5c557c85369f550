// Judges whether strokes come at the pace of a hand.
//
// The time from one stroke to the next is never measured exactly. So one that seems a little too
// quick or too slow is let through, so long as others make up the difference.

// Reversals that come faster than this are a rattle, and slower ones are separate moves.
pub const shortest_stroke = 40ms
pub const longest_stroke = 350ms

// Gravity's estimate sways with a slow shake, so strokes one way can seem this much too long.
pub const most_late = 150ms

// A stroke is timed from its first sample, but it began at some time since the sample before. So
// with samples 25 ms apart, strokes that are really 45 ms apart measure 50 ms four times, and then
// 25 ms. That puts them 15 ms ahead of the quickest pace, which a timing error of 25 ms explains,
// and the next two make it up. A rattle gets further ahead with each stroke, past any such error.
pub type Pace {
  // Whether a shake may be recognized at the latest stroke.
  pub readonly is_kept: Bool = true,

  // How much sooner the latest stroke came than the quickest pace allows, counting from the last
  // one that was on time.
  ahead_by: Duration = 0s,

  // How long before its first sample that last stroke on time may really have begun.
  timing_error: Duration,

  // The time between the latest stroke and the one before it.
  last_interval: Duration = 0s,
}
  claim @ahead_by >= 0s

// `elapsed` is the time between the stroke's first sample and the one before it.
pub fn Pace.new(elapsed: Duration) -> Pace {
  claim result.timing_error <= elapsed

  Pace { timing_error: timing_error_of(elapsed) }
}

// The pace after one more stroke, or none if the strokes are surely a rattle. `interval` is the
// time from the last stroke's first sample to this one's.
pub fn Pace.after(self, interval: Duration, elapsed: Duration) -> Pace? {
  claim if result is some(pace) {
    (interval >= 40ms or interval + @timing_error > 40ms)
      and pace.timing_error <= max(@timing_error, elapsed)
      and pace.last_interval == interval
      and (@last_interval + interval <= 700ms or not pace.is_kept)
  }

  ahead_by = max(@ahead_by + shortest_stroke - interval, 0s)
  is_early = ahead_by > 0s
  if is_early and ahead_by >= @timing_error { return none }

  // One early stroke is excused, since a quick shake's hardest sample may always fall in one.
  is_racing = is_early and @was_early()
  is_dragging = @last_interval + interval > longest_stroke * 2
  Pace {
    is_kept: not is_racing and not is_dragging,
    ahead_by,
    timing_error: if is_early { @timing_error } else { timing_error_of(elapsed) },
    last_interval: interval,
  }
}

// Whether the latest stroke came too soon, and has yet to be made up for.
pub fn Pace.was_early(self) -> Bool { @ahead_by > 0s }

// However slow the sensor is, no more than one whole stroke is excused.
fn timing_error_of(elapsed: Duration) -> Duration { min(elapsed, shortest_stroke) }

// For the proofs.
pub spec fn Pace.state(self) -> (Bool, Duration, Duration, Duration) {
  (@is_kept, @ahead_by, @timing_error, @last_interval)
}
