// A shake takes four strokes. The rules for a stroke are written out again, apart from core/.

part of proved

// Returns false if a shake is ever reported before its fourth stroke.
pub fn needs_four_strokes(samples: [Sample]) -> Bool {
  claim result

  var tracker = Tracker.new(), now: Duration? = none, latest: Stroke? = none
  for sample in samples {
    invariant not is_calibrating(tracker) and now == tracker.latest_time()
    invariant (tracker.shake_state().run is none) == (latest is none)
    invariant if tracker.shake_state().run is some(run) and latest is some(stroke) {
      now is some(time) and is_stroke_of(run, stroke, time)
    }

    was_shaking = tracker.is_shaking()
    update = tracker.add(sample) catch _ { continue }
    movement = tracker.movement() else return false
    if is_gap(now, sample.at) { (now, latest) = (none, none) }
    latest = next_stroke(latest, movement, sample.at, sample.at - (now else sample.at))
    now = sample.at
    if update.gesture == :shake {
      stroke = latest else return false
      if stroke.number < 4 or not stroke.timing.is_steady { return false }
    }

    if was_shaking or tracker.is_shaking() { latest = none }
  }

  true
}

// `number` counts the strokes in a row, up to four.
data Stroke {
  direction: Vector,
  reach: F64,
  hardest: Vector,
  began: Duration,
  ended: Duration,
  timing: Timing,
  number: Int = 1,
}

spec fn is_stroke_of(run: Run, stroke: Stroke, now: Duration) -> Bool {
  timing = stroke.timing
  identical(run.latest.direction, stroke.direction)
    and identical(run.latest.reach, stroke.reach)
    and identical(run.latest.hardest, stroke.hardest)
    and run.pace.state() == (timing.is_steady, timing.lead, timing.slack, timing.interval)
    and run.strokes == stroke.number
    and run.latest.age == now - stroke.began
    and run.latest.paused_for == now - stroke.ended
    and 0s <= run.latest.age <= 500ms
    and 0s <= run.latest.paused_for <= 350ms
}

// A movement of 12 m/s² is the next stroke if it turns 120° or more from the way that the last one
// went, within 350 ms of its end and 500 ms of its start, and isn't a rattle. A stroke goes
// straight back along the last. Once it has ebbed, 40 ms or more after it began, or has been twice
// as hard another way, it goes by its hardest movement.
fn next_stroke(previous: Stroke?, movement: Vector, at: Duration, elapsed: Duration) -> Stroke? {
  strength = movement.length()
  direction = movement.normalize_or_zero()
  first = Stroke {
    direction,
    reach: strength,
    hardest: movement,
    began: at,
    ended: at,
    timing: Timing { slack: min(elapsed, 40ms) },
  }

  fresh: Stroke? = if strength >= 12.0 { first } else { none }
  var last = previous else return fresh
  if at - last.ended > 350ms or at - last.began > 500ms { return fresh }
  if (fresh is none and at - last.began >= 40ms) or last.reach < last.hardest.length() * 0.5 {
    last.direction = last.hardest.normalize_or_zero()
  }

  if fresh is none { return last }
  if direction.dot(last.direction) <= -0.5 {
    back = Stroke { ..first, direction: -last.direction }
    timing = next_timing(last.timing, at - last.began, elapsed)
      else return if last.number == 1 or last.timing.lead > 0s { back } else { first }
    last = Stroke { ..back, reach: 0.0, ended: last.ended, timing, number: min(last.number, 3) + 1 }
  }

  if direction.dot(last.direction) >= 0.5 { last.ended = at }
  if not (direction.dot(last.direction) > 0.0) { return last }
  hardest = if strength > last.hardest.length() { movement } else { last.hardest }
  Stroke { ..last, reach: max(last.reach, movement.dot(last.direction)), hardest }
}

// `lead` is how far the strokes are ahead of one every 40 ms, and `slack` is how far they may be.
data Timing {
  slack: Duration,
  lead: Duration = 0s,
  interval: Duration = 0s,
  is_steady: Bool = true,
}

// Strokes are a rattle, which gives none, once their lead is as long as the wait for the sample
// that began the last one on time, or 40 ms. They're steady unless the latest two were both early,
// or the latest three took over 700 ms to begin.
fn next_timing(last: Timing, interval: Duration, elapsed: Duration) -> Timing? {
  lead = last.lead + 40ms - interval
  is_in_time = last.interval + interval <= 700ms
  if lead <= 0s {
    return Timing { slack: min(elapsed, 40ms), interval, is_steady: is_in_time }
  }

  if lead >= last.slack { return none }
  Timing { slack: last.slack, lead, interval, is_steady: is_in_time and last.lead <= 0s }
}
