// What has to have happened before a flip.

part of proved

// Checks each flip that's reported. The screen was in view at most 3 s before, and since any
// earlier flip, gap, calibration or change of correction. Gravity has been face down for 300 ms,
// and the sample is face down too.
// Gravity lags, so after a calibration or a change, a sample has to have been in view as well.
pub fn only_reports_a_real_flip(edit tracker: Tracker, inputs: [Input]) -> Bool {
  claim result

  tracker.restart()
  var now: Duration? = none, seen = BeforeFlip {}
  for input in inputs {
    invariant now == tracker.latest_time()
    invariant if tracker.flip_state().since_in_view is some(since) and not is_calibrating(tracker) {
      now is some(time)
        and seen.viewed_at is some(viewed)
        and viewed <= time
        and time - viewed <= since
    }

    invariant if seen.down_since is some(down) { now is some(time) and down <= time }
    invariant is_calibrating(tracker) or has_lasted(tracker.flip_state().rest, seen.down_since, now)
    invariant if seen.needs_look {
      is_calibrating(tracker) or tracker.flip_state().needs_fresh_look
    }

    invariant if tracker.flip_state().needs_fresh_look {
      tracker.flip_state().since_in_view is none and tracker.flip_state().rest.first is none
    }

    step = perform(edit tracker, input)
    if step.breaks_off(now) { seen = BeforeFlip { needs_look: step.is_interruption } }
    (sample, update) = step.taken else continue
    acceleration = corrected(tracker, sample)
    gravity = tracker.gravity() else return false
    now = sample.at
    if not step.is_interruption { seen.note(acceleration, gravity, sample.at) }

    if update.gesture == :flip {
      viewed = seen.viewed_at else return false
      down = seen.down_since else return false
      if sample.at - viewed > 3s or sample.at - down < 300ms { return false }
      if seen.needs_look or not is_face_down(acceleration) { return false }
      seen.viewed_at = none
    }
  }

  true
}

// What has been seen that may count toward a flip.
data BeforeFlip {
  viewed_at: Duration? = none,
  down_since: Duration? = none,
  needs_look: Bool = false,
}

fn BeforeFlip.note(edit self, acceleration: Vector, gravity: Vector, at: Duration) {
  if is_in_view(acceleration) { @needs_look = false }
  if is_in_view(gravity) { @viewed_at = at }
  @down_since = if is_face_down(gravity) { @down_since else at } else { none }
}
