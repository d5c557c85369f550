// What has to have happened before a flip.

part of proved

// Checks each flip that's reported. The screen was in view at most 3 s before, and since any
// earlier flip, gap, calibration or change of correction. Gravity has been face down for 300 ms,
// and the sample is face down too.
// Gravity lags, so after a calibration or a change, a sample has to have been in view as well.
pub fn only_reports_a_real_flip(edit tracker: Tracker, inputs: [Input]) -> Bool {
  claim result

  tracker.restart()
  var now: Duration? = none, viewed_at: Duration? = none, down_since: Duration? = none
  var needs_look = false
  for input in inputs {
    invariant now == tracker.latest_time()
    invariant if tracker.flip_state().since_in_view is some(since) and not is_calibrating(tracker) {
      now is some(time) and viewed_at is some(viewed) and viewed <= time and time - viewed <= since
    }

    invariant if down_since is some(down) { now is some(time) and down <= time }
    invariant is_calibrating(tracker) or has_lasted(tracker.flip_state().rest, down_since, now)
    invariant if needs_look {
      is_calibrating(tracker) or tracker.flip_state().needs_fresh_look
    }

    invariant if tracker.flip_state().needs_fresh_look {
      tracker.flip_state().since_in_view is none and tracker.flip_state().rest.first is none
    }

    sample = match input {
      :sample(next) => next
      :call(call) => {
        if interrupts(edit tracker, call) {
          (viewed_at, down_since, needs_look) = (none, none, true)
        }

        continue
      }
    }

    was_calibrating = is_calibrating(tracker)
    acceleration = corrected(tracker, sample)
    update = tracker.add(sample) catch _ { continue }
    gravity = tracker.gravity() else return false
    if is_gap(now, sample.at) { (viewed_at, down_since, needs_look) = (none, none, false) }
    if is_in_view(acceleration) { needs_look = false }
    now = sample.at
    if is_in_view(gravity) { viewed_at = sample.at }
    down_since = if is_face_down(gravity) { down_since else sample.at } else { none }
    if was_calibrating { (viewed_at, down_since, needs_look) = (none, none, true) }

    if update.gesture == :flip {
      viewed = viewed_at else return false
      down = down_since else return false
      if sample.at - viewed > 3s or sample.at - down < 300ms { return false }
      if needs_look or not is_face_down(acceleration) { return false }
      viewed_at = none
    }
  }

  true
}
