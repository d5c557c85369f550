// One shake is reported once, and a bump isn't one.

part of proved

// Counts the shakes that are reported until half a second passes with no movement of 8 m/s².
pub fn reports_one_shake_once(edit tracker: Tracker, inputs: [Input]) -> Int {
  claim result <= 1

  var shakes = 0, last_moved = 0s
  for input in inputs {
    invariant shakes == 0
      or (shakes == 1
        and tracker.is_shaking()
        and tracker.latest_time() is some(now)
        and last_moved <= now
        and tracker.shake_state().calm_for <= now - last_moved)

    (sample, update) = perform(edit tracker, input).taken else continue
    if is_moving(tracker, 8.0) { last_moved = sample.at }
    if shakes > 0 and sample.at - last_moved >= 500ms { break }
    if update.gesture == :shake { shakes += 1 }
  }

  shakes
}

// A burst is movements of 12 m/s² or more, with at most 350 ms between them. This returns false if
// a shake is ever reported other than at such a movement, 400 ms or more into its burst. A
// sample during a calibration ends a burst.
pub fn ignores_a_bump(inputs: [Input]) -> Bool {
  claim result

  var tracker = Tracker.new(), burst: Burst? = none
  for input in inputs {
    invariant if tracker.shake_state().run is some(run) {
      burst is some(hits)
        and tracker.latest_time() is some(now)
        and not tracker.is_shaking()
        and hits.first <= hits.last <= now
        and run.duration <= now - hits.first
        and now - hits.last <= run.latest.paused_for <= 350ms
    }

    invariant if burst is some(hits) {
      tracker.latest_time() is some(now) and hits.first <= hits.last <= now
    }

    step = perform(edit tracker, input)
    (sample, update) = step.taken else continue
    var lasted = 0s
    if step.is_interruption {
      burst = none
    } else if is_moving(tracker, 12.0) {
      first = if burst is some(hits) and sample.at - hits.last <= 350ms {
        hits.first
      } else {
        sample.at
      }

      burst = Burst { first, last: sample.at }
      lasted = sample.at - first
    }

    if update.gesture == :shake and lasted < 400ms { return false }
  }

  true
}

data Burst { first: Duration, last: Duration }

// Returns false if a shake is ever reported less than 600 ms after `knock`, at a movement with less
// than 70% of its strength.
pub fn ignores_what_dies_away(edit tracker: Tracker, knock: Sample, inputs: [Input]) -> Bool {
  claim result

  _ = tracker.add(knock) catch _ { return true }
  strength = (tracker.movement() else return false).length()
  if not (strength >= 12.0) { return true }
  prove tracker.shake_state().peak.remembers(strength, 0s)

  // A gap forgets the knock, but leaves too little time for a shake.
  var now = knock.at, was_gap = false
  for input in inputs {
    invariant tracker.latest_time() == now and knock.at <= now and now - knock.at < 600ms
    invariant if was_gap { now - knock.at > 500ms }
    invariant if was_gap and tracker.shake_state().run is some(run) {
      run.duration <= now - knock.at - 500ms
    }

    invariant if strength > 12.0 and not was_gap {
      tracker.shake_state().peak.remembers(strength, now - knock.at)
    }

    (sample, update) = perform(edit tracker, input).taken else continue
    if sample.at - knock.at >= 600ms { break }
    was_gap = was_gap or is_gap(now, sample.at)
    now = sample.at
    movement = tracker.movement() else return false
    if update.gesture == :shake and movement.length() / 0.7 < strength { return false }
  }

  true
}
