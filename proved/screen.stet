// When a sample may turn the screen, or change a suggestion.

part of proved

pub fn stays_put_when_flat(edit tracker: Tracker, sample: Sample) -> Bool {
  claim if is_nearly_flat(corrected(old tracker, sample)) { not result }
  claim if tracker.gravity() is some(gravity) and is_nearly_flat(gravity) { not result }

  turns(edit tracker, sample)
}

pub fn stays_put_when_pushed_level(edit tracker: Tracker, sample: Sample) -> Bool {
  claim if could_be_pushed_level(corrected(old tracker, sample)) { not result }

  turns(edit tracker, sample)
}

// Returns false if the screen turns, or there's a flip or a lift, less than 350 ms after a movement
// of 8 m/s². That covers the first strokes of a shake, before it's recognized.
pub fn waits_between_strokes(edit tracker: Tracker, inputs: [Input]) -> Bool {
  claim result

  var last_moved: Duration? = none, is_too_soon = false
  for input in inputs {
    invariant if last_moved is some(moved) {
      tracker.latest_time() is some(now)
        and moved <= now
        and tracker.shake_state().calm_for <= now - moved
    }

    invariant if is_too_soon { tracker.shake_state().calm_for < 350ms }

    before = tracker.orientation()
    if perform(edit tracker, input).taken is some((sample, update)) {
      if is_moving(tracker, 8.0) { last_moved = sample.at }
      is_too_soon = last_moved is some(moved) and sample.at - moved < 350ms
      if is_too_soon and update.gesture is some(:flip | :lift) { return false }
    }

    if is_too_soon and tracker.orientation() != before { return false }
  }

  true
}

// A sample within 22.5° of a boundary is outside every orientation, so a wobble there does nothing.
// That angle is in the screen's plane, so it only limits a wobble because the sample is raised too.
// The exception is a turn that unlocking left waiting, which is only made once.
pub fn only_turns_well_past_a_boundary(edit tracker: Tracker, sample: Sample) -> Bool {
  spec acceleration = corrected(old tracker, sample)
  claim if result and tracker.locked_to() is none {
    (is_held_in(tracker.orientation(), acceleration) and is_raised(acceleration))
      or (tracker.orientation() == (old tracker).waiting_turn() and tracker.waiting_turn() is none)
  }

  turns(edit tracker, sample)
}

// Returns false if an unlocked screen ever turns to `target` before gravity has been there, raised,
// for 300 ms with no touch, gap, calibration or change of correction, unless that turn was waiting.
pub fn waits_for_a_pose_to_settle(
  edit tracker: Tracker,
  target: Orientation,
  inputs: [Input],
) -> Bool {
  claim result

  tracker.restart()
  tracker.unlock()
  tracker.set_touches(0)
  var now: Duration? = none, held_since: Duration? = none, is_touched = false
  for input in inputs {
    invariant now == tracker.latest_time() and tracker.locked_to() is none
    invariant is_touched == tracker.is_touched()
    invariant if is_touched { tracker.settling_state().candidate is none }
    invariant if held_since is some(held) { now is some(time) and held <= time }
    invariant if tracker.settling_state().candidate == target and not is_calibrating(tracker) {
      has_lasted(tracker.settling_state().steady, held_since, now)
    }

    before = tracker.orientation()
    was_waiting = tracker.waiting_turn() == target
    step = perform(edit tracker, input)
    if input is :call(:set_touches(count)) { is_touched = count > 0 }
    if step.breaks_off(now) or is_touched { held_since = none }
    (sample, update) = step.taken else continue
    gravity = tracker.gravity() else return false
    now = sample.at
    is_held = is_raised(gravity) and is_held_in(target, gravity) and not is_touched
    held_since = if is_held and not step.is_interruption { held_since else sample.at } else { none }
    if update.orientation == target and before != target and not was_waiting {
      held = held_since else return false
      if sample.at - held < 300ms { return false }
    }
  }

  true
}

// Returns the suggestion after a sample.
pub fn keeps_a_suggestion_until_flat(edit tracker: Tracker, sample: Sample) -> Orientation? {
  claim if succeeds and tracker.gravity() is some(gravity) {
    if is_nearly_flat(gravity) or is_calibrating(old tracker) {
      result is none
    } else if tracker.is_touched() {
      result == (old tracker).suggestion()
    }
  }

  tracker.add(sample).suggestion
}
