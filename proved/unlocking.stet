// The turn that unlocking makes, or leaves waiting.

part of proved

// Returns false if a sample makes a new suggestion, and unlocking then doesn't take it at once. A
// sample that turns the screen back to the user's choice may only uncover an old one.
pub fn unlocking_takes_a_new_suggestion(edit tracker: Tracker, sample: Sample) -> Bool {
  claim result

  (before, showing) = (tracker.suggestion(), tracker.orientation())
  update = tracker.add(sample) catch _ { return true }
  if update.orientation != showing { return true }
  tracker.unlock()
  update.suggestion is none
    or update.suggestion == before
    or update.suggestion == tracker.orientation()
}

// Returns whether unlocking turned the screen.
pub fn unlocking_stays_put_when_flat(edit tracker: Tracker) -> Bool {
  claim if result {
    tracker.gravity() is some(gravity)
      and tracker.latest_acceleration() is some(acceleration)
      and not is_nearly_flat(gravity)
      and not is_nearly_flat(acceleration)
      and not could_be_pushed_level(acceleration)
  }

  before = tracker.orientation()
  tracker.unlock()
  tracker.orientation() != before
}

// Returns whether unlocking turned the screen.
pub fn unlocking_suits_the_grip(edit tracker: Tracker) -> Bool {
  claim if result { suits_the_grip(tracker) }

  before = tracker.orientation()
  tracker.unlock()
  tracker.orientation() != before
}

// This has no exception for a waiting turn.
pub fn a_turn_suits_the_grip(edit tracker: Tracker, sample: Sample) -> Bool {
  claim if result and tracker.locked_to() is none { suits_the_grip(tracker) }

  has_turned = turns(edit tracker, sample)
  proof judges_the_grip(tracker)
  has_turned
}

proof fn judges_the_grip(tracker: Tracker) {
  claim tracker.is_suited_by(tracker.orientation()) == suits_the_grip(tracker)
}

// Whether the screen is within 112.5° of both gravity and the sample, and neither is clearly in
// another orientation that's allowed.
spec fn suits_the_grip(tracker: Tracker) -> Bool {
  tracker.gravity() is some(gravity)
    and tracker.latest_acceleration() is some(acceleration)
    and suits(tracker, gravity)
    and suits(tracker, acceleration)
}

spec fn suits(tracker: Tracker, a: Vector) -> Bool {
  clearly_held_in(a) == tracker.orientation()
    or (not is_turned_from(tracker.orientation(), a)
      and not (clearly_held_in(a) is some(other) and tracker.allowed().has(other)))
}

// A sample only ends a waiting turn by making it, if the device is held in another orientation,
// which the screen then has, or if it's flat and not moving hard.
pub fn never_loses_a_waiting_turn(edit tracker: Tracker, sample: Sample) {
  claim if (old tracker).waiting_turn() is some(target) {
    tracker.waiting_turn() == target
      or tracker.orientation() == target
      or is_held_in(tracker.orientation(), corrected(old tracker, sample))
      or (tracker.gravity() is some(gravity)
        and tracker.latest_acceleration() is some(acceleration)
        and is_nearly_flat(gravity)
        and is_nearly_flat(acceleration)
        and not is_moving(tracker, 8.0))
  }

  _ = tracker.add(sample) catch _ { return }
}

// Returns false if an offer or a waiting turn is ever left once the device lies flat: the sample
// and gravity are, and there's been no movement of 8 m/s² for 200 ms, or since a gap.
pub fn keeps_no_offer_once_flat(edit tracker: Tracker, inputs: [Input]) -> Bool {
  claim result

  tracker.restart()
  var now: Duration? = none, last_moved: Duration? = none
  for input in inputs {
    invariant now == tracker.latest_time()
    invariant tracker.shake_state().has_stirred == (last_moved is not none)
    invariant if last_moved is some(moved) {
      now is some(time)
        and moved <= time
        and tracker.shake_state().calm_for >= min(time - moved, 200ms)
    }

    (sample, update) = perform(edit tracker, input).taken else continue
    acceleration = corrected(tracker, sample)
    gravity = tracker.gravity() else return false
    if is_gap(now, sample.at) { last_moved = none }
    now = sample.at
    if is_moving(tracker, 8.0) { last_moved = sample.at }
    is_calm = not (last_moved is some(moved) and sample.at - moved < 200ms)
    if is_calm and is_nearly_flat(gravity) and is_nearly_flat(acceleration) {
      if update.suggestion is not none or tracker.waiting_turn() is not none { return false }
    }
  }

  true
}
