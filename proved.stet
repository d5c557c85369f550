// This file is only here for its proofs, and the package's users can't import it. Each function
// makes the calls that a user would, and claims a rule from NOTES.md. The limits are written out
// again on purpose, so that a slip in the code's constants breaks a proof.

import ./motion { Gesture, Orientation, Sample, Tracker, Vector }

// Whether a sample turned the screen.
fn turns(edit tracker: Tracker, sample: Sample) -> Bool {
  before = tracker.orientation()
  _ = tracker.add(sample) catch _ { return false }
  tracker.orientation() != before
}

fn gesture_at(edit tracker: Tracker, sample: Sample) -> Gesture? {
  update = tracker.add(sample) catch _ { return none }
  update.gesture
}

pub fn stays_put_when_flat(edit tracker: Tracker, sample: Sample) -> Bool {
  claim if is_nearly_flat(sample.acceleration) { not result }
  claim if tracker.gravity() is some(gravity) and is_nearly_flat(gravity) { not result }

  turns(edit tracker, sample)
}

pub fn stays_put_when_pushed_level(edit tracker: Tracker, sample: Sample) -> Bool {
  claim if could_be_pushed_level(sample.acceleration) { not result }

  turns(edit tracker, sample)
}

pub fn stays_put_when_moved_hard(edit tracker: Tracker, sample: Sample) -> Bool {
  claim if is_moving(tracker, 8.0) { not result }

  turns(edit tracker, sample)
}

// A sample within 22.5° of a boundary is outside every orientation, so a wobble there does nothing.
pub fn only_turns_well_past_a_boundary(edit tracker: Tracker, sample: Sample) -> Bool {
  claim if result and tracker.locked_to() is none {
    is_held_in(tracker.orientation(), sample.acceleration)
  }

  turns(edit tracker, sample)
}

// Two trackers that have had the same samples report the same gesture, and still agree afterward,
// whatever their touches, locks and screens.
pub fn touches_hide_no_gesture(edit one: Tracker, edit other: Tracker, sample: Sample) -> Bool {
  claim if (old one).senses_like(old other) { result and one.senses_like(other) }

  gesture_at(edit one, sample) == gesture_at(edit other, sample)
}

// Counts the shakes that are reported until half a second passes with no movement of 8 m/s².
pub fn reports_one_shake_once(edit tracker: Tracker, samples: [Sample]) -> Int {
  claim result <= 1

  var shakes = 0, last_moved = 0s
  for sample in samples {
    invariant shakes == 0
      or (shakes == 1
        and tracker.is_shaking()
        and tracker.latest_time() is some(now)
        and last_moved <= now
        and tracker.shake_state().calm_for <= now - last_moved)

    update = tracker.add(sample) catch _ { continue }
    if is_moving(tracker, 8.0) { last_moved = sample.at }
    if shakes > 0 and sample.at - last_moved >= 500ms { break }
    if update.gesture == :shake { shakes += 1 }
  }

  shakes
}

// A burst is movements of 12 m/s² or more, with at most 350 ms between them. This returns false if
// a shake is ever reported other than at such a movement, 400 ms or more into its burst.
pub fn ignores_a_bump(samples: [Sample]) -> Bool {
  claim result

  var tracker = Tracker.new(), burst: Burst? = none
  for sample in samples {
    invariant if tracker.shake_state().run is some(run) {
      burst is some(hits)
        and tracker.latest_time() is some(now)
        and not tracker.is_shaking()
        and hits.first <= hits.last <= now
        and run.duration <= now - hits.first
        and now - hits.last <= run.since_stroke <= 350ms
    }

    invariant if burst is some(hits) {
      tracker.latest_time() is some(now) and hits.first <= hits.last <= now
    }

    update = tracker.add(sample) catch _ { continue }
    var lasted = 0s
    if is_moving(tracker, 12.0) {
      first = if burst is some(hits) and sample.at - hits.last <= 350ms {
        hits.first
      } else {
        sample.at
      }

      burst = Burst { first, last: sample.at }
      lasted = sample.at - first
    }

    if update.gesture == :shake and lasted < 400ms { return false }
  }

  true
}

data Burst { first: Duration, last: Duration }

// 0.1325 is the square of tan 20°.
spec fn is_nearly_flat(a: Vector) -> Bool { a.x * a.x + a.y * a.y <= 0.1325 * (a.z * a.z) }

// Whether a whole 1 g lies along a direction that's 20° from straight through the screen. The
// factors are its cosine and sine.
fn could_be_pushed_level(a: Vector) -> Bool {
  0.94 * a.z.abs() + 0.3421 * (a.x * a.x + a.y * a.y).sqrt() >= 9.80665
}

// Whether the screen's top is within 22.5° of the highest direction on it. 0.4142 is tan 22.5°.
spec fn is_held_in(orientation: Orientation, a: Vector) -> Bool {
  match orientation {
    :portrait => a.x.abs() <= 0.4142 * a.y
    :landscape_left => a.y.abs() <= 0.4142 * a.x
    :upside_down => a.x.abs() <= 0.4142 * -a.y
    :landscape_right => a.y.abs() <= 0.4142 * -a.x
  }
}

fn is_moving(tracker: Tracker, strength: F64) -> Bool {
  tracker.movement() is some(movement) and movement.length() >= strength
}
