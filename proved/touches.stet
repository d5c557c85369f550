// Gestures don't depend on touches, the lock or the screen.

part of proved

// Two trackers that have had the same samples, corrections and calibrations report the same
// gesture, and still agree afterward, whatever their touches, locks and screens.
pub fn touches_hide_no_gesture(edit one: Tracker, edit other: Tracker, sample: Sample) -> Bool {
  claim if (old one).senses_like(old other) { result and one.senses_like(other) }

  spec agreed = one.senses_like(other)
  is_same = gesture_at(edit one, sample) == gesture_at(edit other, sample)

  // Comparing two whole runs of `add` at once takes the prover a long search, which can give out.
  // These steps only guide it. They compare one part at a time, in the order that `add` works them
  // out, so that each builds on those before it. The lift is all that's left for the claim.
  prove if agreed { identical(one.sides_state(), other.sides_state()) }
  prove if agreed { identical(one.correction(), other.correction()) }
  prove if agreed { one.calibration() == other.calibration() }
  prove if agreed { identical(one.latest_state(), other.latest_state()) }
  prove if agreed { identical(one.clearance_state(), other.clearance_state()) }
  prove if agreed { identical(one.shake_state(), other.shake_state()) }
  prove if agreed { identical(one.flip_state(), other.flip_state()) }
  is_same
}

fn gesture_at(edit tracker: Tracker, sample: Sample) -> Gesture? {
  update = tracker.add(sample) catch _ { return none }
  update.gesture
}
