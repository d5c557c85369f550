// How each refusal reads when it's printed.

import motion { Correction, Sample, Tracker }
import vectors { vec3 }

// What a call fails with, on a tracker that has had a sample at 1 s.
fn refusal<E: Shown>(call: fn(edit Tracker) fails E) -> Text {
  var tracker = Tracker.new()
  expect tracker.add(Sample { at: 1s, acceleration: vec3(0.0, 9.81, 0.0) }) succeeds
  call(edit tracker) catch e { return "{e}" }
  "it wasn't refused"
}

test "a refused sample says whether it's out of range or out of order" {
  too_strong = Sample { at: 2s, acceleration: vec3(2e6, 0.0, 0.0) }
  too_old = Sample { at: 0s, acceleration: vec3(0.0, 9.81, 0.0) }
  expect refusal(tracker => { _ = tracker.add(too_strong) })
    == "the acceleration isn't a number within 1000000 m/s² of zero"
  expect refusal(tracker => { _ = tracker.add(too_old) })
    == "the sample is older than the one before it"
}

test "a refused list of orientations says that it needs one" {
  expect refusal(tracker => tracker.allow([])) == "a screen has to allow at least one orientation"
}

test "a refused neutral pose says which units it needs" {
  expect refusal(tracker => tracker.set_neutral(vec3(0.0, 0.0, 1.0)))
    == "the neutral pose isn't a reading of gravity in m/s²"
}

test "a refused correction says what the limits are" {
  expect refusal(tracker => tracker.set_correction(Correction { gain: vec3(1.3, 1.0, 1.0) }))
    == "gains run from 0.8 to 1.2, and offsets within 2 m/s² of 0"
}
