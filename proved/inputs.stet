// How the proofs drive a tracker, and what they read from it.

part of proved

pub type Input = sample(Sample) | call(Call)

pub type Call =
  | set_touches(Size)
  | unlock
  | start_calibration
  | cancel_calibration
  | set_correction(Correction)

// What came of one input.
data Step {
  // It's none for a call, and for a sample that was refused.
  taken: (Sample, Update)? = none,

  // Whether it was a sample in a calibration, or a call that ended one or changed the correction.
  is_interruption: Bool = false,
}

fn perform(edit tracker: Tracker, input: Input) -> Step {
  match input {
    :call(call) => Step { is_interruption: interrupts(edit tracker, call) }
    :sample(sample) => {
      was_calibrating = is_calibrating(tracker)
      update = tracker.add(sample) catch _ { return Step {} }
      Step { taken: (sample, update), is_interruption: was_calibrating }
    }
  }
}

// Whether nothing from before this step may count toward a turn, a flip or a lift. `previous` is
// the time of the last sample before it.
fn Step.breaks_off(self, previous: Duration?) -> Bool {
  @is_interruption or (@taken is some((sample, _)) and is_gap(previous, sample.at))
}

// Returns whether the call ended a calibration or changed the correction.
fn interrupts(edit tracker: Tracker, call: Call) -> Bool {
  spec earlier = old tracker
  claim tracker.latest_time() == earlier.latest_time()
  claim identical(tracker.shake_state(), earlier.shake_state())
  claim if result {
    tracker.has_nothing_under_way()
  } else {
    identical(tracker.flip_state(), earlier.flip_state())
      and identical(tracker.lift_state(), earlier.lift_state())
      and (tracker.settling_state().candidate is none
        or identical(tracker.settling_state(), earlier.settling_state()))
      and (is_calibrating(tracker) or not is_calibrating(earlier))
  }

  was_calibrating = is_calibrating(tracker)
  before = tracker.correction()
  match call {
    :set_touches(count) => tracker.set_touches(count)
    :unlock => tracker.unlock()
    :start_calibration => tracker.start_calibration()
    :cancel_calibration => tracker.cancel_calibration()
    :set_correction(correction) => tracker.set_correction(correction) catch _ {}
  }

  (was_calibrating and not is_calibrating(tracker)) or tracker.correction() != before
}

// Whether a sample turned the screen.
fn turns(edit tracker: Tracker, sample: Sample) -> Bool {
  before = tracker.orientation()
  _ = tracker.add(sample) catch _ { return false }
  tracker.orientation() != before
}

// What the tracker should make of its next sample.
fn corrected(tracker: Tracker, sample: Sample) -> Vector {
  Correction { gain, offset } = tracker.correction()
  raw = sample.acceleration
  vec3((raw.x - offset.x) / gain.x, (raw.y - offset.y) / gain.y, (raw.z - offset.z) / gain.z)
}

fn is_calibrating(tracker: Tracker) -> Bool { tracker.calibration() == :running }

fn is_moving(tracker: Tracker, strength: F64) -> Bool {
  tracker.movement() is some(movement) and movement.length() >= strength
}

fn is_gap(previous: Duration?, at: Duration) -> Bool {
  previous is some(time) and at - time > 500ms
}

// Whether a timer has counted no more than the time that has really passed since `start`.
spec fn has_lasted(steady: TimeNearFirst, start: Duration?, now: Duration?) -> Bool {
  steady.first is none
    or (start is some(first) and now is some(time) and steady.duration <= time - first)
}
