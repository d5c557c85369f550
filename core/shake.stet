// Recognizes a shake: hard strokes, back and forth, at the pace of a hand.

import ./gravity { Vector }
import ./peak { Peak }
import ./run { Run, next_run }
import ./stroke { stroke_strength }

// A stir is a movement of at least this many m/s². It's weaker than a stroke, and keeps a shake
// going, so that one that flags isn't taken for two.
const stir_strength = 8.0

// A shake is over once nothing has stirred for this long.
const end_time = 500ms

// The sample that follows some lost ones may fall between two strokes, and mustn't end the shake.
const most_calm_per_sample = 200ms

// Turns, flips and lifts are held back for this long after a stir. It has to cover the pause
// between a slow shake's first strokes, before that's recognized.
const hold_time = 350ms

// Even a slow shake isn't calm for this long between two stirs.
const longest_lull = 200ms

// Something springy rings for longer, but dies away. So a stroke only completes a shake if it has
// this share of the strength of every recent movement.
const strength_kept = 0.7

pub type Shake {
  // Whether a shake has been reported, and hasn't ended.
  pub readonly is_shaking: Bool = false,
  pub readonly calm_for: Duration = 0s,

  // Whether anything has stirred since the samples began, or since a gap in them.
  pub readonly has_stirred: Bool = false,
  pub readonly run: Run? = none,

  // It outlasts a run, since ringing can break off and begin another.
  pub readonly peak: Peak = Peak.new(0.0),
}
  claim if @is_shaking { @run is none }

pub fn Shake.new() -> Shake { Shake {} }

// Returns true at the one sample where a shake is recognized.
pub fn Shake.follow(edit self, movement: Vector, elapsed: Duration) -> Bool {
  claim result == (@is_shaking and not old @is_shaking)
  claim @peak.remembers(movement.length(), 0s)

  if @is_shaking {
    @wait(movement, elapsed)
    return false
  }

  @measure(movement.length(), elapsed)
  @run = next_run(@run, movement, elapsed)
  is_dying_away = not @peak.is_at_most(movement.length() / strength_kept)
  @is_shaking = @run is some(run) and run.is_completed_by(movement) and not is_dying_away
  if @is_shaking { @run = none }
  @is_shaking
}

// For a sample that mustn't count toward a shake. It still shows whether the device has calmed
// down, so a shake that was reported carries on or ends as usual.
pub fn Shake.wait(edit self, movement: Vector, elapsed: Duration) {
  claim @peak.remembers(movement.length(), 0s)

  @measure(movement.length(), elapsed)
  @is_shaking = @is_shaking and @calm_for < end_time
  @run = none
}

fn Shake.measure(edit self, strength: F64, elapsed: Duration) {
  if strength >= stir_strength {
    @calm_for = 0s
    @has_stirred = true
  } else {
    @calm_for += min(elapsed, most_calm_per_sample)
  }

  // Its spans begin with a stroke, so that a knock out of the blue is remembered for all three.
  if @peak.is_at_most(stroke_strength) {
    @peak = Peak.new(strength)
  } else {
    @peak.follow(strength, elapsed)
  }
}

// Whether the device may be being shaken, which holds back turns, flips and lifts. Waiting costs
// little, so this errs toward yes: it's true after the first sample or a gap, until calm is seen.
pub fn Shake.is_agitated(self) -> Bool { @is_shaking or @calm_for < hold_time }

// Whether a stir was seen a moment ago, and may be why the device seems to lie flat. That saves a
// waiting turn, which would be stale if it really were flat, so this errs toward no. Unlike
// `is_agitated`, it's false after a gap, and is over in time for a short rest after a hard landing.
pub fn Shake.has_just_stirred(self) -> Bool { @has_stirred and @calm_for < longest_lull }

// For a gap in the samples. Nobody saw the device calm down, so a shake carries on across it.
pub fn Shake.interrupt(edit self) {
  claim @is_shaking == old @is_shaking

  self = Shake { is_shaking: @is_shaking }
}
