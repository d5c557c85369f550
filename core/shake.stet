// Recognizes a shake: hard strokes, back and forth, at the pace of a hand.

import ./gravity { Vector }
import ./pace { Pace, longest_stroke, most_late, shortest_stroke }
import ./peak { Peak }

// A stroke is a movement of at least this many m/s². It's above 1 g because a body can't come down
// faster than it falls, so however hard its steps land, they all make strokes the same way.
const stroke_strength = 12.0

// A weaker movement than a stroke keeps a shake going, so that one that flags isn't taken for two.
const stir_strength = 8.0

// A shake is over once nothing has stirred for this long.
const end_time = 500ms

// The sample that follows some lost ones may fall between two strokes, and mustn't end the shake.
const most_calm_per_sample = 200ms

// Even a slow shake isn't calm for this long between two strokes.
const longest_lull = 200ms

// A bump has a hit, a rebound and perhaps some ringing, and is over sooner than this.
const strokes_needed = 4
const time_needed = 400ms

// A heavy step is a stroke too, so one on each side of a bump would make it seem to last. The
// strokes between the first and the latest have to last this long by themselves.
const middle_time_needed = 200ms

// Something springy rings for longer, but dies away. So a stroke only completes a shake if it has
// this share of the strength of every recent movement.
const strength_kept = 0.7

pub type Shake {
  // Whether a shake has been reported, and hasn't ended.
  pub readonly is_shaking: Bool = false,
  pub readonly calm_for: Duration = 0s,

  // Whether anything has stirred since the samples began, or since a gap in them.
  pub readonly has_stirred: Bool = false,
  pub readonly run: Run? = none,

  // It outlasts a run, since ringing can break off and begin another.
  pub readonly peak: Peak = Peak.new(0.0),
}
  claim if @is_shaking { @run is none }

// Strokes that may become a shake.
pub data Run {
  // The way that the latest stroke goes, as a unit vector, the most that it has moved that way, and
  // its hardest movement.
  direction: Vector,
  reach: F64,
  hardest: Vector,

  pace: Pace,
  strokes: StrokeCount = 1,
  duration: Duration = 0s,

  // Times since the latest stroke's first sample, and since its last.
  since_stroke: Duration = 0s,
  paused_for: Duration = 0s,

  // Times since the run began. Its middle is every stroke but the first and the latest.
  middle_began: Duration = 0s,
  middle_ended: Duration = 0s,
}

pub type StrokeCount = Int where 1 <= it <= strokes_needed

pub fn Shake.new() -> Shake { Shake {} }

// Returns true at the one sample where a shake is recognized.
pub fn Shake.follow(edit self, movement: Vector, elapsed: Duration) -> Bool {
  claim result == (@is_shaking and not old @is_shaking)
  claim @peak.remembers(movement.length(), 0s)

  if @is_shaking {
    @wait(movement, elapsed)
    return false
  }

  @measure(movement.length(), elapsed)
  @run = next_run(@run, movement, elapsed)
  is_dying_away = not @peak.is_at_most(movement.length() / strength_kept)
  @is_shaking = @run is some(run) and run.is_completed_by(movement) and not is_dying_away
  if @is_shaking { @run = none }
  @is_shaking
}

// For a sample that mustn't count toward a shake. It still shows whether the device has calmed
// down, so a shake that was reported carries on or ends as usual.
pub fn Shake.wait(edit self, movement: Vector, elapsed: Duration) {
  claim @peak.remembers(movement.length(), 0s)

  @measure(movement.length(), elapsed)
  @is_shaking = @is_shaking and @calm_for < end_time
  @run = none
}

fn Shake.measure(edit self, strength: F64, elapsed: Duration) {
  if strength >= stir_strength {
    @calm_for = 0s
    @has_stirred = true
  } else {
    @calm_for += min(elapsed, most_calm_per_sample)
  }

  // Its spans begin with a stroke, so that a knock out of the blue is remembered for all three.
  if @peak.is_at_most(stroke_strength) {
    @peak = Peak.new(strength)
  } else {
    @peak.follow(strength, elapsed)
  }
}

// Whether the device is being shaken, or may be between the first strokes of a shake.
pub fn Shake.is_agitated(self) -> Bool { @is_shaking or @calm_for < longest_stroke }

// Whether a stroke may be making the device seem to lie flat. Unlike `is_agitated`, it goes only by
// what's been seen, and is soon over, so that a short rest after a hard landing still counts.
pub fn Shake.is_mid_stroke(self) -> Bool { @has_stirred and @calm_for < longest_lull }

// For a gap in the samples. Nobody saw the device calm down, so a shake carries on across it.
pub fn Shake.interrupt(edit self) {
  claim @is_shaking == old @is_shaking

  self = Shake { is_shaking: @is_shaking }
}

fn next_run(previous: Run?, movement: Vector, elapsed: Duration) -> Run? {
  strength = movement.length()
  is_stroke = strength >= stroke_strength
  direction = movement.normalize_or_zero()
  first = Run { direction, reach: strength, hardest: movement, pace: Pace.new(elapsed) }
  fresh: Run? = if is_stroke { first } else { none }

  var run = previous else return fresh
  run.duration += elapsed
  run.since_stroke += elapsed
  run.paused_for += elapsed
  if run.paused_for > longest_stroke or run.since_stroke > longest_stroke + most_late {
    return fresh
  }

  // A stroke is taken to go straight back along the last, so that an oval has two a lap, as a line
  // does. If it ebbs, or goes much harder another way, it went the way of its hardest movement.
  // One that ebbs at once may only be the tail of the last, as in a figure of eight.
  has_ebbed = not is_stroke and run.since_stroke >= shortest_stroke
  if has_ebbed or run.reach < run.hardest.length() / 2.0 {
    run.direction = run.hardest.normalize_or_zero()
  }

  if not is_stroke { return run }

  // A turn of 120° or more is a reversal, so shaking in circles counts too.
  if direction.dot(run.direction) <= -0.5 {
    run.pace = run.pace.after(run.since_stroke, elapsed) else return run.retry(first)
    run.reverse(movement)
  }

  // A step that comes at a slant of over 60° doesn't carry on the stroke before it.
  if direction.dot(run.direction) >= 0.5 { run.paused_for = 0s }
  if direction.dot(run.direction) > 0.0 {
    run.reach = max(run.reach, movement.dot(run.direction))
    if strength > run.hardest.length() { run.hardest = movement }
  }

  run
}

// What follows a run that seems to be a rattle. If it was early from the start, it may only have
// begun partway round an oval, so its line is kept. Otherwise that line was a poor one.
fn Run.retry(self, first: Run) -> Run {
  if @strokes == 1 or @pace.early > 0s { Run { ..first, direction: -@direction } } else { first }
}

fn Run.reverse(edit self, movement: Vector) {
  if @strokes == 1 { @middle_began = @duration } else { @middle_ended = @duration - @paused_for }
  @direction = -@direction
  @reach = 0.0
  @hardest = movement
  @strokes = min(@strokes + 1, strokes_needed)
  @since_stroke = 0s
}

fn Run.is_completed_by(self, movement: Vector) -> Bool {
  @strokes == strokes_needed
    and @pace.is_kept
    and @duration >= time_needed
    and @middle_ended - @middle_began >= middle_time_needed
    and movement.length() >= stroke_strength
}
