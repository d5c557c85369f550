// Counts strokes that come back and forth in a row, until there are enough for a shake.

import ./gravity { Vector }
import ./pace { Pace }
import ./stroke { Stroke, is_stroke }

// A bump has a hit, a rebound and perhaps some ringing, and is over sooner than this.
const strokes_needed = 4
const time_needed = 400ms

// A heavy step is a stroke too, so one on each side of a bump would make it seem to last. The
// strokes between the first and the latest have to last this long by themselves.
const middle_time_needed = 200ms

pub type Run {
  pub readonly latest: Stroke,
  pub readonly pace: Pace,
  pub readonly strokes: StrokeCount = 1,
  pub readonly duration: Duration = 0s,

  // Times since the run began. Its middle is every stroke but the first and the latest.
  middle_began: Duration = 0s,
  middle_ended: Duration = 0s,
}

pub type StrokeCount = Int where 1 <= it <= strokes_needed

// The run that's under way after one more sample, which may have begun it.
pub fn next_run(previous: Run?, movement: Vector, elapsed: Duration) -> Run? {
  var run = previous else return begun_by(movement, elapsed)
  run.duration += elapsed
  run.latest.pass_time(elapsed)
  if run.latest.has_lapsed() { return begun_by(movement, elapsed) }
  run.follow(movement, elapsed)
  run
}

fn begun_by(movement: Vector, elapsed: Duration) -> Run? {
  if is_stroke(movement) { Run.new(Stroke.new(movement), elapsed) } else { none }
}

fn Run.new(first: Stroke, elapsed: Duration) -> Run {
  Run { latest: first, pace: Pace.new(elapsed) }
}

fn Run.follow(edit self, movement: Vector, elapsed: Duration) {
  @latest.correct_aim(movement)
  if not is_stroke(movement) { return }
  if @latest.is_reversed_by(movement) {
    pace = @pace.after(@latest.age, elapsed) else {
      self = Run.new(@first_after_rattle(movement), elapsed)
      return
    }

    @count_reversal(movement, pace)
  }

  @latest.extend(movement)
}

fn Run.count_reversal(edit self, movement: Vector, pace: Pace) {
  if @strokes == 1 {
    @middle_began = @duration
  } else {
    @middle_ended = @duration - @latest.paused_for
  }

  @strokes = min(@strokes + 1, strokes_needed)
  @pace = pace
  @latest.reverse(movement)
}

// A reversal that comes far too soon ends the run, and is the first stroke of another. If the one
// before it was on time, the strokes were being aimed along a poor line, so it takes a new one.
// Otherwise the run may only have begun partway round an oval, so its line is kept.
fn Run.first_after_rattle(self, movement: Vector) -> Stroke {
  was_on_time = @strokes > 1 and not @pace.was_early()
  if was_on_time { Stroke.new(movement) } else { @latest.new_opposite(movement) }
}

pub fn Run.is_completed_by(self, movement: Vector) -> Bool {
  @strokes == strokes_needed
    and @pace.is_kept
    and @duration >= time_needed
    and @middle_ended - @middle_began >= middle_time_needed
    and is_stroke(movement)
}
