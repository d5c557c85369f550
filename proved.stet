// This file is only here for its proofs, and the package's users can't import it. Each function
// makes the calls that a user would, and claims a rule from NOTES.md. The limits are written out
// again on purpose, so that a slip in the code's constants breaks a proof.

import vectors { vec3 }
import ./core/run { Run }
import ./core/time_near { TimeNearFirst, TimeNearMean }
import ./motion { Correction, Gesture, Orientation, Sample, Tracker, Vector }

// Whether a sample turned the screen.
fn turns(edit tracker: Tracker, sample: Sample) -> Bool {
  before = tracker.orientation()
  _ = tracker.add(sample) catch _ { return false }
  tracker.orientation() != before
}

fn gesture_at(edit tracker: Tracker, sample: Sample) -> Gesture? {
  update = tracker.add(sample) catch _ { return none }
  update.gesture
}

// What the tracker should make of its next sample.
fn corrected(tracker: Tracker, sample: Sample) -> Vector {
  Correction { gain, offset } = tracker.correction()
  raw = sample.acceleration
  vec3((raw.x - offset.x) / gain.x, (raw.y - offset.y) / gain.y, (raw.z - offset.z) / gain.z)
}

pub type Input = sample(Sample) | call(Call)

pub type Call =
  | set_touches(Size)
  | unlock
  | start_calibration
  | cancel_calibration
  | set_correction(Correction)

// Returns whether the call ended a calibration or changed the correction.
fn interrupts(edit tracker: Tracker, call: Call) -> Bool {
  spec earlier = old tracker
  claim tracker.latest_time() == earlier.latest_time()
  claim identical(tracker.shake_state(), earlier.shake_state())
  claim if result {
    tracker.has_nothing_under_way()
  } else {
    identical(tracker.flip_state(), earlier.flip_state())
      and identical(tracker.lift_state(), earlier.lift_state())
      and (tracker.settling_state().candidate is none
        or identical(tracker.settling_state(), earlier.settling_state()))
      and (is_calibrating(tracker) or not is_calibrating(earlier))
  }

  was_calibrating = is_calibrating(tracker)
  before = tracker.correction()
  match call {
    :set_touches(count) => tracker.set_touches(count)
    :unlock => tracker.unlock()
    :start_calibration => tracker.start_calibration()
    :cancel_calibration => tracker.cancel_calibration()
    :set_correction(correction) => tracker.set_correction(correction) catch _ {}
  }

  (was_calibrating and not is_calibrating(tracker)) or tracker.correction() != before
}

fn is_calibrating(tracker: Tracker) -> Bool { tracker.calibration() == :running }

// It's read by the correction that the caller sees afterward, even if the sample changed that.
pub fn reads_the_corrected_sample(edit tracker: Tracker, sample: Sample) {
  claim if succeeds {
    identical(tracker.latest_acceleration(), some(corrected(tracker, sample)))
  }

  _ = tracker.add(sample)
}

pub fn no_correction_changes_no_sample(sample: Sample) -> Vector {
  claim if sample.acceleration.is_finite() { result == sample.acceleration }

  corrected(Tracker.new(), sample)
}

// Whatever samples come, a calibration that fails or is cancelled leaves the correction as it was.
pub fn only_success_changes_the_correction(edit tracker: Tracker, samples: [Sample]) {
  claim tracker.calibration() == :succeeded
    or identical(tracker.correction(), (old tracker).correction())

  tracker.start_calibration()
  for sample in samples {
    _ = tracker.add(sample) catch _ { continue }
  }

  tracker.cancel_calibration()
}

pub fn stays_put_when_flat(edit tracker: Tracker, sample: Sample) -> Bool {
  claim if is_nearly_flat(corrected(old tracker, sample)) { not result }
  claim if tracker.gravity() is some(gravity) and is_nearly_flat(gravity) { not result }

  turns(edit tracker, sample)
}

pub fn stays_put_when_pushed_level(edit tracker: Tracker, sample: Sample) -> Bool {
  claim if could_be_pushed_level(corrected(old tracker, sample)) { not result }

  turns(edit tracker, sample)
}

pub fn stays_put_when_moved_hard(edit tracker: Tracker, sample: Sample) -> Bool {
  claim if is_moving(tracker, 8.0) { not result }

  turns(edit tracker, sample)
}

// A sample within 22.5° of a boundary is outside every orientation, so a wobble there does nothing.
// That angle is in the screen's plane, so it only limits a wobble because the sample is raised too.
// The exception is a turn that unlocking left waiting, which is only made once.
pub fn only_turns_well_past_a_boundary(edit tracker: Tracker, sample: Sample) -> Bool {
  spec acceleration = corrected(old tracker, sample)
  claim if result and tracker.locked_to() is none {
    (is_held_in(tracker.orientation(), acceleration) and is_raised(acceleration))
      or (tracker.orientation() == (old tracker).waiting_turn() and tracker.waiting_turn() is none)
  }

  turns(edit tracker, sample)
}

// Returns whether unlocking turned the screen.
pub fn unlocking_stays_put_when_flat(edit tracker: Tracker) -> Bool {
  claim if result {
    tracker.gravity() is some(gravity)
      and tracker.latest_acceleration() is some(acceleration)
      and not is_nearly_flat(gravity)
      and not is_nearly_flat(acceleration)
      and not could_be_pushed_level(acceleration)
  }

  before = tracker.orientation()
  tracker.unlock()
  tracker.orientation() != before
}

// Returns whether unlocking turned the screen.
pub fn unlocking_suits_the_grip(edit tracker: Tracker) -> Bool {
  claim if result { suits_the_grip(tracker) }

  before = tracker.orientation()
  tracker.unlock()
  tracker.orientation() != before
}

// This has no exception for a waiting turn.
pub fn a_turn_suits_the_grip(edit tracker: Tracker, sample: Sample) -> Bool {
  claim if result and tracker.locked_to() is none { suits_the_grip(tracker) }

  has_turned = turns(edit tracker, sample)
  proof judges_the_grip(tracker)
  has_turned
}

proof fn judges_the_grip(tracker: Tracker) {
  claim tracker.is_suited_by(tracker.orientation()) == suits_the_grip(tracker)
}

// Whether the screen is within 112.5° of both gravity and the sample, and neither is clearly in
// another orientation that's allowed.
spec fn suits_the_grip(tracker: Tracker) -> Bool {
  tracker.gravity() is some(gravity)
    and tracker.latest_acceleration() is some(acceleration)
    and suits(tracker, gravity)
    and suits(tracker, acceleration)
}

spec fn suits(tracker: Tracker, a: Vector) -> Bool {
  clearly_held_in(a) == tracker.orientation()
    or (not is_turned_from(tracker.orientation(), a)
      and not (clearly_held_in(a) is some(other) and tracker.allowed().has(other)))
}

// Returns false if an offer or a waiting turn is ever left once the device lies flat: the sample
// and gravity are, and there's been no movement of 8 m/s² for 200 ms, or since a gap.
pub fn keeps_no_offer_once_flat(edit tracker: Tracker, inputs: [Input]) -> Bool {
  claim result

  tracker.restart()
  var now: Duration? = none, last_moved: Duration? = none
  for input in inputs {
    invariant now == tracker.latest_time()
    invariant tracker.shake_state().has_stirred == (last_moved is not none)
    invariant if last_moved is some(moved) {
      now is some(time)
        and moved <= time
        and tracker.shake_state().calm_for >= min(time - moved, 200ms)
    }

    sample = match input {
      :sample(next) => next
      :call(call) => {
        _ = interrupts(edit tracker, call)
        continue
      }
    }

    update = tracker.add(sample) catch _ { continue }
    acceleration = corrected(tracker, sample)
    gravity = tracker.gravity() else return false
    if is_gap(now, sample.at) { last_moved = none }
    now = sample.at
    if is_moving(tracker, 8.0) { last_moved = sample.at }
    is_calm = not (last_moved is some(moved) and sample.at - moved < 200ms)
    if is_calm and is_nearly_flat(gravity) and is_nearly_flat(acceleration) {
      if update.suggestion is not none or tracker.waiting_turn() is not none { return false }
    }
  }

  true
}

// Returns false if a sample makes a new suggestion, and unlocking then doesn't take it at once. A
// sample that turns the screen back to the user's choice may only uncover an old one.
pub fn unlocking_takes_a_new_suggestion(edit tracker: Tracker, sample: Sample) -> Bool {
  claim result

  (before, showing) = (tracker.suggestion(), tracker.orientation())
  update = tracker.add(sample) catch _ { return true }
  if update.orientation != showing { return true }
  tracker.unlock()
  update.suggestion is none
    or update.suggestion == before
    or update.suggestion == tracker.orientation()
}

// A sample only ends a waiting turn by making it, if the device is held in another orientation,
// which the screen then has, or if it's flat and not moving hard.
pub fn never_loses_a_waiting_turn(edit tracker: Tracker, sample: Sample) {
  claim if (old tracker).waiting_turn() is some(target) {
    tracker.waiting_turn() == target
      or tracker.orientation() == target
      or is_held_in(tracker.orientation(), corrected(old tracker, sample))
      or (tracker.gravity() is some(gravity)
        and tracker.latest_acceleration() is some(acceleration)
        and is_nearly_flat(gravity)
        and is_nearly_flat(acceleration)
        and not is_moving(tracker, 8.0))
  }

  _ = tracker.add(sample) catch _ { return }
}

// Returns false if the screen turns, or there's a flip or a lift, less than 350 ms after a movement
// of 8 m/s². That covers the first strokes of a shake, before it's recognized.
pub fn waits_between_strokes(edit tracker: Tracker, inputs: [Input]) -> Bool {
  claim result

  var last_moved: Duration? = none, is_too_soon = false
  for input in inputs {
    invariant if last_moved is some(moved) {
      tracker.latest_time() is some(now)
        and moved <= now
        and tracker.shake_state().calm_for <= now - moved
    }

    invariant if is_too_soon { tracker.shake_state().calm_for < 350ms }

    before = tracker.orientation()
    sample = match input {
      :sample(next) => next
      :call(call) => {
        _ = interrupts(edit tracker, call)
        if is_too_soon and tracker.orientation() != before { return false }
        continue
      }
    }

    update = tracker.add(sample) catch _ { continue }
    if is_moving(tracker, 8.0) { last_moved = sample.at }
    is_too_soon = last_moved is some(moved) and sample.at - moved < 350ms
    if is_too_soon {
      if update.orientation != before or update.gesture is some(:flip | :lift) { return false }
    }
  }

  true
}

// Returns false if an unlocked screen ever turns to `target` before gravity has been there, raised,
// for 300 ms with no touch, gap, calibration or change of correction, unless that turn was waiting.
pub fn waits_for_a_pose_to_settle(
  edit tracker: Tracker,
  target: Orientation,
  inputs: [Input],
) -> Bool {
  claim result

  tracker.restart()
  tracker.unlock()
  tracker.set_touches(0)
  var now: Duration? = none, held_since: Duration? = none, is_touched = false
  for input in inputs {
    invariant now == tracker.latest_time() and tracker.locked_to() is none
    invariant is_touched == tracker.is_touched()
    invariant if is_touched { tracker.settling_state().candidate is none }
    invariant if held_since is some(held) { now is some(time) and held <= time }
    invariant if tracker.settling_state().candidate == target and not is_calibrating(tracker) {
      has_lasted(tracker.settling_state().steady, held_since, now)
    }

    match input {
      :call(call) => {
        if call is :set_touches(count) { is_touched = count > 0 }
        if interrupts(edit tracker, call) or is_touched { held_since = none }
      }
      :sample(sample) => {
        was_calibrating = is_calibrating(tracker)
        before = tracker.orientation()
        was_waiting = tracker.waiting_turn() == target
        update = tracker.add(sample) catch _ { continue }
        gravity = tracker.gravity() else return false
        if is_gap(now, sample.at) { held_since = none }
        now = sample.at
        is_held = is_raised(gravity) and is_held_in(target, gravity) and not is_touched
        held_since = if is_held and not was_calibrating { held_since else sample.at } else { none }
        if update.orientation == target and before != target and not was_waiting {
          held = held_since else return false
          if sample.at - held < 300ms { return false }
        }
      }
    }
  }

  true
}

// Returns the suggestion after a sample.
pub fn keeps_a_suggestion_until_flat(edit tracker: Tracker, sample: Sample) -> Orientation? {
  claim if succeeds and tracker.gravity() is some(gravity) {
    if is_nearly_flat(gravity) or is_calibrating(old tracker) {
      result is none
    } else if tracker.is_touched() {
      result == (old tracker).suggestion()
    }
  }

  tracker.add(sample).suggestion
}

// Two trackers that have had the same samples, corrections and calibrations report the same
// gesture, and still agree afterward, whatever their touches, locks and screens.
pub fn touches_hide_no_gesture(edit one: Tracker, edit other: Tracker, sample: Sample) -> Bool {
  claim if (old one).senses_like(old other) { result and one.senses_like(other) }

  spec agreed = one.senses_like(other)
  is_same = gesture_at(edit one, sample) == gesture_at(edit other, sample)
  prove if agreed { identical(one.sides_state(), other.sides_state()) }
  prove if agreed { identical(one.correction(), other.correction()) }
  prove if agreed { one.calibration() == other.calibration() }
  prove if agreed { identical(one.latest_state(), other.latest_state()) }
  prove if agreed { identical(one.clearance_state(), other.clearance_state()) }
  prove if agreed { identical(one.shake_state(), other.shake_state()) }
  prove if agreed { identical(one.flip_state(), other.flip_state()) }
  prove if agreed {
    identical(one.lift_state().rest_in_samples, other.lift_state().rest_in_samples)
  }

  prove if agreed {
    identical(one.lift_state().rest_in_gravity, other.lift_state().rest_in_gravity)
  }

  prove if agreed { identical(one.lift_state().look, other.lift_state().look) }
  prove if agreed { identical(one.lift_state(), other.lift_state()) }
  is_same
}

// Counts the shakes that are reported until half a second passes with no movement of 8 m/s².
pub fn reports_one_shake_once(edit tracker: Tracker, inputs: [Input]) -> Int {
  claim result <= 1

  var shakes = 0, last_moved = 0s
  for input in inputs {
    invariant shakes == 0
      or (shakes == 1
        and tracker.is_shaking()
        and tracker.latest_time() is some(now)
        and last_moved <= now
        and tracker.shake_state().calm_for <= now - last_moved)

    sample = match input {
      :sample(next) => next
      :call(call) => {
        _ = interrupts(edit tracker, call)
        continue
      }
    }

    update = tracker.add(sample) catch _ { continue }
    if is_moving(tracker, 8.0) { last_moved = sample.at }
    if shakes > 0 and sample.at - last_moved >= 500ms { break }
    if update.gesture == :shake { shakes += 1 }
  }

  shakes
}

// A burst is movements of 12 m/s² or more, with at most 350 ms between them. This returns false if
// a shake is ever reported other than at such a movement, 400 ms or more into its burst. A
// sample during a calibration ends a burst.
pub fn ignores_a_bump(inputs: [Input]) -> Bool {
  claim result

  var tracker = Tracker.new(), burst: Burst? = none
  for input in inputs {
    invariant if tracker.shake_state().run is some(run) {
      burst is some(hits)
        and tracker.latest_time() is some(now)
        and not tracker.is_shaking()
        and hits.first <= hits.last <= now
        and run.duration <= now - hits.first
        and now - hits.last <= run.latest.paused_for <= 350ms
    }

    invariant if burst is some(hits) {
      tracker.latest_time() is some(now) and hits.first <= hits.last <= now
    }

    sample = match input {
      :sample(next) => next
      :call(call) => {
        _ = interrupts(edit tracker, call)
        continue
      }
    }

    was_calibrating = is_calibrating(tracker)
    update = tracker.add(sample) catch _ { continue }
    var lasted = 0s
    if was_calibrating {
      burst = none
    } else if is_moving(tracker, 12.0) {
      first = if burst is some(hits) and sample.at - hits.last <= 350ms {
        hits.first
      } else {
        sample.at
      }

      burst = Burst { first, last: sample.at }
      lasted = sample.at - first
    }

    if update.gesture == :shake and lasted < 400ms { return false }
  }

  true
}

data Burst { first: Duration, last: Duration }

// Returns false if a shake is ever reported before its fourth stroke.
pub fn needs_four_strokes(samples: [Sample]) -> Bool {
  claim result

  var tracker = Tracker.new(), now: Duration? = none, latest: Stroke? = none
  for sample in samples {
    invariant not is_calibrating(tracker) and now == tracker.latest_time()
    invariant (tracker.shake_state().run is none) == (latest is none)
    invariant if tracker.shake_state().run is some(run) and latest is some(stroke) {
      now is some(time) and is_stroke_of(run, stroke, time)
    }

    was_shaking = tracker.is_shaking()
    update = tracker.add(sample) catch _ { continue }
    movement = tracker.movement() else return false
    if is_gap(now, sample.at) { (now, latest) = (none, none) }
    latest = next_stroke(latest, movement, sample.at, sample.at - (now else sample.at))
    now = sample.at
    if update.gesture == :shake {
      stroke = latest else return false
      if stroke.number < 4 or not stroke.timing.is_steady { return false }
    }

    if was_shaking or tracker.is_shaking() { latest = none }
  }

  true
}

// `number` counts the strokes in a row, up to four.
data Stroke {
  direction: Vector,
  reach: F64,
  hardest: Vector,
  began: Duration,
  ended: Duration,
  timing: Timing,
  number: Int = 1,
}

spec fn is_stroke_of(run: Run, stroke: Stroke, now: Duration) -> Bool {
  timing = stroke.timing
  identical(run.latest.direction, stroke.direction)
    and identical(run.latest.reach, stroke.reach)
    and identical(run.latest.hardest, stroke.hardest)
    and run.pace.state() == (timing.is_steady, timing.lead, timing.slack, timing.interval)
    and run.strokes == stroke.number
    and run.latest.age == now - stroke.began
    and run.latest.paused_for == now - stroke.ended
    and 0s <= run.latest.age <= 500ms
    and 0s <= run.latest.paused_for <= 350ms
}

// A movement of 12 m/s² is the next stroke if it turns 120° or more from the way that the last one
// went, within 350 ms of its end and 500 ms of its start, and isn't a rattle. A stroke goes
// straight back along the last. Once it has ebbed, 40 ms or more after it began, or has been twice
// as hard another way, it goes by its hardest movement.
fn next_stroke(previous: Stroke?, movement: Vector, at: Duration, elapsed: Duration) -> Stroke? {
  strength = movement.length()
  direction = movement.normalize_or_zero()
  first = Stroke {
    direction,
    reach: strength,
    hardest: movement,
    began: at,
    ended: at,
    timing: Timing { slack: min(elapsed, 40ms) },
  }

  fresh: Stroke? = if strength >= 12.0 { first } else { none }
  var last = previous else return fresh
  if at - last.ended > 350ms or at - last.began > 500ms { return fresh }
  if (fresh is none and at - last.began >= 40ms) or last.reach < last.hardest.length() * 0.5 {
    last.direction = last.hardest.normalize_or_zero()
  }

  if fresh is none { return last }
  if direction.dot(last.direction) <= -0.5 {
    back = Stroke { ..first, direction: -last.direction }
    timing = next_timing(last.timing, at - last.began, elapsed)
      else return if last.number == 1 or last.timing.lead > 0s { back } else { first }
    last = Stroke { ..back, reach: 0.0, ended: last.ended, timing, number: min(last.number, 3) + 1 }
  }

  if direction.dot(last.direction) >= 0.5 { last.ended = at }
  if not (direction.dot(last.direction) > 0.0) { return last }
  hardest = if strength > last.hardest.length() { movement } else { last.hardest }
  Stroke { ..last, reach: max(last.reach, movement.dot(last.direction)), hardest }
}

// `lead` is how far the strokes are ahead of one every 40 ms, and `slack` is how far they may be.
data Timing {
  slack: Duration,
  lead: Duration = 0s,
  interval: Duration = 0s,
  is_steady: Bool = true,
}

// Strokes are a rattle, which gives none, once their lead is as long as the wait for the sample
// that began the last one on time, or 40 ms. They're steady unless the latest two were both early,
// or the latest three took over 700 ms to begin.
fn next_timing(last: Timing, interval: Duration, elapsed: Duration) -> Timing? {
  lead = last.lead + 40ms - interval
  is_in_time = last.interval + interval <= 700ms
  if lead <= 0s {
    return Timing { slack: min(elapsed, 40ms), interval, is_steady: is_in_time }
  }

  if lead >= last.slack { return none }
  Timing { slack: last.slack, lead, interval, is_steady: is_in_time and last.lead <= 0s }
}

// Returns false if a shake is ever reported less than 600 ms after `knock`, at a movement with less
// than 70% of its strength.
pub fn ignores_what_dies_away(edit tracker: Tracker, knock: Sample, inputs: [Input]) -> Bool {
  claim result

  _ = tracker.add(knock) catch _ { return true }
  strength = (tracker.movement() else return false).length()
  if not (strength >= 12.0) { return true }
  prove tracker.shake_state().peak.remembers(strength, 0s)

  // A gap forgets the knock, but leaves too little time for a shake.
  var now = knock.at, was_gap = false
  for input in inputs {
    invariant tracker.latest_time() == now and knock.at <= now and now - knock.at < 600ms
    invariant if was_gap { now - knock.at > 500ms }
    invariant if was_gap and tracker.shake_state().run is some(run) {
      run.duration <= now - knock.at - 500ms
    }

    invariant if strength > 12.0 and not was_gap {
      tracker.shake_state().peak.remembers(strength, now - knock.at)
    }

    sample = match input {
      :sample(next) => next
      :call(call) => {
        _ = interrupts(edit tracker, call)
        continue
      }
    }

    update = tracker.add(sample) catch _ { continue }
    if sample.at - knock.at >= 600ms { break }
    was_gap = was_gap or is_gap(now, sample.at)
    now = sample.at
    movement = tracker.movement() else return false
    if update.gesture == :shake and movement.length() / 0.7 < strength { return false }
  }

  true
}

// Checks each flip that's reported. The screen was in view at most 3 s before, and since any
// earlier flip, gap, calibration or change of correction. Gravity has been face down for 300 ms,
// and the sample is face down too.
// Gravity lags, so after a calibration or a change, a sample has to have been in view as well.
pub fn only_reports_a_real_flip(edit tracker: Tracker, inputs: [Input]) -> Bool {
  claim result

  tracker.restart()
  var now: Duration? = none, viewed_at: Duration? = none, down_since: Duration? = none
  var needs_look = false
  for input in inputs {
    invariant now == tracker.latest_time()
    invariant if tracker.flip_state().since_in_view is some(since) and not is_calibrating(tracker) {
      now is some(time) and viewed_at is some(viewed) and viewed <= time and time - viewed <= since
    }

    invariant if down_since is some(down) { now is some(time) and down <= time }
    invariant is_calibrating(tracker) or has_lasted(tracker.flip_state().rest, down_since, now)
    invariant if needs_look {
      is_calibrating(tracker) or tracker.flip_state().needs_fresh_look
    }

    invariant if tracker.flip_state().needs_fresh_look {
      tracker.flip_state().since_in_view is none and tracker.flip_state().rest.first is none
    }

    sample = match input {
      :sample(next) => next
      :call(call) => {
        if interrupts(edit tracker, call) {
          (viewed_at, down_since, needs_look) = (none, none, true)
        }

        continue
      }
    }

    was_calibrating = is_calibrating(tracker)
    acceleration = corrected(tracker, sample)
    update = tracker.add(sample) catch _ { continue }
    gravity = tracker.gravity() else return false
    if is_gap(now, sample.at) { (viewed_at, down_since, needs_look) = (none, none, false) }
    if is_in_view(acceleration) { needs_look = false }
    now = sample.at
    if is_in_view(gravity) { viewed_at = sample.at }
    down_since = if is_face_down(gravity) { down_since else sample.at } else { none }
    if was_calibrating { (viewed_at, down_since, needs_look) = (none, none, true) }

    if update.gesture == :flip {
      viewed = viewed_at else return false
      down = down_since else return false
      if sample.at - viewed > 3s or sample.at - down < 300ms { return false }
      if needs_look or not is_face_down(acceleration) { return false }
      viewed_at = none
    }
  }

  true
}

// Checks each lift that's reported. The device lay flat and still at most 3 s before, and since any
// earlier lift, gap, calibration or change of correction. Gravity has been raised and in view for
// 300 ms, and the sample is in view and not flat. Either gravity or the samples may show the rest.
pub fn only_reports_a_real_lift(edit tracker: Tracker, inputs: [Input]) -> Bool {
  claim result

  tracker.restart()
  var now: Duration? = none, rest: Rest? = none, cluster: Cluster? = none
  var rested_at: Duration? = none, up_since: Duration? = none
  for input in inputs {
    invariant now == tracker.latest_time()
    invariant is_calibrating(tracker)
      or identical(tracker.lift_state().rest_in_gravity.first, rest?.gravity)
    invariant is_calibrating(tracker)
      or is_timing(tracker.lift_state().rest_in_samples, cluster, now)
    invariant if rest is some(still) { now is some(time) and still.since <= time }
    invariant is_calibrating(tracker)
      or has_lasted(tracker.lift_state().rest_in_gravity, rest?.since, now)
    invariant if tracker.lift_state().since_rest is some(since) and not is_calibrating(tracker) {
      now is some(time) and rested_at is some(rested) and rested <= time and time - rested <= since
    }

    invariant if up_since is some(up) { now is some(time) and up <= time }
    invariant is_calibrating(tracker) or has_lasted(tracker.lift_state().look, up_since, now)

    sample = match input {
      :sample(next) => next
      :call(call) => {
        if interrupts(edit tracker, call) {
          (rest, rested_at, up_since, cluster) = (none, none, none, none)
        }

        continue
      }
    }

    was_calibrating = is_calibrating(tracker)
    acceleration = corrected(tracker, sample)
    update = tracker.add(sample) catch _ { continue }
    gravity = tracker.gravity() else return false
    if is_gap(now, sample.at) {
      (now, rest, rested_at, up_since, cluster) = (none, none, none, none, none)
    }

    samples = next_cluster(cluster, acceleration, sample.at)
    cluster = samples
    now = sample.at
    still = if rest is some(before) and (gravity - before.gravity).length() <= 0.3 {
      before
    } else {
      Rest { gravity, since: sample.at }
    }

    rest = still
    is_still = sample.at - still.since >= 1s or sample.at - samples.since >= 1s
    if is_nearly_flat(gravity) and is_still { rested_at = sample.at }
    up_since = if is_raised(gravity) and is_in_view(gravity) {
      up_since else sample.at
    } else {
      none
    }

    if was_calibrating {
      (rest, rested_at, up_since, cluster) = (none, none, none, none)
    }

    if update.gesture == :lift {
      rested = rested_at else return false
      up = up_since else return false
      if sample.at - rested > 3s or sample.at - up < 300ms { return false }
      if not is_in_view(acceleration) or is_nearly_flat(acceleration) { return false }
      if could_be_pushed_level(acceleration) { return false }
      rested_at = none
    }
  }

  true
}

// Returns false if a lift is ever reported less than 800 ms after gravity was flat. A flat device
// that swings with each stride is back sooner than that.
pub fn ignores_a_swing(edit tracker: Tracker, samples: [Sample]) -> Bool {
  claim result

  var flat_at: Duration? = none
  for sample in samples {
    invariant if flat_at is some(flat) {
      tracker.latest_time() is some(now)
        and flat <= now
        and (is_calibrating(tracker) or tracker.lift_state().since_flat <= now - flat)
    }

    update = tracker.add(sample) catch _ { continue }
    if tracker.gravity() is some(gravity) and is_nearly_flat(gravity) { flat_at = sample.at }
    if update.gesture == :lift and flat_at is some(flat) and sample.at - flat < 800ms {
      return false
    }
  }

  true
}

// Gravity has stayed within 0.3 m/s² of this value since then.
data Rest { gravity: Vector, since: Duration }

// Each of `count` samples since then was within 0.3 m/s² of the mean of those before it.
data Cluster { mean: Vector, count: F64, since: Duration }

fn next_cluster(previous: Cluster?, acceleration: Vector, at: Duration) -> Cluster {
  if previous is some(last) and (acceleration - last.mean).length() <= 0.3 {
    count = last.count + 1.0
    Cluster { mean: last.mean + (acceleration - last.mean) / count, count, since: last.since }
  } else {
    Cluster { mean: acceleration, count: 1.0, since: at }
  }
}

spec fn is_timing(timer: TimeNearMean, cluster: Cluster?, now: Duration?) -> Bool {
  samples = cluster else return timer.mean is none
  identical(timer.mean, some(samples.mean))
    and identical(timer.count, samples.count)
    and now is some(time)
    and samples.since <= time
    and timer.duration <= time - samples.since
}

// Whether a timer has counted no more than the time that has really passed since `start`.
spec fn has_lasted(steady: TimeNearFirst, start: Duration?, now: Duration?) -> Bool {
  steady.first is none
    or (start is some(first) and now is some(time) and steady.duration <= time - first)
}

fn is_gap(previous: Duration?, at: Duration) -> Bool {
  previous is some(time) and at - time > 500ms
}

// 0.2174 is the square of tan 25°.
fn is_raised(a: Vector) -> Bool { a.x * a.x + a.y * a.y >= max(9.0, 0.2174 * (a.z * a.z)) }

fn is_face_down(a: Vector) -> Bool { is_nearly_flat(a) and a.z <= -3.0 }

// -0.174 is cos 100°.
fn is_in_view(a: Vector) -> Bool { not (a.length() < 3.0) and a.z >= -0.174 * a.length() }

// 0.1325 is the square of tan 20°.
fn is_nearly_flat(a: Vector) -> Bool { a.x * a.x + a.y * a.y <= 0.1325 * (a.z * a.z) }

// Whether a whole 1 g lies along a direction that's 20° from straight through the screen. The
// factors are its cosine and sine.
fn could_be_pushed_level(a: Vector) -> Bool {
  0.94 * a.z.abs() + 0.3421 * (a.x * a.x + a.y * a.y).sqrt() >= 9.80665
}

// Whether the screen's top is within 22.5° of the highest direction on it. 0.4142 is tan 22.5°.
fn is_held_in(orientation: Orientation, a: Vector) -> Bool {
  match orientation {
    :portrait => a.x.abs() <= 0.4142 * a.y
    :landscape_left => a.y.abs() <= 0.4142 * a.x
    :upside_down => a.x.abs() <= 0.4142 * -a.y
    :landscape_right => a.y.abs() <= 0.4142 * -a.x
  }
}

spec fn clearly_held_in(a: Vector) -> Orientation? {
  if not is_raised(a) { return none }
  if is_held_in(:portrait, a) { return :portrait }
  if is_held_in(:landscape_left, a) { return :landscape_left }
  if is_held_in(:upside_down, a) { return :upside_down }
  if is_held_in(:landscape_right, a) { return :landscape_right }
  none
}

// Whether the screen's top is more than 112.5° from the highest direction on it.
spec fn is_turned_from(orientation: Orientation, a: Vector) -> Bool {
  match orientation {
    :portrait => -a.y > 0.4142 * a.x.abs()
    :landscape_left => -a.x > 0.4142 * a.y.abs()
    :upside_down => a.y > 0.4142 * a.x.abs()
    :landscape_right => a.x > 0.4142 * a.y.abs()
  }
}

fn is_moving(tracker: Tracker, strength: F64) -> Bool {
  tracker.movement() is some(movement) and movement.length() >= strength
}
