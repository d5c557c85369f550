// Reads a handheld device's accelerometer as what its user meant.
//
// Give a Tracker each sample as it arrives. It reads no clock and no sensor itself, so the same
// calls always get the same answers.

pub module

must not panic

import vectors { vec3 }
import ./core/clearance { Clearance }
import ./core/correction { convert, is_within_limits }
import ./core/fit { fit }
import ./core/flip { Flip }
import ./core/gravity { Reading }
import ./core/lift { Lift }
import ./core/neutral { Neutral }
import ./core/pose { is_flat, is_weightless }
import ./core/screen { Screen }
import ./core/settling { Settling }
import ./core/shake { Shake }
import ./core/sides { Sides }
import ./core/time_near { TimeNearMean }
import ./core/tilt

// An acceleration in m/s². With the device upright and facing its user, x points right, y points up
// and z points at the user. At rest, it's 1 g toward the sky.
pub type Vector = gravity.Vector

// portrait, landscape_left, upside_down or landscape_right. Left and right are where the device's
// top edge points.
pub type Orientation = pose.Orientation

// Two angles in degrees, as the user sees the screen. `right` grows as its right edge dips, and
// `forward` as its top edge tips away. NOTES.md covers a neutral pose that's on its side.
pub type Tilt = tilt.Tilt

// A `gain` and an `offset` for each axis. A sample is corrected by subtracting the offset and
// dividing by the gain. `Correction {}` changes nothing.
pub type Correction = correction.Correction

// screen_up, top_edge_up, right_edge_up, bottom_edge_up, left_edge_up or screen_down.
pub type Side = sides.Side

// How the latest calibration stands.
pub type Calibration =
  | not_started
  | running
  | succeeded
  | failed  // No correction within the limits fits the six readings.
  | cancelled

// 1 g, in m/s².
pub const standard_gravity = gravity.standard_gravity

// No accelerometer reads this much on an axis, and refusing more keeps the arithmetic finite.
pub const max_acceleration = 1e6

// After a longer silence than this, what was measured before it is stale.
pub const max_sample_gap = 500ms

// What the accelerometer measured, including gravity. `at` may count from any fixed point.
pub data Sample { at: Duration, acceleration: Vector }

pub type BadSample = out_of_range | out_of_order

BadSample is Shown {
  fn text(self) -> Text {
    match self {
      :out_of_range => "the acceleration isn't a number within {max_acceleration} m/s² of zero"
      :out_of_order => "the sample is older than the one before it"
    }
  }
}

pub type NothingAllowed = screen.NothingAllowed

pub type BadCorrection = correction.BadCorrection

pub data BadNeutral {}

BadNeutral is Shown {
  fn text(self) -> Text { "the neutral pose isn't a reading of gravity in m/s²" }
}

pub type Gesture =
  | shake  // It's being shaken back and forth.
  | flip   // It was turned over, and has come to rest face down.
  | lift   // It was lying still, and has been raised to be looked at.

// What the interface should show after a sample, and the gesture that the sample completed.
pub data Update { orientation: Orientation, gesture: Gesture?, suggestion: Orientation? }

// Follows one device.
pub type Tracker {
  screen: Screen,
  touches: Size = 0,
  neutral: Neutral? = none,
  correction: Correction = Correction {},  // The one that `latest` was read with.
  calibration: Calibration = :not_started,
  sides: Sides = Sides.new(),
  latest: Latest? = none,
  clearance: Clearance = Clearance.new(),
  settling: Settling = Settling.new(),
  shake: Shake = Shake.new(),
  flip: Flip = Flip.new(),
  lift: Lift = Lift.new(),
}
  claim is_within_limits(@correction)

  // Only these calls turn the screen, or change what the caller has said.
  claim every pub method except [add, allow, unlock] { @orientation() == (old self).orientation() }
  claim every pub method except [add, allow, lock, unlock] {
    @waiting_turn() == (old self).waiting_turn()
  }
  claim every pub method except [set_touches] { @touches == old @touches }
  claim every pub method except [allow] { @allowed() == (old self).allowed() }
  claim every pub method except [lock, unlock, accept_suggestion] {
    @locked_to() == (old self).locked_to()
  }
  claim every pub method except [set_neutral] { identical(@neutral, old @neutral) }
  claim every pub method except [add, set_correction] {
    identical(@correction(), (old self).correction())
  }

  claim every pub method except [add, set_correction, start_calibration, cancel_calibration] {
    @calibration() == (old self).calibration()
      and @sides_remaining() == (old self).sides_remaining()
  }

  // Only a sample says how the device is held, though the end of a calibration forgets it.
  claim every pub method except [add] {
    @screen.held
      == if (old self).is_calibrating() and not @is_calibrating() { none } else { old @screen.held }
  }

  // No other call starts, ends or hides a gesture.
  claim every pub method except [
    add,
    restart,
    set_correction,
    start_calibration,
    cancel_calibration,
  ] { @senses_like(old self) }

type Latest { at: Duration, reading: Reading }

// The screen allows every orientation, and stays in this one until the device settles in another.
pub fn Tracker.new(orientation: Orientation = :portrait) -> Tracker {
  claim identical(result.correction(), Correction {}) and result.calibration() == :not_started

  Tracker { screen: Screen.new(orientation) }
}

// Takes the next sample. One that's refused changes nothing.
pub fn Tracker.add(edit self, sample: Sample) -> Update fails BadSample {
  claim fails
    == (not is_in_range(sample.acceleration)
      or (old @latest is some(latest) and sample.at < latest.at))
  claim if fails {
    identical(self, old self)
  } else {
    result.orientation == @orientation() and result.suggestion == @suggestion()
  }

  claim if @touches > 0 or @is_shaking() { @orientation() == (old self).orientation() }
  claim if @locked_to() is some(choice) {
    @orientation() == choice or @orientation() == (old self).orientation()
  }

  claim if @orientation() != (old self).orientation() and @locked_to() is none {
    @is_suited_by(@orientation())
  }

  claim @waiting_turn() is none
    or (@waiting_turn() == (old self).waiting_turn() and @orientation() == (old self).orientation())

  claim if succeeds {
    (result.gesture == :shake) == (@is_shaking() and not (old self).is_shaking())
  }

  // A sample only changes the correction by completing a calibration that succeeds.
  spec was_calibrating = old @calibration == :running
  claim identical(@correction(), (old self).correction())
    or (was_calibrating and @calibration() == :succeeded)
  claim @calibration() == old @calibration
    or (was_calibrating and @calibration() is :succeeded | :failed)
  claim if was_calibrating and succeeds {
    result.orientation == (old self).orientation()
      and result.gesture is none
      and result.suggestion is none
  }

  claim if was_calibrating and @calibration() != :running { @has_nothing_under_way() }

  if not is_in_range(sample.acceleration) { fail :out_of_range }
  if @latest is some(latest) and sample.at < latest.at { fail :out_of_order }

  if @latest is some(latest) and sample.at - latest.at > max_sample_gap { @restart() }

  // This comes first, so that the sample that completes a calibration is read with what it found.
  outcome = if @is_calibrating() { @calibrate(sample) } else { none }
  reading = @read(sample)
  is_off_level = @clearance.follow(reading)
  gesture = @recognize(reading, is_off_level)
  @rotate(reading, is_off_level)
  if outcome is some(ending) { @end_calibration(ending) }
  Update { orientation: @orientation(), gesture, suggestion: @suggestion() }
}

fn Tracker.read(edit self, sample: Sample) -> Reading {
  acceleration = @correction.apply(sample.acceleration)
  reading = match @latest {
    some(latest) => latest.reading.next(acceleration, sample.at - latest.at)
    none => Reading.first(acceleration)
  }

  @latest = Latest { at: sample.at, reading }
  reading
}

fn Tracker.recognize(edit self, reading: Reading, is_off_level: Bool) -> Gesture? {
  // No shake is taken for a flip or a lift.
  claim if @shake.is_agitated() { result is none or result == :shake }

  if @is_calibrating() {
    @shake.wait(reading.movement(), reading.elapsed)
    return none
  }

  is_shake = @shake.follow(reading.movement(), reading.elapsed)
  is_flip = @flip.follow(reading, @shake.is_agitated())
  is_lift = @lift.follow(reading, is_off_level, @shake.is_agitated())

  // No two can come together, so choosing one loses nothing.
  prove not (is_shake and is_flip) and not (is_shake and is_lift) and not (is_flip and is_lift)
  if is_shake { :shake } else if is_flip { :flip } else if is_lift { :lift } else { none }
}

fn Tracker.rotate(edit self, reading: Reading, is_off_level: Bool) {
  if is_flat(reading.gravity) { @screen.forget_pose() }
  if @is_laid_flat(reading) { @screen.drop_waiting_turn() }

  // Time under a finger doesn't count toward settling.
  settled = if @touches > 0 { none } else { @settling.follow(reading) }
  if not @is_free_to_turn(is_off_level) { return }

  // `allow` needs to know how the device is held, even during a calibration.
  if @is_calibrating() {
    @screen.note_pose(settled)
  } else {
    @screen.follow(settled)
    @screen.make_waiting_turn(reading)
  }
}

// A sample or unlocking may only turn the screen if the device isn't flat, shaken or touched.
fn Tracker.is_free_to_turn(self, is_off_level: Bool) -> Bool {
  is_off_level and not @shake.is_agitated() and @touches == 0
}

// Whether the device has really been put down. A shake can throw gravity and a sample flat too.
fn Tracker.is_laid_flat(self, reading: Reading) -> Bool {
  is_flat(reading.gravity) and is_flat(reading.acceleration) and not @shake.has_just_stirred()
}

// Returns how the calibration ends, if this sample completes it.
fn Tracker.calibrate(edit self, sample: Sample) -> Calibration? {
  @sides.follow(sample.acceleration, sample.at - (@latest?.at else sample.at))
  found = fit(try @sides.complete()) else return :failed
  @switch_to(found)
  :succeeded
}

// Nothing that was done during a calibration counts toward a later turn or gesture.
fn Tracker.end_calibration(edit self, outcome: Calibration) {
  @calibration = outcome
  @screen.forget_pose()
  @forget_progress()
}

// Says how many fingers are on the screen. Call it whenever that changes. After a touch, the device
// has to settle again, so that the screen doesn't turn between two quick taps.
pub fn Tracker.set_touches(edit self, count: Size) {
  claim @touches == count

  @touches = count
  if count > 0 { @settling = Settling.new() }
}

// Says which orientations the current screen allows. If the screen isn't in one of them, it has to
// turn at once, even while it's flat, shaken or touched. It then takes the first of these that's
// allowed: the orientation that it's locked to, the way the device is held, and the first in the
// list.
pub fn Tracker.allow(edit self, orientations: [Orientation]) fails NothingAllowed {
  claim fails == orientations.is_empty()
  claim if fails { identical(self, old self) } else { @allowed() == orientations }
  claim if orientations.has((old self).orientation()) { @orientation() == (old self).orientation() }
  claim @waiting_turn()
    == if (old self).waiting_turn() is some(target) and @allowed().has(target) {
      some(target)
    } else {
      none
    }

  claim if succeeds and not orientations.has((old self).orientation()) {
    if old @locked_to() is some(choice) and orientations.has(choice) {
      @orientation() == choice
    } else if old @screen.held is some(held) and orientations.has(held) {
      @orientation() == held
    } else {
      @orientation() == orientations[0]
    }
  }

  @screen.allow(orientations)
}

// Locks rotation in the current orientation. Turning the device then only makes a suggestion.
pub fn Tracker.lock(edit self) {
  claim @locked_to() == some((old self).locked_to() else @orientation()) and @waiting_turn() is none

  @screen.lock()
}

// Unlocks rotation, and turns the screen at once to any suggestion that's on offer. If the device
// is flat, shaken or touched, or held in a way that the suggestion doesn't suit, that turn waits
// for the next sample at which it isn't. Laying the device flat drops it.
pub fn Tracker.unlock(edit self) {
  spec before = (old self).orientation()
  claim @locked_to() is none and @suggestion() is none
  claim if (old self).locked_to() is none { identical(self, old self) }
  spec was_free = (old self).is_free_to_turn((old self).is_still_off_level())
  claim match (old self).suggestion() {
    none => @orientation() == before and @waiting_turn() == (old self).waiting_turn()
    some(offer) => if was_free and (old self).is_suited_by(offer) {
      @orientation() == offer and @waiting_turn() is none
    } else {
      @orientation() == before and @waiting_turn() == offer
    }
  }

  claim @allowed().has(@orientation())
  claim if @touches > 0 or @is_shaking() or @is_calibrating() { @orientation() == before }

  offer = @suggestion()
  @screen.unlock(offer)
  if offer is not none and @is_free_to_turn(@is_still_off_level()) and @latest is some(latest) {
    @screen.make_waiting_turn(latest.reading)
  }
}

fn Tracker.is_still_off_level(self) -> Bool {
  @latest is some(latest) and @clearance.is_still_off_level(latest.reading)
}

// Locks rotation in the suggested orientation, or returns false if there's no suggestion. The
// screen turns at the next sample at which it's free to, so after the tap that accepted it.
pub fn Tracker.accept_suggestion(edit self) -> Bool {
  claim result == ((old self).suggestion() is not none)
  claim @locked_to() == ((old self).suggestion() else (old self).locked_to())

  not @is_calibrating() and @screen.accept_suggestion()
}

// Chooses the pose that has no tilt, by what `gravity()` returns in it. Until then, it's face up.
// It stays the same physical pose if the correction changes later.
pub fn Tracker.set_neutral(edit self, pose_gravity: Vector) fails BadNeutral {
  claim fails == (not is_in_range(pose_gravity) or pose_gravity.length() < 3.0)
  claim if fails { identical(self, old self) }

  if not is_in_range(pose_gravity) or is_weightless(pose_gravity) { fail BadNeutral {} }
  @neutral = Neutral.new(pose_gravity, @correction, @latest?.reading)
}

// Corrects the samples by numbers that `correction()` once returned. Gains run from 0.8 to 1.2, and
// offsets from -2 to 2 m/s². Unless they're refused, this cancels any calibration.
pub fn Tracker.set_correction(edit self, new: Correction) fails BadCorrection {
  claim succeeds
    == ([new.gain.x, new.gain.y, new.gain.z].all(gain => 0.8 <= gain <= 1.2)
      and [new.offset.x, new.offset.y, new.offset.z].all(offset => -2.0 <= offset <= 2.0))
  claim if fails { identical(self, old self) } else { identical(@correction(), new) }
  claim if succeeds {
    @calibration() == if old @calibration == :running { :cancelled } else { old @calibration }
  }

  claim @latest?.at == (old self).latest?.at

  if not is_within_limits(new) { fail BadCorrection {} }
  @cancel_calibration()
  if new != @correction() { @forget_progress() }
  @switch_to(new)
}

fn Tracker.switch_to(edit self, new: Correction) {
  proved require is_within_limits(new)

  previous = replace(edit @correction, new)
  if new != previous and edit @latest is some(latest) {
    latest.reading = latest.reading.converted(vector => convert(vector, previous, new))
  }
}

// Forgets a turn, a flip or a lift that's under way. The samples carry on, so gravity, a shake and
// what's known of the device being off the level are all kept.
fn Tracker.forget_progress(edit self) {
  @clearance.forget_progress()
  @settling = Settling.new()
  @flip.forget()
  @lift = Lift.new()
}

// Starts to find the correction, or starts again. Go on passing samples while the user rests the
// device on each of `sides_remaining()`, until `calibration()` is no longer running. Until
// then, there are no turns, suggestions or gestures.
pub fn Tracker.start_calibration(edit self) {
  claim @calibration() == :running and @sides_remaining() == Side.all

  @calibration = :running
  @sides = Sides.new()
}

// Keeps the old correction. It does nothing unless a calibration is running.
pub fn Tracker.cancel_calibration(edit self) {
  claim if old @calibration == :running {
    @calibration() == :cancelled
  } else {
    identical(self, old self)
  }

  if @is_calibrating() { @end_calibration(:cancelled) }
}

// Forgets the samples so far, so that the next may have any time. Call it if your clock is reset.
pub fn Tracker.restart(edit self) {
  claim @is_shaking() == (old self).is_shaking()

  @forget_progress()

  // The device may have moved unseen, so this also forgets what rests on unbroken samples.
  @latest = none
  @clearance = Clearance.new()
  @shake.interrupt()
  @sides.interrupt()

  // Gravity starts afresh, so it holds no old view of the screen, and a flip needs no fresh look.
  @flip = Flip.new()
}

pub fn Tracker.orientation(self) -> Orientation {
  claim @allowed().has(result)

  @screen.orientation
}

pub fn Tracker.allowed(self) -> [Orientation] { @screen.allowed }

// The orientation that the user chose, or none if rotation isn't locked.
pub fn Tracker.locked_to(self) -> Orientation? { @screen.locked_to }

// Where the screen would have turned if it weren't locked. It stays on offer through a touch, until
// the device is laid flat or settles another way, or a calibration starts.
pub fn Tracker.suggestion(self) -> Orientation? {
  claim if result is some(offer) {
    @locked_to() is not none and @allowed().has(offer) and offer != @orientation()
  }

  claim if @calibration() == :running { result is none }

  if @is_calibrating() { none } else { @screen.suggestion() }
}

// Whether a shake has been reported, and is still going on.
pub fn Tracker.is_shaking(self) -> Bool { @shake.is_shaking }

// The six numbers to save, and pass to `set_correction` next time.
pub fn Tracker.correction(self) -> Correction { @correction }

pub fn Tracker.calibration(self) -> Calibration { @calibration }

// The sides that the user has yet to rest the device on. There are none unless it's calibrating.
pub fn Tracker.sides_remaining(self) -> List<Side> {
  if @is_calibrating() { @sides.remaining() } else { [] }
}

fn Tracker.is_calibrating(self) -> Bool { @calibration == :running }

// How far the device is from its neutral pose, or none before the first sample and in a fall.
pub fn Tracker.tilt(self) -> Tilt? {
  reading = (try @latest).reading
  if is_weightless(reading.gravity) { return none }
  neutral = @neutral?.up_under(@correction) else vec3(0.0, 0.0, 1.0)
  tilt.measure(neutral, reading.up(), @orientation())
}

// The part of the latest corrected sample that's gravity, or none before the first sample.
pub fn Tracker.gravity(self) -> Vector? { @latest?.reading.gravity }

// The rest of the latest sample, or none before the first sample.
pub fn Tracker.movement(self) -> Vector? { @latest?.reading.movement() }

// NaN fails every comparison, so it's out of range too.
fn is_in_range(acceleration: Vector) -> Bool {
  acceleration.x.abs() <= max_acceleration
    and acceleration.y.abs() <= max_acceleration
    and acceleration.z.abs() <= max_acceleration
}

// For the proofs in proved.stet.
internal fn Tracker.waiting_turn(self) -> Orientation? { @screen.waiting_turn }
internal spec fn Tracker.latest_time(self) -> Duration? { @latest?.at }
internal spec fn Tracker.latest_acceleration(self) -> Vector? { @latest?.reading.acceleration }
internal spec fn Tracker.is_touched(self) -> Bool { @touches > 0 }
internal spec fn Tracker.latest_state(self) -> Reading? { @latest?.reading }
internal spec fn Tracker.clearance_state(self) -> Clearance { @clearance }
internal spec fn Tracker.settling_state(self) -> Settling { @settling }
internal spec fn Tracker.shake_state(self) -> Shake { @shake }
internal spec fn Tracker.flip_state(self) -> Flip { @flip }
internal spec fn Tracker.lift_state(self) -> Lift { @lift }
internal spec fn Tracker.sides_state(self) -> Sides { @sides }

internal spec fn Tracker.is_suited_by(self, orientation: Orientation) -> Bool {
  @latest is some(latest) and @screen.suits(orientation, latest.reading)
}

// Whether no turn, flip or lift has begun.
internal spec fn Tracker.has_nothing_under_way(self) -> Bool {
  @settling.candidate is none
    and @flip.needs_fresh_look
    and @flip.since_in_view is none
    and @flip.rest.first is none
    and @lift.since_rest is none
    and identical(@lift.rest_in_samples, TimeNearMean.new())
    and @lift.rest_in_gravity.first is none
    and @lift.look.first is none
}

// Whether two trackers agree on all that gestures are recognized from.
internal spec fn Tracker.senses_like(self, other: Tracker) -> Bool {
  identical(@latest, other.latest)
    and identical(@correction, other.correction)
    and @calibration == other.calibration
    and identical(@sides, other.sides)
    and identical(@clearance, other.clearance)
    and identical(@shake, other.shake)
    and identical(@flip, other.flip)
    and identical(@lift, other.lift)
}
