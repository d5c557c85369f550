// A simulated device with a noisy sensor, which the tests turn, shake and carry about.

import math { tau }
import motion { Correction, Gesture, Orientation, Sample, Tracker, Vector }
import random
import vectors { vec3 }

// Samples per second, over the range that phones offer.
pub type Rate = Int where 25 <= it <= 400

// How far along a range a generated case is.
pub type Percent = Int where 0 <= it <= 100

pub fn between(low: F64, high: F64, part: Percent) -> F64 { low + (high - low) * F64(part) / 100.0 }

// In degrees. `incline` is 0 face up, 90 upright and 180 face down. `roll` is how far the device is
// turned counterclockwise from portrait.
pub data Attitude { incline: F64, roll: F64 = 0.0 }

pub const face_up = Attitude { incline: 0.0 }
pub const face_down = Attitude { incline: 180.0 }

pub fn upright(roll: F64) -> Attitude { Attitude { incline: 90.0, roll } }

// In the order of `Side.all`.
pub const six_sides = [
  face_up,
  upright(0.0),
  upright(90.0),
  upright(180.0),
  upright(270.0),
  Attitude { incline: 180.0, roll: 270.0 },
]

// What a perfect sensor reads at rest.
pub fn Attitude.gravity(self) -> Vector {
  incline = @incline.to_radians()
  roll = @roll.to_radians()
  vec3(incline.sin() * roll.sin(), incline.sin() * roll.cos(), incline.cos()) * 9.81
}

pub fn wave(hertz: F64, seconds: F64) -> F64 { (tau * hertz * seconds).sin() }

// What's left of a knock of strength 1 on something springy. It falls to 37% every `decay` seconds,
// and begins `lead` seconds into a swing.
pub fn ringing(hertz: F64, decay: F64, seconds: F64, lead: F64 = 0.0) -> F64 {
  (-seconds / decay).exp() * wave(hertz, seconds + lead)
}

// A sensor that reads a few percent off.
pub const skewed_sensor = Correction { gain: vec3(1.03, 0.97, 1.04), offset: vec3(0.3, -0.2, 0.4) }

// Draws from the whole range of corrections.
pub fn any_correction(parts: [Percent; 6]) -> Correction {
  gains = parts.map(part => F64(800 + 4 * part) / 1000.0)
  offsets = parts.map(part => between(-2.0, 2.0, part))
  Correction {
    gain: vec3(gains[0], gains[1], gains[2]),
    offset: vec3(offsets[3], offsets[4], offsets[5]),
  }
}

pub fn is_near(found: Vector?, expected: Vector, tolerance: F64) -> Bool {
  found is some(vector) and (vector - expected).length() <= tolerance
}

// Whether the tilt is within `tolerance` degrees of this.
pub fn has_tilt(tracker: Tracker, right: F64, forward: F64, tolerance: F64 = 0.01) -> Bool {
  tilt = tracker.tilt() else return false
  (tilt.right - right).hypot(tilt.forward - forward) <= tolerance
}

pub data Rig {
  tracker: Tracker,
  attitude: Attitude,
  period: Duration,
  rng: random.Rng,
  is_uneven: Bool = false,             // Whether samples come from none to two periods apart.
  sensor: Correction = Correction {},  // How far off it reads.
  noise: F64 = 0.05,
  now: Duration = 0s,
  turns: List<Orientation> = [],
  gestures: List<Gesture> = [],
  suggestion: Orientation? = none,
}

// The device has been at rest for two seconds.
pub fn Rig.new(attitude: Attitude, rate: Rate = 50) -> Rig {
  var rig = Rig { tracker: Tracker.new(), attitude, period: 1s / rate, rng: random.new(rate) }
  rig.hold(2s)
  rig
}

// The device has this sensor, with no noise, and has sent no samples.
pub fn Rig.with_sensor(sensor: Correction, attitude: Attitude = face_up) -> Rig {
  Rig { tracker: Tracker.new(), attitude, period: 20ms, rng: random.new(1), sensor, noise: 0.0 }
}

// The device has a perfect sensor, with no noise, and has been at rest for two seconds.
pub fn Rig.noiseless(attitude: Attitude, rate: Rate = 50) -> Rig {
  var rig = Rig { ..Rig.with_sensor(Correction {}, attitude), period: 1s / rate }
  rig.hold(2s)
  rig
}

// Sends the samples of a signal, which is a function of the seconds since it began.
pub fn Rig.play(edit self, duration: Duration, signal: fn(F64) -> Vector) {
  start = @now
  while @now - start < duration {
    @now += if @is_uneven { @period * @rng.below(9) / 4 } else { @period }
    noise = vec3(@rng.normal(), @rng.normal(), @rng.normal()) * @noise
    truth = signal((@now - start).float_seconds())
    acceleration = truth.times(@sensor.gain) + @sensor.offset + noise
    before = @tracker.orientation()
    update = @tracker.add(Sample { at: @now, acceleration }) catch e { panic("{e}") }
    if update.orientation != before { @turns.push(update.orientation) }
    if update.gesture is some(gesture) { @gestures.push(gesture) }
    @suggestion = update.suggestion
  }
}

// Moves the device about without turning it.
pub fn Rig.push(edit self, duration: Duration, movement: fn(F64) -> Vector) {
  gravity = @attitude.gravity()
  @play(duration, seconds => gravity + movement(seconds))
}

pub fn Rig.hold(edit self, duration: Duration) { @push(duration, _ => vec3(0.0, 0.0, 0.0)) }

// Turns the device at an even speed.
pub fn Rig.turn_to(edit self, target: Attitude, duration: Duration = 400ms) {
  start = @attitude
  @play(duration, seconds => {
    part = min(seconds / duration.float_seconds(), 1.0)
    incline = start.incline + (target.incline - start.incline) * part
    Attitude { incline, roll: start.roll + (target.roll - start.roll) * part }.gravity()
  })

  @attitude = target
}

// Shakes the device from side to side. `so_far` is for carrying on a shake from where it stopped.
pub fn Rig.shake(edit self, duration: Duration, strength: F64 = 22.0, so_far: Duration = 0s) {
  @push(duration, seconds => vec3(strength * wave(4.0, seconds + so_far.float_seconds()), 0.0, 0.0))
}

// Turns the device to each pose in 0.5 s, and rests it there for 2 s.
pub fn Rig.rest_on(edit self, poses: [Attitude]) {
  for pose in poses {
    @turn_to(pose, 500ms)
    @hold(2s)
  }
}

// Twists the device to each angle in 0.5 s, as far from level as it is, and rests it there for 2 s.
pub fn Rig.twist(edit self, rolls: [F64]) {
  @rest_on(rolls.map(roll => Attitude { ..@attitude, roll }))
}

// The device was locked in portrait, and then twisted. Unless another is given, it has no noise and
// is 60° from level.
pub fn locked_and_twisted(
  rolls: [F64],
  take rig: Rig = Rig.noiseless(Attitude { incline: 60.0 }),
) -> Rig {
  rig.tracker.lock()
  rig.twist(rolls)
  rig
}

// The tracker's estimate, once it has had a sample.
pub fn Rig.gravity(self) -> Vector { @tracker.gravity() else panic("it has had samples") }

// Unlocks rotation, and records any turn that the call makes.
pub fn Rig.unlock(edit self) {
  before = @tracker.orientation()
  @tracker.unlock()
  if @tracker.orientation() != before { @turns.push(@tracker.orientation()) }
}

// Locks the screen, and opens and closes one that forbids the user's choice. It will go back to
// that choice as soon as it's free to turn.
pub fn Rig.force_off_locked_choice(edit self) {
  @tracker.lock()
  @tracker.allow([if @tracker.orientation() == :portrait { :landscape_left } else { :portrait }])
  @tracker.allow(Orientation.all)
}
