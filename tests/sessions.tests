// Mixes every call with rough handling, and checks the rules from outside.

import motion { Orientation, Sample, Tracker }
import vectors { vec3 }
import ./rig { Attitude, Rate, Rig, face_up, skewed_sensor, upright }

type Eighths = Int where 0 <= it <= 7

type Step =
  | turn(incline: Eighths, roll: Eighths)
  | hold
  | shake
  | bump(Eighths)
  | gap
  | touch(Bool)
  | allow(Orientation, Orientation)
  | lock
  | unlock
  | accept

type Steps = List<Step> where it.size <= 30

fn Rig.perform(edit self, step: Step) {
  match step {
    :turn(incline, roll) =>
      @turn_to(Attitude { incline: 30.0 * F64(incline), roll: 45.0 * F64(roll) })
    :hold => @hold(1s)
    :shake => {
      @shake(1.5s)
      @hold(1s)
    }
    :bump(size) => {
      @push(40ms, _ => vec3(0.0, 0.0, 40.0 * F64(size)))
      @hold(500ms)
    }
    :gap => @now += 5s
    :touch(is_down) => @tracker.set_touches(if is_down { 1 } else { 0 })
    :allow(first, second) => @tracker.allow([first, second])
    :lock => @tracker.lock()
    :unlock => @unlock()
    :accept => _ = @tracker.accept_suggestion()
  }
}

test "whatever came before, each shake counts and the screen still turns" (
  steps: Steps,
  rate: Rate,
) {
  var rig = Rig(face_up, rate), is_touched = false
  for step in steps {
    turns = rig.turns.size
    rig.perform(step)
    if step is :touch(is_down) { is_touched = is_down }
    if is_touched { expect rig.turns.size == turns }
  }

  expect rig.gestures.count(gesture => gesture == :shake) == steps.count(step => step is :shake)

  rig.tracker.set_touches(0)
  rig.tracker.unlock()
  rig.tracker.allow(Orientation.all)
  for (roll, orientation) in [(90.0, Orientation.landscape_left), (0.0, :portrait)] {
    rig.turn_to(upright(roll))
    rig.hold(1.2s)
    expect rig.tracker.orientation() == orientation
  }
}

test "whatever came before, unlocking gives what's on offer to a device that's left as it is" (
  steps: Steps,
  quarters: Eighths,
) {
  var rig = Rig(face_up, 25)
  for step in steps { rig.perform(step) }
  rig.tracker.set_touches(0)
  rig.tracker.lock()
  for roll in [90.0 * F64(quarters), 90.0 * F64(quarters) + 35.0] {
    rig.rest_on([Attitude { incline: 60.0, roll }])
  }

  before = rig.tracker.orientation()
  wanted = rig.tracker.suggestion() else before
  is_touched = each(false, true)
  if is_touched { rig.tracker.set_touches(1) }
  rig.unlock()
  expect rig.tracker.orientation() == if is_touched { before } else { wanted }
  rig.tracker.set_touches(0)
  rig.hold(1s)
  expect rig.tracker.orientation() == wanted and rig.tracker.allowed().has(wanted)
}

test "whatever is done during a calibration, there's no turn, suggestion or gesture" (
  before: Steps,
  during: Steps,
) {
  var rig = Rig(face_up, 25)
  for step in before { rig.perform(step) }
  rig.tracker.start_calibration()
  (rig.turns, rig.gestures) = ([], [])
  for step in during {
    rig.perform(step)
    if rig.tracker.calibration() != :running { break }
    expect rig.turns == [] and rig.gestures == [] and rig.tracker.suggestion() is none
  }

  // Nor does it lead to a gesture, or keep the screen from turning afterward.
  if each(false, true) {
    rig.tracker.cancel_calibration()
  } else {
    rig.tracker.set_correction(skewed_sensor)
  }

  rig.hold(4s)
  expect rig.gestures == []
  rig.tracker.set_touches(0)
  rig.tracker.unlock()
  rig.tracker.allow(Orientation.all)
  rig.turn_to(upright(90.0))
  rig.hold(1.2s)
  expect rig.tracker.orientation() == :landscape_left
}

test "turns and gestures are noticed from samples that are unevenly spaced" (rate: Rate) {
  var rig = Rig { ..Rig(face_up, rate), is_uneven: true }
  rig.turn_to(Attitude { incline: 50.0, roll: 90.0 })
  rig.hold(1s)
  rig.shake(2s)
  rig.hold(1s)
  rig.turn_to(Attitude { incline: 180.0, roll: 90.0 })
  rig.hold(1.5s)
  expect rig.gestures == [:lift, :shake, :flip] and rig.turns == [:landscape_left]
}

test "no sample puts gravity or tilt out of range" (samples: List<(Duration, F64, F64, F64)>) {
  var tracker = Tracker.new()
  for (at, x, y, z) in samples {
    _ = tracker.add(Sample { at, acceleration: vec3(x, y, z) }) catch _ { continue }
    expect tracker.gravity() is some(gravity) and gravity.length() < 12.0
    if tracker.tilt() is some(tilt) { expect tilt.right.hypot(tilt.forward) <= 180.001 }
  }
}

test "the extremes of time and acceleration are no gesture or turn, and leave gravity in range" {
  var tracker = Tracker.new()
  extreme = each(motion.max_acceleration, 1e-320, 0.0)
  for at in [Duration.from_ms(Int.min_value()), 0s, 1us, 500ms, Duration.from_ms(Int.max_value())] {
    for sign in [1.0, -1.0] {
      update = tracker.add(Sample { at, acceleration: vec3(extreme, extreme, extreme) * sign })
      expect update.gesture is none and update.orientation == :portrait
      expect tracker.gravity() is some(gravity) and gravity.length() < 12.0
    }
  }
}
