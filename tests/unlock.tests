// What unlocking does with a suggestion.

import motion { Correction, Gesture, Orientation }
import vectors { vec3 }
import ./rig {
  Attitude, Percent, Rate, Rig, between, has_tilt, is_near, locked_and_twisted, skewed_sensor, wave,
}

// Unlocking takes the suggestion at once.

test "unlocking takes the suggestion before the next sample, and tilt follows" {
  var rig = locked_and_twisted([90.0])
  expect rig.suggestion == :landscape_left and has_tilt(rig.tracker, -60.0, 0.0)
  rig.unlock()
  expect rig.tracker.orientation() == :landscape_left and has_tilt(rig.tracker, 0.0, -60.0)
  expect rig.tracker.locked_to() is none and rig.tracker.suggestion() is none
  rig.hold(5s)
  expect rig.turns == [:landscape_left] and rig.gestures == []
}

test "unlocking takes the suggestion with a relaxed grip, and later turns are as usual" {
  var rig = locked_and_twisted([90.0, 55.0])
  expect is_near(rig.tracker.gravity(), vec3(6.957, 4.871, 4.903), 0.01)
  expect rig.suggestion == :landscape_left
  rig.unlock()
  expect rig.tracker.orientation() == :landscape_left
  rig.hold(5s)
  expect rig.turns == [:landscape_left]

  rig.turn_to(Attitude { incline: 60.0 }, 500ms)
  rig.hold(1s)
  expect rig.turns == [:landscape_left, :portrait]
  rig.unlock()
  rig.hold(5s)
  expect rig.turns == [:landscape_left, :portrait] and rig.tracker.locked_to() is none
}

test "unlocking takes a suggestion that the grip has relaxed from by 60°" {
  var rig = locked_and_twisted([90.0, 30.0])
  rig.unlock()
  expect rig.turns == [:landscape_left]
}

test "unlocking only takes the latest suggestion" {
  var rig = locked_and_twisted([90.0, 180.0])
  expect rig.suggestion == :upside_down
  rig.unlock()
  expect rig.turns == [:upside_down]
  rig.hold(5s)
  expect rig.turns == [:upside_down]
}

test "a tap that has ended doesn't delay unlocking's turn" {
  var rig = locked_and_twisted([90.0, 55.0])
  rig.tracker.set_touches(1)
  rig.hold(100ms)
  rig.tracker.set_touches(0)
  rig.unlock()
  expect rig.turns == [:landscape_left]
}

test "a new correction doesn't delay unlocking's turn" {
  var rig = locked_and_twisted([90.0, 55.0])
  rig.tracker.set_correction(skewed_sensor)
  rig.hold(each(0s, 20ms, 100ms))
  rig.unlock()
  expect rig.turns == [:landscape_left]
}

test "locking straight after unlocking keeps the new orientation" {
  var rig = locked_and_twisted([90.0])
  rig.unlock()
  rig.tracker.lock()
  expect rig.tracker.locked_to() == :landscape_left and rig.tracker.suggestion() is none
  rig.twist([0.0])
  expect rig.turns == [:landscape_left] and rig.suggestion == :portrait
}

test "unlocking in the middle of a shake or a flip neither hides nor repeats it" {
  var rig = locked_and_twisted([90.0])
  shaken = each(0s, 250ms, 1s)
  rig.shake(shaken)
  rig.unlock()
  rig.shake(1.25s - shaken)
  rig.hold(1s)
  expect rig.gestures == [:shake]

  rig.tracker.lock()
  rig.twist([0.0])
  rig.turn_to(Attitude { incline: 120.0 }, 300ms)
  rig.unlock()
  expect rig.turns == [:landscape_left, :portrait]
  rig.turn_to(Attitude { incline: 180.0 }, 200ms)
  rig.hold(2s)
  expect rig.gestures == [:shake, :flip]
}

// Unlocking takes no suggestion that's been withdrawn, or has gone stale.

test "unlocking with nothing suggested leaves the screen as it is" {
  var rig = locked_and_twisted([55.0])
  expect rig.suggestion is none
  rig.unlock()
  rig.hold(5s)
  expect rig.turns == [] and rig.tracker.locked_to() is none
}

test "unlocking doesn't take a suggestion that the screen no longer allows" {
  var rig = locked_and_twisted([90.0])
  rig.tracker.allow([:portrait, :landscape_right])
  expect rig.tracker.suggestion() is none
  rig.unlock()
  rig.hold(5s)
  expect rig.turns == [] and rig.tracker.orientation() == :portrait
}

test "unlocking doesn't take a suggestion that was withdrawn on a table" {
  var rig = locked_and_twisted([90.0, 55.0])
  rig.rest_on([Attitude { incline: 0.0, roll: 55.0 }, Attitude { incline: 60.0, roll: 55.0 }])
  rig.unlock()
  rig.hold(5s)
  expect rig.turns == []
}

test "unlocking doesn't take a suggestion that a calibration withdrew" {
  var rig = locked_and_twisted([90.0, 55.0])
  rig.tracker.start_calibration()
  rig.hold(each(0s, 1s))
  if each(false, true) { rig.tracker.cancel_calibration() }
  rig.unlock()
  rig.tracker.cancel_calibration()
  rig.hold(5s)
  expect rig.turns == [] and rig.tracker.locked_to() is none
}

test "unlocking doesn't take a suggestion that the device has turned far away from" {
  var rig = locked_and_twisted([90.0])
  rig.turn_to(Attitude { incline: 60.0, roll: -45.0 }, 500ms)
  rig.hold(5s)
  expect rig.suggestion == :landscape_left
  rig.unlock()
  rig.hold(5s)
  expect rig.turns == []
}

test "unlocking doesn't take a suggestion that the device turned back from under a finger" {
  var rig = locked_and_twisted([90.0])
  rig.tracker.set_touches(1)
  rig.twist([0.0])
  rig.hold(1s)
  rig.tracker.set_touches(0)
  rig.unlock()
  rig.twist([0.0, 40.0])
  expect rig.turns == []
}

test "unlocking in the middle of a quick twist back doesn't turn there and back" {
  var rig = locked_and_twisted([90.0])
  rig.turn_to(Attitude { incline: 60.0, roll: 15.0 }, 300ms)
  rig.unlock()
  rig.hold(2s)
  expect rig.turns == []
}

test "unlocking straight after accepting a suggestion can lose the turn, as README.md warns" {
  var rig = locked_and_twisted([90.0, 55.0])
  expect rig.tracker.accept_suggestion()
  rig.unlock()
  rig.hold(5s)
  expect rig.turns == []
}

// Unlocking's turn waits until the screen is free.

// Each way that a suggestion can be on offer while the screen mustn't turn.
type Hindrance = touch | knock | shake | laying_down | push | dip | new_correction | restart | gap

// Landscape left is on offer, the grip is relaxed, and the screen isn't free to turn.
fn hindered(hindrance: Hindrance) -> Rig {
  var rig = locked_and_twisted([90.0, 55.0])
  match hindrance {
    :touch => rig.tracker.set_touches(1)
    :knock => {
      rig.push(20ms, _ => vec3(15.0, 0.0, 0.0))
      rig.hold(340ms)
    }
    :shake => rig.shake(1s)
    :laying_down => {
      rig.rest_on([Attitude { incline: 30.0, roll: 55.0 }])
      rig.turn_to(Attitude { incline: 15.0, roll: 55.0 }, 100ms)
    }
    :push => rig.play(1s, _ => vec3(4.0, 3.0, 9.81))
    :dip => {
      rig.play(2s, _ => vec3(4.0, 3.0, 9.81))
      rig.play(400ms, _ => vec3(4.0, 3.0, 8.3))
    }
    :new_correction => {
      rig.rest_on([Attitude { incline: 30.0, roll: 55.0 }])
      rig.tracker.set_correction(Correction { gain: vec3(1.0, 1.0, 0.9) })
    }
    :restart => rig.tracker.restart()
    :gap => {
      rig.now += 1s
      rig.hold(20ms)
    }
  }

  rig
}

// It was unlocked with landscape left on offer, by a finger that's still down.
fn unlocked_by_a_finger() -> Rig {
  var rig = hindered(:touch)
  rig.unlock()
  rig
}

test "unlocking doesn't turn the screen while the device is flat, shaken or touched" {
  var rig = hindered(each(Hindrance.all))
  expect rig.tracker.suggestion() == :landscape_left
  rig.unlock()
  expect rig.turns == [] and rig.tracker.locked_to() is none and rig.tracker.suggestion() is none
}

test "a waiting turn comes once the screen is free, with the grip still relaxed" {
  var rig = hindered(each(Hindrance.all))
  rig.unlock()
  rig.tracker.set_touches(0)
  rig.attitude = Attitude { incline: 60.0, roll: 55.0 }
  rig.hold(600ms)
  expect rig.turns == [:landscape_left]
  rig.hold(5s)
  expect rig.turns == [:landscape_left]
  rig.twist([0.0, 55.0])
  expect rig.turns == [:landscape_left, :portrait]
}

test "a waiting turn comes at the first sample after a touch, and unlocking again does nothing" {
  var rig = unlocked_by_a_finger()
  rig.hold(each(0s, 5s))
  rig.tracker.set_touches(0)
  if each(false, true) { rig.unlock() }
  expect rig.turns == [] and rig.tracker.orientation() == :portrait
  rig.hold(20ms)
  expect rig.turns == [:landscape_left]
}

test "after a restart, unlocking waits until a low device can't be in a dip in the road" {
  var rig = locked_and_twisted([90.0])
  rig.rest_on([Attitude { incline: 26.0, roll: 90.0 }])
  rig.tracker.restart()
  rig.hold(400ms)
  rig.unlock()
  rig.hold(100ms)
  expect rig.turns == []
  rig.hold(20ms)
  expect rig.turns == [:landscape_left]
}

test "a waiting turn outlasts a restart, and comes once the device is seen to be calm" {
  var rig = unlocked_by_a_finger()
  rig.tracker.restart()
  rig.tracker.set_touches(0)
  rig.hold(360ms)
  expect rig.turns == []
  rig.hold(20ms)
  expect rig.turns == [:landscape_left]
}

test "a waiting turn outlasts a shake and a calibration" {
  var rig = unlocked_by_a_finger()
  rig.tracker.set_touches(0)
  rig.shake(2s)
  rig.tracker.start_calibration()
  rig.twist([55.0])
  rig.tracker.cancel_calibration()
  expect rig.turns == []
  rig.hold(500ms)
  expect rig.turns == [:landscape_left]
}

test "a turn waits while the device is twisted over 112.5° away, and comes if it's brought back" {
  // Neither of the orientations beside landscape left is allowed.
  (roll, is_too_far) = each((-21.0, false), (-24.0, true), (201.0, false), (204.0, true))
  var rig = Rig.noiseless(Attitude { incline: 60.0, roll: 270.0 })
  rig.tracker.allow([:landscape_left, :landscape_right])
  rig.tracker.lock()
  rig.twist([90.0])
  rig.tracker.set_touches(1)
  rig.twist([roll])
  rig.turns = []
  if each(false, true) { rig.tracker.set_touches(0) }
  rig.unlock()
  rig.tracker.set_touches(0)
  rig.hold(5s)
  expect rig.turns.is_empty() == is_too_far
  rig.twist([if roll < 0.0 { 0.0 } else { 180.0 }])
  expect rig.turns == [:landscape_left]
}

// What ends a waiting turn, and what doesn't.

test "a waiting turn gives way to another orientation, without turning there and back" {
  var rig = unlocked_by_a_finger()
  (roll, turns) = each<(F64, List<Orientation>)>((0.0, []), (180.0, [:upside_down]))
  rig.rest_on([Attitude { incline: each(0.0, 60.0), roll }])
  rig.tracker.set_touches(0)
  rig.rest_on([Attitude { incline: 60.0, roll }])
  rig.twist([roll + 40.0])
  expect rig.turns == turns
}

test "a waiting turn doesn't give way to an orientation that the screen doesn't allow" {
  var rig = unlocked_by_a_finger()
  rig.tracker.allow([:portrait, :landscape_left])
  rig.twist([180.0])
  rig.tracker.set_touches(0)
  rig.hold(2s)
  expect rig.turns == [:landscape_left]
}

test "a waiting turn is dropped if a new screen forbids it" {
  var rig = unlocked_by_a_finger()
  rig.tracker.allow([:portrait, :landscape_right])
  if each(false, true) { rig.tracker.allow(Orientation.all) }
  rig.tracker.set_touches(0)
  rig.hold(5s)
  expect rig.turns == []
}

test "a waiting turn isn't made again if a new screen has already made it" {
  var rig = locked_and_twisted([90.0])
  rig.tracker.set_touches(1)
  rig.unlock()
  rig.twist([55.0])
  rig.tracker.allow([:upside_down, :landscape_left])
  expect rig.tracker.orientation() == :landscape_left
  rig.hold(1s)
  rig.tracker.set_touches(0)
  rig.hold(2s)
  expect rig.turns == [] and rig.tracker.orientation() == :landscape_left
}

test "locking drops a waiting turn, and the suggestion is back" {
  var rig = unlocked_by_a_finger()
  rig.tracker.lock()
  rig.tracker.set_touches(0)
  rig.hold(5s)
  expect rig.turns == [] and rig.suggestion == :landscape_left
  rig.unlock()
  expect rig.turns == [:landscape_left]
}

test "a waiting turn is dropped when the device is laid flat" {
  var rig = locked_and_twisted([90.0])
  rig.tracker.set_touches(1)
  rig.unlock()
  rig.turn_to(Attitude { incline: 0.0, roll: 90.0 }, 500ms)
  rig.tracker.set_touches(0)
  rig.hold(60s)
  rig.attitude.roll = each(-35.0, 30.0)
  rig.turn_to(Attitude { ..rig.attitude, incline: 60.0 }, 1s)
  rig.hold(5s)
  expect rig.turns == [] and rig.gestures == [:lift]
}

type Landing = gentle | hard | calibrating | sparse

test "lying flat drops a waiting turn, however briefly, and whatever else is going on" {
  var rig = unlocked_by_a_finger()
  landing = each(Landing.all)
  if landing == :calibrating { rig.tracker.start_calibration() }
  if landing == :sparse { rig.period = 1s }
  rig.turn_to(Attitude { incline: each(0.0, 10.0, 180.0), roll: 55.0 }, 500ms)
  if landing == :hard { rig.push(20ms, _ => vec3(0.0, 0.0, 30.0)) }
  rig.hold(240ms)
  rig.period = 20ms
  rig.tracker.cancel_calibration()
  rig.tracker.set_touches(0)
  rig.rest_on([Attitude { incline: 60.0, roll: 55.0 }])
  expect rig.turns == []
}

test "a shake that throws gravity flat doesn't drop a waiting turn" {
  var rig = locked_and_twisted([90.0])
  rig.rest_on([Attitude { incline: 45.0, roll: 90.0 }])
  rig.tracker.set_touches(1)
  rig.unlock()
  rig.push(1s, seconds => vec3(0.0, 0.0, 30.0 * wave(3.0, seconds)))
  rig.tracker.set_touches(0)
  while rig.tracker.is_shaking() {
    expect rig.turns == []
    rig.hold(20ms)
  }

  expect rig.turns == [:landscape_left] and rig.gestures == [:shake]
}

test "no shake drops a waiting turn if the device is held 30° or more from level" (
  rate: Rate,
  raised: Percent,
  force: Percent,
  pace: Percent,
  slant: Percent,
) {
  var rig = Rig { ..unlocked_by_a_finger(), period: 1s / rate }
  rig.rest_on([Attitude { incline: between(30.0, 90.0, raised), roll: 55.0 }])
  direction = Attitude { incline: between(0.0, 360.0, slant), roll: 55.0 }.gravity() / 9.81
  hertz = between(1.5, 7.5, pace)
  rig.push(2s, seconds => direction * between(15.0, 80.0, force) * wave(hertz, seconds))
  rig.tracker.set_touches(0)
  rig.hold(2s)
  expect rig.turns == [:landscape_left]
}

test "a device that's only flat while it's shaken keeps its waiting turn" {
  // Without the shaking, it lies still and is raised, which is a lift.
  (strength, gesture, turns) = each((25.0, Gesture.shake, 1), (0.0, :lift, 0))
  var rig = locked_and_twisted([90.0])
  rig.tracker.set_touches(1)
  rig.unlock()
  rig.twist([55.0])

  // It's lowered for a second, face up for a second, and raised for a second.
  rig.play(3s, seconds => {
    incline = 60.0 * max(0.0, (seconds - 1.5).abs() - 0.5)
    Attitude { incline, roll: 55.0 }.gravity() + vec3(0.0, strength * wave(4.0, seconds), 0.0)
  })

  expect rig.turns == []
  rig.tracker.set_touches(0)
  rig.hold(2s)
  expect rig.gestures == [gesture] and rig.turns == List.filled(turns, :landscape_left)
}
