import motion { Orientation }
import vectors { vec3 }
import ./rig { Attitude, Rig, locked_and_twisted, upright, wave }

test "a locked screen only suggests, until it's unlocked" {
  var rig = Rig(upright(0.0))
  rig.tracker.lock()
  rig.turn_to(upright(90.0))
  rig.hold(1s)
  expect rig.turns == [] and rig.suggestion == :landscape_left
  rig.unlock()
  expect rig.turns == [:landscape_left] and rig.tracker.suggestion() is none
  rig.hold(20ms)
  expect rig.turns == [:landscape_left]
}

test "an accepted suggestion turns the screen when the finger lifts, and it's still locked" {
  var rig = locked_and_twisted([90.0], Rig(upright(0.0)))
  rig.tracker.set_touches(1)
  rig.hold(100ms)
  expect rig.tracker.accept_suggestion()
  rig.hold(100ms)
  expect rig.turns == [] and rig.suggestion is none
  rig.tracker.set_touches(0)
  rig.hold(20ms)
  expect rig.turns == [:landscape_left]

  rig.turn_to(upright(0.0))
  rig.hold(1s)
  expect rig.turns == [:landscape_left] and rig.suggestion == :portrait
}

test "a suggestion is withdrawn when the device is turned back or laid down" {
  var rig = locked_and_twisted([90.0], Rig(upright(0.0)))
  rig.turn_to(each(upright(0.0), Attitude { incline: 0.0, roll: 90.0 }))
  rig.hold(1s)
  expect rig.suggestion is none and not rig.tracker.accept_suggestion()
  expect rig.tracker.locked_to() == :portrait
}

test "a suggestion doesn't flicker at a boundary" {
  var rig = locked_and_twisted([90.0], Rig(upright(0.0)))
  for step in 0..200 {
    rig.turn_to(upright(50.0 + 15.0 * wave(0.01, F64(step))), 40ms)
    expect rig.suggestion == :landscape_left
  }
}

test "nothing is suggested that an unlocked screen wouldn't have done" {
  var rig = Rig(upright(0.0))
  rig.tracker.lock()
  rig.attitude = upright(90.0)
  rig.shake(2s)
  expect rig.suggestion is none
  rig.tracker.set_touches(1)
  rig.hold(2s)
  expect rig.suggestion is none
  rig.tracker.set_touches(0)
  rig.tracker.allow([:portrait])
  rig.hold(2s)
  expect rig.suggestion is none
}

test "the locked orientation comes back after a screen that didn't allow it" {
  var rig = locked_and_twisted([90.0], Rig(upright(0.0)))
  rig.tracker.allow([:landscape_right, :landscape_left])
  rig.tracker.lock()
  rig.hold(1s)
  expect rig.tracker.orientation() == :landscape_left and rig.suggestion is none
  rig.tracker.allow(Orientation.all)
  rig.hold(20ms)
  expect rig.tracker.orientation() == :portrait and rig.suggestion == :landscape_left
}

test "a hard shake can withdraw a suggestion, as README.md warns" {
  var rig = locked_and_twisted([90.0, 55.0], Rig.noiseless(Attitude { incline: 45.0 }))
  expect rig.suggestion == :landscape_left
  rig.push(1s, seconds => vec3(0.0, 0.0, 30.0 * wave(3.0, seconds)))
  rig.hold(2s)
  expect rig.suggestion is none
}

test "a suggestion outlasts a gap of an hour, as README.md warns" {
  var rig = locked_and_twisted([90.0])
  rig.now += 1h
  rig.attitude.roll = 30.0
  rig.hold(1m)
  expect rig.suggestion == :landscape_left
}
