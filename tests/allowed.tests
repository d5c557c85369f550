import motion { NothingAllowed, Orientation }
import ./rig { Attitude, Rig, upright }

const landscapes: List<Orientation> = [:landscape_left, :landscape_right]

test "the screen skips an orientation that it doesn't allow" {
  var rig = Rig(upright(0.0))
  rig.tracker.allow([:portrait, :landscape_left, :landscape_right])
  for roll in [90.0, 180.0, 270.0] {
    rig.turn_to(upright(roll))
    rig.hold(1s)
  }

  expect rig.turns == [:landscape_left, :landscape_right]
}

test "a screen that has to turn takes the way that the device is held" {
  var rig = Rig(upright(0.0))
  rig.tracker.allow([:portrait])
  rig.turn_to(upright(-90.0))
  rig.hold(1s)
  expect rig.tracker.orientation() == :portrait
  rig.tracker.set_touches(1)
  rig.tracker.allow(landscapes)
  expect rig.tracker.orientation() == :landscape_right
}

test "on a table, a screen that has to turn takes the first orientation in the list" {
  var rig = Rig(upright(-90.0))
  rig.tracker.allow([:portrait])
  rig.turn_to(Attitude { incline: 0.0, roll: -90.0 })
  rig.hold(1s)
  rig.tracker.allow(landscapes)
  expect rig.tracker.orientation() == :landscape_left
}

test "a screen that needn't turn waits for the tap that opened it to end" {
  var rig = Rig(upright(90.0))
  rig.tracker.allow([:portrait])
  rig.tracker.set_touches(1)
  rig.tracker.allow(Orientation.all)
  rig.hold(1s)
  expect rig.tracker.orientation() == :portrait
  rig.tracker.set_touches(0)
  rig.hold(400ms)
  expect rig.tracker.orientation() == :landscape_left
}

test "a screen has to allow something" {
  var rig = Rig(upright(0.0))
  expect rig.tracker.allow([]) fails NothingAllowed {}
  expect rig.tracker.allowed() == Orientation.all
}

test "a screen that has to turn prefers the lock, then the way it's held, then the first listed" {
  var rig = Rig(upright(90.0))
  rig.tracker.lock()
  rig.tracker.allow([:portrait])
  rig.turn_to(upright(-90.0))
  rig.hold(1s)

  choices: List<Orientation> = [:upside_down, :landscape_right, :landscape_left]
  count = each(1..=3)
  rig.tracker.allow(choices[..count])
  expect rig.tracker.orientation() == choices[count - 1]
}

test "a screen that opens during a touch goes by the pose from before it" {
  var rig = Rig.noiseless(Attitude { incline: 60.0, roll: 90.0 })
  rig.tracker.allow([:portrait])
  rig.tracker.set_touches(1)
  rig.turn_to(Attitude { incline: 60.0, roll: -90.0 }, 500ms)
  rig.hold(3s)
  rig.tracker.allow([:landscape_right, :landscape_left])
  expect rig.tracker.orientation() == :landscape_left
  rig.hold(1s)
  rig.tracker.set_touches(0)
  rig.hold(300ms)
  expect rig.tracker.orientation() == :landscape_left
  rig.hold(20ms)
  expect rig.tracker.orientation() == :landscape_right
}
