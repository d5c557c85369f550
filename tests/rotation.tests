import motion { Orientation }
import vectors { vec3 }
import ./rig { Attitude, Rate, Rig, face_up, upright, wave }

test "the screen follows the device all the way round" (rate: Rate) {
  incline = each(30.0, 90.0, 150.0)
  var rig = Rig(Attitude { incline }, rate)
  for roll in [90.0, 180.0, 270.0, 360.0] {
    rig.turn_to(Attitude { incline, roll })
    rig.hold(700ms)
  }

  expect rig.turns == [:landscape_left, :upside_down, :landscape_right, :portrait]
}

test "the screen turns within 22.5° of the new orientation, and no sooner" (rate: Rate) {
  expect Rig(upright(65.0), rate).turns == []
  expect Rig(upright(70.0), rate).turns == [:landscape_left]
}

test "a brief turn is ignored" (rate: Rate) {
  var rig = Rig(upright(0.0), rate)
  rig.turn_to(upright(90.0), 200ms)
  rig.hold(300ms)
  rig.turn_to(upright(0.0), 200ms)
  rig.hold(2s)
  expect rig.turns == []
}

test "an orientation that's only passed through is skipped" (rate: Rate) {
  var rig = Rig(upright(0.0), rate)
  rig.turn_to(upright(180.0), each(500ms, 1s, 2.5s))
  rig.hold(1s)
  expect rig.turns == [:upside_down]
}

test "wobbling around a boundary leaves the screen as it was" (rate: Rate) {
  start = each(0.0, 90.0)
  (degrees, hertz) = each((21.0, 0.1), (25.0, 0.5), (35.0, 1.0), (45.0, 2.0))
  var rig = Rig(upright(start), rate)
  rig.turns.clear()
  rig.turn_to(upright(45.0))
  rig.play(10s, seconds => upright(45.0 + degrees * wave(hertz, seconds)).gravity())
  expect rig.turns == []
}

test "rocking across a boundary doesn't turn the screen, though a low device has less room" (
  rate: Rate,
) {
  (incline, degrees) = each((24.0, 8.5), (30.0, 10.0), (45.0, 15.0), (90.0, 21.0))
  hertz = each(0.1, 0.5)
  var rig = Rig(Attitude { incline, roll: 45.0 }, rate)
  middle = rig.attitude.gravity()
  across = upright(135.0).gravity()
  rig.play(10s, seconds => {
    angle = (degrees * wave(hertz, seconds)).to_radians()
    middle * angle.cos() + across * angle.sin()
  })

  expect rig.turns == []
}

test "the screen stays put on a table, however the device is spun" (rate: Rate) {
  incline = each(0.0, 19.0, 161.0, 180.0)
  var rig = Rig(upright(90.0), rate)
  rig.turn_to(Attitude { incline, roll: 90.0 })
  for roll in [180.0, 270.0, 360.0] {
    rig.turn_to(Attitude { incline, roll })
    rig.hold(1s)
  }

  expect rig.turns == [:landscape_left]
}

test "the screen stays put when the device is laid down just as it would have turned" {
  var rig = Rig(upright(0.0))
  rig.turn_to(upright(90.0))
  rig.hold(each(0..40) * 20ms)
  before = rig.tracker.orientation()
  rig.play(2s, _ => face_up.gravity())
  expect rig.tracker.orientation() == before
}

test "the screen stays put in a fall" {
  var rig = Rig(upright(0.0))
  rig.play(3s, _ => vec3(1.0, 0.0, 0.0))
  expect rig.turns == []
}

test "the screen waits until the last finger has lifted, and the device has settled again" (
  rate: Rate,
) {
  var rig = Rig(upright(0.0), rate)
  rig.tracker.set_touches(2)
  rig.turn_to(upright(90.0))
  rig.tracker.set_touches(1)
  rig.hold(3s)
  rig.tracker.set_touches(0)
  rig.hold(250ms)
  expect rig.turns == []
  rig.hold(200ms)
  expect rig.turns == [:landscape_left]
}

test "taps that fall between two samples hold the screen" {
  var rig = Rig(upright(0.0))
  rig.turn_to(upright(90.0))
  for _ in 0..10 {
    rig.tracker.set_touches(1)
    rig.tracker.set_touches(0)
    rig.hold(200ms)
  }

  expect rig.turns == []
}

test "a gap in the samples doesn't count as settling" {
  var rig = Rig(upright(0.0))
  for _ in 0..5 {
    rig.now += 1s
    rig.play(200ms, _ => upright(90.0).gravity())
  }

  expect rig.turns == []
}

test "five samples a second are enough to turn the screen" {
  var rig = Rig { ..Rig(upright(0.0)), period: 200ms }
  rig.turn_to(upright(-90.0))
  rig.hold(1s)
  expect rig.turns == [:landscape_right]
}

test "a tracker starts in the orientation that it's given" {
  orientation = each(Orientation.all)
  expect motion.Tracker.new(orientation).orientation() == orientation
}
