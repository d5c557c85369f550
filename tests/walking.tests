import motion { Vector }
import vectors { vec3 }
import ./rig {
  Attitude, Percent, Rate, Rig, between, face_down, face_up, locked_and_twisted, upright, wave,
}

// `bounce` and `heel` are in m/s², and `swing` is how many degrees the device rocks each way.
data Gait { steps_per_second: F64, bounce: F64, heel: F64, swing: F64 }

const stroll = Gait { steps_per_second: 1.4, bounce: 1.0, heel: 0.5, swing: 2.0 }
const walk = Gait { steps_per_second: 1.9, bounce: 2.5, heel: 2.0, swing: 4.0 }
const hurry = Gait { steps_per_second: 2.3, bounce: 3.5, heel: 3.0, swing: 5.0 }
const in_pocket = Gait { steps_per_second: 1.9, bounce: 5.0, heel: 14.0, swing: 25.0 }
const jog = Gait { steps_per_second: 2.8, bounce: 9.0, heel: 12.0, swing: 10.0 }

// The body bounces and surges with each step, sways with each pair, and jolts as each heel lands.
fn Gait.acceleration(self, attitude: Attitude, seconds: F64) -> Vector {
  step = wave(@steps_per_second, seconds)
  stride = wave(@steps_per_second / 2.0, seconds)
  jolt = @heel * max(step, 0.0).powi(24)
  surge = 0.5 * @bounce * wave(@steps_per_second, seconds + 0.1) - 0.5 * jolt

  up = Attitude { ..attitude, incline: attitude.incline + @swing * stride }.gravity() / 9.81
  right = vec3(attitude.roll.to_radians().cos(), -attitude.roll.to_radians().sin(), 0.0)
  up * (9.81 + @bounce * step + jolt) + right * 0.4 * @bounce * stride + up.cross(right) * surge
}

fn Rig.walk(edit self, gait: Gait, duration: Duration) {
  attitude = @attitude
  @play(duration, seconds => gait.acceleration(attitude, seconds))
}

test "walking is no gesture and no turn, however the device is carried" (rate: Rate) {
  gait = each(stroll, walk, hurry)
  attitude = each(face_up, face_down, Attitude { incline: 30.0 }, upright(45.0), upright(90.0))
  var rig = Rig(attitude, rate)
  rig.turns.clear()
  rig.walk(gait, 10s)
  rig.hold(2s)
  expect rig.gestures == [] and rig.turns == []
}

test "a pocket or a jog is no gesture, and doesn't turn the screen from how it's carried" (
  rate: Rate,
) {
  var rig = Rig(upright(180.0), rate)
  rig.walk(each(in_pocket, jog), 20s)
  rig.hold(2s)
  expect rig.gestures == [] and rig.turns == [:upside_down]
}

test "a walk in any pose is no gesture and at most one turn, with even or uneven samples" (
  rate: Rate,
  incline: u8,
  roll: u8,
  is_uneven: Bool,
) {
  attitude = Attitude { incline: F64(incline) * 180.0 / 255.0, roll: F64(roll) * 360.0 / 256.0 }
  var rig = Rig { ..Rig(attitude, rate), is_uneven }
  rig.walk(each(stroll, walk, hurry), 5s)
  rig.hold(1s)
  expect rig.gestures == []

  // A device that's carried near the edge of an orientation may sway into it, but never back.
  expect rig.turns.size <= 1
  if attitude.incline <= 20.0 or attitude.incline >= 160.0 { expect rig.turns == [] }
}

test "a gait that swings the device by up to 25° is no gesture and at most one turn" (
  rate: Rate,
  pace: Percent,
  bounce: Percent,
  heel: Percent,
  roll: Percent,
) {
  gait = Gait {
    steps_per_second: between(1.4, 2.3, pace),
    bounce: between(1.0, 5.0, bounce),
    heel: between(0.0, 14.0, heel),
    swing: each(12.0, 25.0),
  }

  incline = each(0.0, 15.0, 19.0, 45.0, 90.0, 135.0, 165.0)
  var rig = Rig(Attitude { incline, roll: between(0.0, 360.0, roll) }, rate)
  rig.walk(gait, 4s)
  rig.hold(1s)
  expect rig.gestures == [] and rig.turns.size <= 1
}

test "a locked screen doesn't go back to the user's choice while it's carried nearly flat" (
  rate: Rate,
  tip: Percent,
) {
  gait = each(stroll, walk, hurry)
  incline = between(0.0, 20.0 - gait.swing, tip)
  var rig = Rig(Attitude { incline: each(incline, 180.0 - incline) }, rate)
  rig.force_off_locked_choice()
  rig.walk(gait, 5s)
  expect rig.turns == []
}

test "the screen still turns during a walk" (rate: Rate) {
  var rig = Rig(Attitude { incline: each(35.0, 50.0, 90.0) }, rate)
  gait = each(stroll, walk, hurry)
  rig.walk(gait, 2s)
  rig.attitude.roll = 90.0
  rig.walk(gait, 1.5s)
  expect rig.turns == [:landscape_left]
}

test "shakes still count during a walk" (rate: Rate) {
  var rig = Rig(Attitude { incline: 50.0 }, rate)
  gait = each(stroll, walk, hurry)
  for _ in 0..2 {
    rig.walk(gait, 2s)
    rig.play(1s, seconds => {
      gait.acceleration(Attitude { incline: 50.0 }, seconds)
        + vec3(22.0 * wave(4.0, seconds), 0.0, 0.0)
    })
  }

  expect rig.gestures == [:shake, :shake] and rig.turns == []
}

test "picking the device up and walking off is a lift" (rate: Rate) {
  var rig = Rig(face_up, rate)
  rig.turn_to(Attitude { incline: 50.0 })
  rig.walk(each(stroll, walk, hurry), 5s)
  expect rig.gestures == [:lift]
}

test "raising a device that's being carried flat isn't a lift" (rate: Rate) {
  var rig = Rig(face_up, rate)
  rig.walk(each(stroll, walk, hurry), 5s)
  rig.turn_to(Attitude { incline: 50.0 })
  rig.hold(2s)
  expect rig.gestures == []
}

test "walking off with a bag that the device was lying in isn't a lift" {
  var rig = Rig(Attitude { incline: 15.0 })
  rig.walk(each(in_pocket, Gait { ..walk, swing: 25.0 }), 5s)
  expect rig.gestures == []
}

test "one bump between two heavy steps isn't a shake" {
  var rig = Rig(upright(0.0), 100)
  rig.play(3s, seconds => {
    knock = if 1.37 < seconds < 1.52 { -20.0 * wave(10.0, seconds - 1.37) } else { 0.0 }
    in_pocket.acceleration(upright(0.0), seconds) + vec3(0.0, knock, 0.0)
  })

  expect rig.gestures == []
}

test "a slanted bump that the next two steps seem to carry on isn't a shake" {
  var rig = Rig(upright(0.0), 120)
  start = 0.6 + 0.9 / jog.steps_per_second
  rig.play(2s, seconds => {
    share = if start < seconds < start + 0.17 { wave(12.0, seconds - start) } else { 0.0 }
    jog.acceleration(upright(0.0), seconds) + vec3(0.0, 11.18, -20.33) * share
  })

  expect rig.gestures == []
}

test "no bump of up to 0.2 s is a shake, wherever in a stride it comes" (
  rate: Rate,
  force: Percent,
  pace: Percent,
  length: Percent,
  slant: Percent,
) {
  gait = each(in_pocket, jog)
  start = 0.6 + F64(each(0..10)) / 10.0 / gait.steps_per_second
  end = start + between(0.2, 0.05, length)
  hertz = between(12.0, 3.0, pace)
  angle = between(0.0, 360.0, slant).to_radians()
  knock = vec3(0.0, -angle.cos(), angle.sin()) * between(20.0, 60.0, force)
  var rig = Rig(upright(0.0), rate)
  rig.play(2s, seconds => {
    share = if start < seconds < end { wave(hertz, seconds - start) } else { 0.0 }
    gait.acceleration(upright(0.0), seconds) + knock * share
  })

  expect rig.gestures == []
}

test "a low bag that swings across a boundary turns the screen at every step, as README.md warns" {
  var rig = Rig.noiseless(Attitude { incline: 25.0, roll: 45.0 })
  middle = rig.attitude.gravity() / 9.81
  across = upright(135.0).gravity() / 9.81
  rig.play(20s, seconds => {
    angle = (25.0 * wave(stroll.steps_per_second / 2.0, seconds)).to_radians()
    strength = 9.81 + stroll.bounce * wave(stroll.steps_per_second, seconds)
    (middle * angle.cos() + across * angle.sin()) * strength
  })

  expect rig.turns.size == 26 and rig.gestures == []
}

test "on a walk, unlocking often waits a moment, as README.md warns" {
  var waits = 0
  for i in 0..50 {
    var rig = locked_and_twisted([90.0], Rig.noiseless(Attitude { incline: 45.0 }))
    attitude = rig.attitude
    walked = 2s + 20ms * i
    rig.walk(walk, walked)
    rig.unlock()
    if rig.turns == [] { waits += 1 }
    rig.play(300ms, seconds => walk.acceleration(attitude, seconds + walked.float_seconds()))
    expect rig.turns == [:landscape_left]
  }

  expect waits == 23
}
