// A nearly flat device that's pushed level reads as if it were tilted.

import motion { Sample, Tracker, Vector }
import vectors { vec3 }
import ./rig { Attitude, Percent, Rate, Rig, between, face_up, wave }

type Heading = Int where 0 <= it < 360

// A level push on a device whose right edge is higher. A heading of 0° is toward that edge.
fn level_push(incline: F64, heading: Heading, g: F64) -> Vector {
  toward_edge = Attitude { incline: incline + 90.0, roll: 90.0 }.gravity()
  angle = F64(heading).to_radians()
  (toward_edge * angle.cos() + vec3(0.0, 9.81, 0.0) * angle.sin()) * g
}

test "a level device stays put in a braking car" (rate: Rate) {
  var rig = Rig(face_up, rate)
  rig.push(3s, _ => vec3(7.0, 0.0, 0.0))
  rig.hold(2s)
  expect rig.turns == []
}

test "a level device stays put in a braking car on a rough road" (rate: Rate) {
  var rig = Rig(face_up, rate)
  rig.push(2.5s, seconds => vec3(6.0, 0.0, 1.5 * wave(11.0, seconds)))
  rig.hold(2s)
  expect rig.turns == [] and rig.gestures == []
}

test "a device at 10° that's pushed at 0.3 g isn't turned or lifted" (rate: Rate) {
  var rig = Rig(Attitude { incline: 10.0, roll: 90.0 }, rate)
  rig.push(3s, _ => level_push(10.0, 0, 0.3))
  rig.hold(2s)
  expect rig.turns == [] and rig.gestures == []
}

test "a device at up to 17° that's pushed any way at up to 1 g isn't turned or lifted" (
  rate: Rate,
  heading: Heading,
) {
  incline = each(5.0, 17.0, 163.0)
  g = each(0.15, 0.3, 0.6, 1.0)
  var rig = Rig(Attitude { incline, roll: 90.0 }, rate)
  rig.push(3s, _ => level_push(incline, heading, g))
  rig.hold(1s)
  expect rig.turns == [] and rig.gestures == []
}

test "on a rough road, a device at up to 12° that's pushed at up to 0.7 g isn't turned or lifted" (
  rate: Rate,
  heading: Heading,
) {
  incline = each(0.0, 12.0)
  g = each(0.25, 0.7)
  var rig = Rig(Attitude { incline, roll: 90.0 }, rate)
  sky = rig.attitude.gravity() / 9.81
  rig.push(3s, seconds => level_push(incline, heading, g) + sky * 1.5 * wave(11.0, seconds))
  rig.hold(1s)
  expect rig.turns == [] and rig.gestures == []
}

test "with a perfect sensor, a pushed device isn't turned or lifted right up to 20°" (
  heading: Heading,
  percent_of_g: u8,
) {
  gravity = Attitude { incline: 19.99, roll: 90.0 }.gravity()
  push = level_push(19.99, heading, F64(percent_of_g) / 100.0)
  var tracker = Tracker.new()
  for i in 0..200 {
    acceleration = if i < 75 { gravity } else { gravity + push }
    update = tracker.add(Sample { at: 20ms * i, acceleration })
    expect update.orientation == :portrait and update.gesture is none
  }
}

// A sensor that reads high looks pushed, so this is what the tests above cost.
test "a device that's really raised is still turned and lifted" (rate: Rate) {
  (gain, incline) = each((0.95, 26.0), (1.0, 26.0), (1.02, 33.0), (1.05, 39.0))
  var rig = Rig(face_up, rate)
  rig.play(2s, _ => face_up.gravity() * gain)
  rig.play(2s, _ => Attitude { incline, roll: 90.0 }.gravity() * gain)
  expect rig.turns == [:landscape_left] and rig.gestures == [:lift]
}

test "a device at 12° stays put when a braking car rocks on its springs" {
  var rig = Rig(Attitude { incline: 12.0, roll: 90.0 })
  sky = rig.attitude.gravity() / 9.81
  rig.push(3s, seconds => level_push(12.0, 0, 0.25) + sky * 1.5 * wave(1.5, seconds))
  expect rig.turns == [] and rig.gestures == []
}

test "a level device stays put when a braking car drops into a pothole" {
  var rig = Rig(face_up)
  rig.push(1s, _ => level_push(0.0, 0, 0.5))
  rig.push(150ms, _ => level_push(0.0, 0, 0.5) - vec3(0.0, 0.0, 2.5))
  rig.push(150ms, _ => level_push(0.0, 0, 0.5) + vec3(0.0, 0.0, 2.5))
  expect rig.turns == [] and rig.gestures == []
}

test "a locked screen doesn't go back to the user's choice while it lies in a braking car" {
  var rig = Rig(face_up)
  rig.force_off_locked_choice()
  rig.push(3s, seconds => level_push(0.0, 0, 0.37) + vec3(0.0, 0.0, 1.5 * wave(1.5, seconds)))
  expect rig.turns == []
}

test "no screen turns at up to 17° and 0.7 g, however the car bounces from 1 Hz up" (
  rate: Rate,
  heading: Heading,
  force: Percent,
  phase: Percent,
  is_locked: Bool,
) {
  incline = each(0.0, 12.0, 17.0, 163.0)
  hertz = each(1.0, 1.5, 3.0, 11.0)
  var rig = Rig(Attitude { incline, roll: 90.0 }, rate)
  if is_locked { rig.force_off_locked_choice() }
  sky = rig.attitude.gravity() / 9.81
  push = level_push(incline, heading, between(0.1, 0.7, force))
  lead = between(0.0, 1.0 / hertz, phase)
  rig.push(3s, seconds => push + sky * 1.5 * wave(hertz, seconds + lead))
  rig.hold(1s)
  expect rig.turns == [] and rig.gestures == []
}

test "having been upright is forgotten after a gap, or a few seconds of lying pushed" {
  (lost, smooth) = each((1s, 0s), (0s, 4s))
  var rig = Rig(Attitude { incline: 90.0 })
  rig.now += lost
  rig.attitude = Attitude { incline: 12.0, roll: 90.0 }
  sky = rig.attitude.gravity() / 9.81
  lead = F64(each(0..5)) * 0.2
  rig.push(smooth, _ => level_push(12.0, 0, 0.25))
  rig.push(3s, seconds => level_push(12.0, 0, 0.25) + sky * 1.5 * wave(1.0, seconds + lead))
  expect rig.turns == []
}
