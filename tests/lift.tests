import random
import vectors { vec3 }
import ./rig { Attitude, Percent, Rate, Rig, between, face_down, face_up, upright, wave }

const reading_pose = Attitude { incline: 50.0 }

test "picking the device up to look at it is one lift" (rate: Rate) {
  var rig = Rig(each(face_up, face_down), rate)
  sky = rig.attitude.gravity() / 9.81
  rig.push(500ms, seconds => sky * 3.0 * wave(2.0, seconds))
  rig.turn_to(Attitude { incline: each(30.0, 60.0, 90.0) }, each(200ms, 1.5s))
  rig.hold(1s)
  expect rig.gestures == [:lift]
  rig.hold(10s)
  expect rig.gestures == [:lift]
}

test "the device has to lie still again before the next lift" {
  var rig = Rig(face_up)
  for (rest, lifts) in [(0s, 1), (500ms, 1), (2s, 2)] {
    rig.turn_to(face_up)
    rig.hold(rest)
    rig.turn_to(reading_pose)
    rig.hold(1s)
    expect rig.gestures == List.filled(lifts, :lift)
  }
}

test "a device that was already upright isn't lifted" {
  var rig = Rig(upright(0.0))
  rig.turn_to(reading_pose)
  rig.hold(2s)
  expect rig.gestures == []
}

test "a nudge, a braking car or an elevator isn't a lift" (rate: Rate) {
  (movement, duration) =
    each((vec3(0.0, 9.0, 0.0), 200ms), (vec3(0.0, 7.0, 0.0), 2.5s), (vec3(0.0, 0.0, 1.5), 2s))

  var rig = Rig(face_up, rate)
  rig.push(duration, _ => movement)
  rig.hold(2s)
  expect rig.gestures == []
}

test "being found upright after a gap isn't a lift" {
  var rig = Rig(face_up)
  rig.now += 1h
  rig.attitude = reading_pose
  rig.hold(2s)
  expect rig.gestures == []
}

test "turning upright long after the device last lay still isn't a lift" {
  var rig = Rig(face_up)
  rig.push(5s, seconds => vec3(0.0, 0.0, 2.0 * wave(1.0, seconds)))
  rig.turn_to(reading_pose)
  rig.hold(2s)
  expect rig.gestures == []
}

test "a lift raises the device by 25° or more, and leaves its screen in view" (rate: Rate) {
  (incline, lifts) = each((23.0, 0), (27.0, 1), (98.0, 1), (102.0, 0), (140.0, 0))
  var rig = Rig(face_up, rate)
  rig.turn_to(Attitude { incline })
  rig.hold(3s)
  expect rig.gestures == List.filled(lifts, :lift)
}

test "a lift begins within 20° of level" (rate: Rate) {
  (incline, lifts) = each((18.0, 1), (22.0, 0), (158.0, 0), (162.0, 1))
  var rig = Rig(Attitude { incline }, rate)
  rig.turn_to(reading_pose)
  rig.hold(2s)
  expect rig.gestures == List.filled(lifts, :lift)
}

test "a lift begins with a second of lying still" (rate: Rate) {
  (rest, lifts) = each((800ms, 0), (1.1s, 1))
  var rig = Rig(face_up, rate)
  rig.tracker.restart()
  rig.hold(rest)
  rig.turn_to(reading_pose, 200ms)
  rig.hold(2s)
  expect rig.gestures == List.filled(lifts, :lift)
}

test "a lift's second of rest counts from when the device was put down" {
  (rest, lifts) = each((1.5s, 1), (1.1s, 1), (800ms, 0))
  var rig = Rig.noiseless(upright(0.0))
  rig.turn_to(face_up, 500ms)
  rig.hold(rest)
  rig.turn_to(reading_pose, 500ms)
  rig.hold(5s)
  expect rig.gestures == List.filled(lifts, :lift)
}

test "a lift's rest counts from being put down from any pose, at any speed, with a noisy sensor" (
  rate: Rate,
  start: Percent,
  roll: Percent,
  tip: Percent,
  speed: Percent,
  seed: u32,
) {
  (rest, lifts) = each((1.1s, 1), (800ms, 0))
  held = Attitude { incline: between(45.0, 135.0, start), roll: between(0.0, 360.0, roll) }
  incline = between(0.0, 18.0, tip)
  var rig = Rig { ..Rig(held, rate), rng: random.new(seed) }
  rig.turn_to(Attitude { ..held, incline: each(incline, 180.0 - incline) }, 100ms + 6ms * speed)
  rig.hold(rest)
  rig.turn_to(Attitude { ..held, incline: 50.0 }, 500ms)
  rig.hold(2s)
  expect rig.gestures.count(gesture => gesture == :lift) == lifts
}

test "a table that vibrates is still a rest, and a fall isn't" (rate: Rate) {
  var rig = Rig(upright(0.0), rate)
  rig.turn_to(face_up)
  is_table = each(false, true)
  if is_table {
    rig.push(3s, seconds => vec3(0.0, 0.0, wave(11.0, seconds)))
  } else {
    rig.play(1.1s, _ => vec3(0.0, 0.0, 0.5))
  }

  rig.turn_to(reading_pose)
  rig.hold(2s)
  expect rig.gestures.has(:lift) == is_table
}

test "a lift has 3 s from when the device last lay still" (rate: Rate) {
  // Turning and being held take about 0.6 s more.
  (pause, lifts) = each((2.2s, 1), (2.5s, 0))
  var rig = Rig(face_up, rate)
  rig.turn_to(Attitude { incline: 22.0 }, 200ms)
  rig.hold(pause)
  rig.turn_to(Attitude { incline: 33.0 }, 200ms)
  rig.hold(2s)
  expect rig.gestures == List.filled(lifts, :lift)
}
