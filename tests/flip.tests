import vectors { vec3 }
import ./rig { Attitude, Percent, Rate, Rig, between, face_down, face_up, upright, wave }

test "turning the device face down is one flip, and doesn't turn the screen" (rate: Rate) {
  var rig = Rig(Attitude { incline: 0.0, roll: 90.0 }, rate)
  rig.turn_to(Attitude { incline: 180.0, roll: 90.0 }, each(150ms, 600ms, 2.5s))
  rig.hold(1.2s)
  expect rig.gestures == [:flip]
  rig.hold(10s)
  expect rig.gestures == [:flip] and rig.turns == []
}

test "putting the device face down from the hand is one flip, even with a bang" (rate: Rate) {
  var rig = Rig(each(upright(0.0), Attitude { incline: 45.0 }), rate)
  rig.turn_to(face_down)
  rig.push(20ms, _ => vec3(10.0, 0.0, -60.0))
  rig.hold(2s)
  expect rig.gestures == [:flip]
}

test "a device that's vibrating can be flipped" (rate: Rate) {
  var rig = Rig(face_up, rate)
  rig.turn_to(face_down)
  rig.push(2s, seconds => vec3(1.5 * wave(173.0, seconds), 0.0, 0.0))
  expect rig.gestures == [:flip]
}

test "a second flip needs another look at the screen" {
  var rig = Rig(face_up)
  for (incline, flips) in [(180.0, 1), (130.0, 1), (180.0, 1), (40.0, 1), (180.0, 2)] {
    rig.turn_to(Attitude { incline })
    rig.hold(1.2s)
    expect rig.gestures.count(gesture => gesture == :flip) == flips
  }
}

test "turning the device over and straight back isn't a flip" (rate: Rate) {
  var rig = Rig(face_up, rate)
  rig.turn_to(face_down)
  rig.hold(300ms)
  rig.turn_to(face_up)
  rig.hold(2s)
  expect rig.gestures == []
}

test "lying face down isn't a flip, even when it's bumped or shaken" (rate: Rate) {
  var rig = Rig(face_down, rate)
  rig.push(100ms, _ => vec3(0.0, 0.0, 200.0))
  rig.hold(2s)
  rig.push(2s, seconds => vec3(0.0, 0.0, 80.0 * wave(3.0, seconds)))
  rig.hold(2s)
  expect rig.gestures == [:shake]
}

test "ending up face down long after the screen was in view isn't a flip" {
  var rig = Rig(upright(0.0))
  rig.turn_to(Attitude { incline: 140.0 })
  rig.hold(5s)
  rig.turn_to(face_down)
  rig.hold(2s)
  expect rig.gestures == []
}

test "being found face down after a gap isn't a flip" {
  var rig = Rig(face_up)
  rig.now += 1h
  rig.attitude = face_down
  rig.hold(2s)
  expect rig.gestures == []
}

test "a flip has 3 s from when the screen was last in view" (rate: Rate) {
  // Turning and coming to rest take about a second more.
  (pause, flips) = each((1.8s, 1), (2.3s, 0))
  var rig = Rig(upright(0.0), rate)
  rig.turn_to(Attitude { incline: 140.0 }, 200ms)
  rig.hold(pause)
  rig.turn_to(face_down, 200ms)
  rig.hold(2s)
  expect rig.gestures == List.filled(flips, :flip)
}

test "a flip isn't reported once the device has been picked up again" {
  var rig = Rig(face_up)
  rig.turn_to(face_down)
  rig.hold(each(0..50) * 20ms)
  before = rig.gestures
  rig.play(2s, _ => Attitude { incline: 150.0 }.gravity())
  expect rig.gestures == before
}

test "face down is within 20° of level" (rate: Rate) {
  (incline, flips) = each((158.0, 0), (162.0, 1))
  var rig = Rig(face_up, rate)
  rig.turn_to(Attitude { incline, roll: each(0.0, 90.0) })
  rig.hold(2s)
  expect rig.gestures == List.filled(flips, :flip)
}

test "a screen is in view until it leans forward by 10°" (rate: Rate) {
  (incline, flips) = each((98.0, 1), (102.0, 0))
  var rig = Rig(Attitude { incline }, rate)
  rig.turn_to(face_down)
  rig.hold(2s)
  expect rig.gestures == List.filled(flips, :flip)
}

test "putting the device face down straight after a long shake is a flip" {
  var rig = Rig(upright(0.0))
  rig.shake(2s)
  rig.turn_to(face_down)
  rig.hold(2s)
  expect rig.gestures == [:shake, :flip]
}

test "after any shaking, putting the device face down is a flip just when the screen was in view" (
  rate: Rate,
  pace: Percent,
  force: Percent,
) {
  (attitude, flips) = each((face_up, 1), (upright(0.0), 1), (face_down, 0))
  (along, across) = each(
    (vec3(1.0, 0.0, 0.0), vec3(0.0, 0.0, 0.0)),
    (vec3(0.0, 0.0, 1.0), vec3(0.0, 0.0, 0.0)),
    (vec3(1.0, 0.0, 0.0), vec3(0.0, 1.0, 0.0)),
  )

  hertz = between(2.0, 6.0, pace)
  strength = between(10.0, 80.0, force)
  var rig = Rig(attitude, rate)
  rig.push(4s, seconds => {
    (along * wave(hertz, seconds) + across * wave(hertz, seconds + 0.25 / hertz)) * strength
  })

  rig.turn_to(face_down)
  rig.hold(2s)
  expect rig.gestures.count(gesture => gesture == :flip) == flips
}

test "a shake doesn't bring back a look at the screen that was over" {
  var rig = Rig(upright(0.0))
  rig.turn_to(Attitude { incline: 140.0 })
  rig.hold(1s)
  rig.push(2s, seconds => vec3(0.0, 0.0, 80.0 * wave(3.0, seconds)))
  rig.turn_to(face_down)
  rig.hold(2s)
  expect rig.gestures == [:shake]
}
