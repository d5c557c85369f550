import ./rig { Attitude, Rate, Rig, face_down, face_up, upright }

test "a finger on the screen hides no gesture, and nor does the lock" (rate: Rate) {
  var rig = Rig(face_up, rate)
  rig.tracker.set_touches(each(0, 1, 2))
  if each(false, true) { rig.tracker.lock() }
  rig.turn_to(Attitude { incline: 50.0 })
  rig.hold(1s)
  rig.shake(1s)
  rig.hold(1s)
  rig.turn_to(face_down)
  rig.hold(1.2s)
  expect rig.gestures == [:lift, :shake, :flip]
}

test "a tap in the middle of a gesture doesn't hide it" {
  var rig = Rig(face_up)
  for attitude in [Attitude { incline: 50.0 }, face_down] {
    rig.turn_to(attitude)
    for _ in 0..15 {
      rig.tracker.set_touches(1)
      rig.tracker.set_touches(0)
      rig.hold(100ms)
    }
  }

  expect rig.gestures == [:lift, :flip]
}

test "saying again and again that there are no fingers doesn't hold the screen" {
  var rig = Rig(upright(0.0))
  rig.turn_to(upright(90.0))
  for _ in 0..50 {
    rig.tracker.set_touches(0)
    rig.hold(20ms)
  }

  expect rig.turns == [:landscape_left]
}
