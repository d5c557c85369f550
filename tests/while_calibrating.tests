// What the screen and the gestures do during a calibration, and just after it.

import motion { Correction, Orientation }
import vectors { vec3 }
import ./rig { Attitude, Rate, Rig, face_down, face_up, skewed_sensor, six_sides, upright }

// Ends a calibration in each way that the caller can.
fn Rig.stop(edit self) {
  match each<Correction?>(none, Correction {}, skewed_sensor) {
    some(correction) => @tracker.set_correction(correction)
    none => @tracker.cancel_calibration()
  }
}

test "a suggestion comes back after a calibration, and only a shake after that counts" {
  var rig = Rig.with_sensor(skewed_sensor, Attitude { incline: 60.0, roll: 90.0 })
  rig.tracker.lock()
  rig.hold(1s)
  expect rig.suggestion == :landscape_left

  rig.tracker.start_calibration()
  expect rig.tracker.suggestion() is none and not rig.tracker.accept_suggestion()
  rig.shake(2s, 25.0)
  rig.hold(2s)
  expect rig.suggestion is none and rig.gestures == []

  rig.tracker.cancel_calibration()
  expect rig.tracker.suggestion() is none
  rig.hold(1s)
  expect rig.tracker.locked_to() == :portrait and rig.suggestion == :landscape_left

  rig.shake(2s, 25.0)
  rig.tracker.set_correction(skewed_sensor)
  rig.shake(2s, 25.0)
  expect rig.gestures == [:shake] and rig.turns == []
}

test "cancelling when no calibration is running forgets nothing" {
  var rig = Rig(face_up)
  rig.turn_to(face_down)
  rig.tracker.cancel_calibration()
  rig.hold(2s)
  expect rig.gestures == [:flip]
}

test "tilt, the lock and the allowed orientations work as usual during a calibration" {
  var rig = Rig(face_up)
  rig.tracker.start_calibration()
  rig.turn_to(upright(90.0))
  rig.hold(2s)
  expect rig.tracker.tilt() is some(tilt) and tilt.right.is_near(-90.0, 1.0)

  rig.tracker.lock()
  rig.tracker.allow([:landscape_right, :landscape_left])
  expect rig.tracker.orientation() == :landscape_left and rig.tracker.locked_to() == :portrait
  rig.tracker.unlock()
  expect rig.tracker.locked_to() is none and rig.tracker.calibration() == :running
}

test "a locked screen doesn't go back to the user's choice until a calibration is over" {
  var rig = Rig(upright(0.0))
  rig.force_off_locked_choice()
  rig.tracker.start_calibration()
  rig.hold(2s)
  expect rig.turns == []
  rig.stop()
  rig.hold(1s)
  expect rig.turns == [:portrait]
}

test "a pose has to settle again after a calibration" {
  var rig = Rig(upright(0.0))
  rig.tracker.start_calibration()
  rig.turn_to(upright(90.0))
  rig.hold(2s)
  rig.stop()
  rig.tracker.allow([:landscape_right, :landscape_left])
  rig.hold(300ms)
  expect rig.tracker.orientation() == :landscape_right
  rig.hold(20ms)
  expect rig.turns == [:landscape_left]
}

test "the sixth side doesn't turn the screen or count as a rest, whatever the outcome" {
  (gain, outcome) = each((1.0, motion.Calibration.succeeded), (1.3, :failed))
  last = each(0..6)
  var rig = Rig.with_sensor(Correction { gain: vec3(gain, 1.0, 1.0) })
  rig.tracker.start_calibration()
  rig.rest_on(six_sides[..last] + six_sides[last + 1..])
  rig.attitude = six_sides[last]
  while rig.tracker.calibration() == :running { rig.hold(20ms) }
  rig.hold(300ms)
  expect rig.tracker.calibration() == outcome and rig.turns == []
  rig.attitude = Attitude { incline: 50.0, roll: 90.0 }
  rig.hold(3s)
  expect rig.gestures == [] and rig.turns == [:landscape_left]
}

test "a flip or a lift that overlaps a calibration doesn't count" {
  var rig = Rig(face_up, each(25, 50, 137, 400))
  rig.tracker.start_calibration()
  rig.hold(each(0s, 2s))
  (halfway, end) = each((90.0, 180.0), (140.0, 180.0), (180.0, 180.0), (0.0, 60.0), (60.0, 60.0))
  rig.turn_to(Attitude { incline: halfway }, 240ms)
  rig.stop()
  rig.turn_to(Attitude { incline: end }, 200ms)
  rig.hold(3s)
  expect rig.gestures == []
}

test "every gesture counts again after a calibration" (rate: Rate) {
  var rig = Rig(face_up, rate)
  rig.tracker.start_calibration()
  rig.stop()
  rig.hold(1.2s)
  rig.turn_to(Attitude { incline: 60.0 })
  rig.hold(1s)
  rig.shake(1s)
  rig.turn_to(face_down)
  rig.hold(1.5s)
  expect rig.gestures == [:lift, :shake, :flip]
}

test "a shake that outlasts a calibration is only reported for the strokes that come after" {
  (after, shakes) = each((380ms, 0), (2s, 1))
  var rig = Rig(upright(0.0))
  rig.shake(each(0s, 250ms))
  rig.tracker.start_calibration()
  rig.attitude = upright(90.0)
  rig.shake(each(250ms, 2s))
  rig.stop()
  rig.shake(after)
  expect rig.gestures == List.filled(shakes, :shake) and rig.turns == []
}

test "a shake that was reported before a calibration is only reported again if it ended" {
  (pause, shakes) = each((0s, 1), (1s, 2))
  var rig = Rig(upright(0.0))
  rig.shake(1s)
  rig.tracker.start_calibration()
  rig.shake(1s)
  rig.hold(pause)
  rig.shake(1s)
  rig.stop()
  rig.shake(1s)
  expect rig.gestures == List.filled(shakes, :shake)
}

test "a knock at the very end of a calibration still holds the screen" {
  var rig = Rig(upright(90.0))
  rig.force_off_locked_choice()
  rig.tracker.start_calibration()
  rig.push(20ms, _ => vec3(15.0, 0.0, 0.0))
  rig.stop()
  rig.turns = []
  rig.hold(340ms)
  expect rig.turns == []
  rig.hold(20ms)
  expect rig.turns == [:landscape_left]
}
