import motion { BadNeutral, Correction, Sample, Tracker, Vector }
import vectors { vec3 }
import ./rig {
  Attitude, Percent, Rig, any_correction, face_down, face_up, has_tilt, skewed_sensor, upright,
}

type Degrees = Int where -180 <= it <= 180

// A tracker's first sample is all gravity, so this has no noise and no lag.
fn tracker_in(gravity: Vector, orientation: motion.Orientation = :portrait) -> Tracker {
  var tracker = Tracker.new(orientation)
  _ = tracker.add(Sample { at: 0s, acceleration: gravity })
  tracker
}

test "at first, tilt is from face up" {
  expect has_tilt(tracker_in(face_up.gravity()), 0.0, 0.0)
  expect has_tilt(tracker_in(Attitude { incline: 30.0 }.gravity()), 0.0, -30.0)
  expect has_tilt(tracker_in(Attitude { incline: 30.0, roll: -90.0 }.gravity()), 30.0, 0.0)
}

test "right and forward are as the user sees them, in every orientation" {
  orientation = each(motion.Orientation.all)
  roll = 90.0 * F64(Int(orientation))
  (attitude, right, forward) = each(
    (upright(roll - 20.0), 20.0, 0.0),
    (Attitude { incline: 65.0, roll }, 0.0, 25.0),
    (Attitude { incline: 130.0, roll }, 0.0, -40.0),
  )

  var tracker = tracker_in(attitude.gravity(), orientation)
  tracker.set_neutral(upright(roll).gravity())
  expect has_tilt(tracker, right, forward)
}

test "tilt works lying on your back or your side" {
  var overhead = tracker_in(Attitude { incline: 160.0 }.gravity())
  overhead.set_neutral(face_down.gravity())
  expect has_tilt(overhead, 0.0, 20.0)

  var sideways = tracker_in(Attitude { incline: 70.0, roll: 90.0 }.gravity())
  sideways.set_neutral(upright(90.0).gravity())
  expect has_tilt(sideways, 20.0, 0.0)
}

test "the size of a tilt is the angle between the poses" (angles: [Degrees; 4]) {
  neutral = Attitude { incline: F64(angles[0]), roll: F64(angles[1]) }.gravity()
  now = Attitude { incline: F64(angles[2]), roll: F64(angles[3]) }.gravity()
  for gravity in [now, neutral, -neutral] {
    var tracker = tracker_in(gravity, each(motion.Orientation.all))
    tracker.set_neutral(neutral)
    tilt = tracker.tilt() else panic("there's gravity")
    cosine = tilt.right.hypot(tilt.forward).to_radians().cos()
    expect cosine.is_near(gravity.dot(neutral) / (9.81 * 9.81), 1e-9)
  }
}

test "the way that the device is held now can be the neutral pose" {
  var rig = Rig(Attitude { incline: 40.0 })
  rig.tracker.set_neutral(rig.gravity())
  expect has_tilt(rig.tracker, 0.0, 0.0)
  rig.turn_to(Attitude { incline: 25.0 })
  rig.hold(1s)
  expect has_tilt(rig.tracker, 0.0, 15.0, 0.5)
}

test "there's no tilt without gravity" {
  expect Tracker.new().tilt() is none
  expect tracker_in(vec3(0.0, 0.0, 0.0)).tilt() is none
}

test "a neutral pose that isn't gravity is refused" {
  var tracker = tracker_in(face_up.gravity())
  expect tracker.set_neutral(vec3(each(0.0, 1.0, 1e300, F64.nan()), 0.0, 0.0)) fails BadNeutral {}
  expect has_tilt(tracker, 0.0, 0.0)
}

test "tilt outlasts a jolt, but not a fall" {
  var rig = Rig(face_up)
  rig.play(20ms, _ => vec3(0.0, 0.0, 0.0))
  expect has_tilt(rig.tracker, 0.0, 0.0, 0.5)
  rig.play(400ms, _ => vec3(0.0, 0.0, 0.0))
  expect rig.tracker.tilt() is none
}

test "a neutral pose that's rolled only counts as lying on your side once it's nearly there" {
  var leaning = tracker_in(upright(35.0).gravity())
  leaning.set_neutral(upright(55.0).gravity())
  expect has_tilt(leaning, 20.0, 0.0)

  var sideways = tracker_in(Attitude { incline: 70.0, roll: 75.0 }.gravity())
  sideways.set_neutral(upright(75.0).gravity())
  expect has_tilt(sideways, 20.0, 0.0)
}

test "a skewed sensor that lies face up is tilted 1.9° until it's corrected" {
  var rig = Rig.with_sensor(skewed_sensor)
  rig.hold(1s)
  expect rig.tracker.tilt() is some(tilt) and tilt.right.hypot(tilt.forward).is_near(1.9, 0.05)
  rig.tracker.set_correction(skewed_sensor)
  expect has_tilt(rig.tracker, 0.0, 0.0)
  rig.hold(1s)
  expect has_tilt(rig.tracker, 0.0, 0.0)
}

test "a skewed sensor stays in its neutral pose when its correction moves gravity by 4.6°" {
  var rig = Rig.with_sensor(skewed_sensor, Attitude { incline: 40.0 })
  rig.hold(1s)
  before = rig.gravity()
  rig.tracker.set_neutral(before)
  rig.tracker.set_correction(skewed_sensor)
  rig.hold(1s)
  expect has_tilt(rig.tracker, 0.0, 0.0)
  after = rig.gravity()
  expect before.cross(after).length().atan2(before.dot(after)).to_degrees().is_near(4.6, 0.05)
}

test "a neutral pose outlasts any corrections, right or wrong" (
  sensor: [Percent; 6],
  first: [Percent; 6],
  later: [[Percent; 6]; 3],
  incline: Degrees,
  roll: Degrees,
) {
  var rig =
    Rig.with_sensor(any_correction(sensor), Attitude { incline: F64(incline), roll: F64(roll) })
  rig.tracker.set_correction(any_correction(first))
  rig.hold(100ms)
  if rig.tracker.tilt() is none { return }  // It reads so weak that it seems to be falling.
  rig.tracker.set_neutral(rig.gravity())
  for parts in later {
    rig.tracker.set_correction(any_correction(parts))
    rig.hold(100ms)
    expect has_tilt(rig.tracker, 0.0, 0.0) or rig.gravity().length() < 3.0
  }
}

test "a neutral pose that was saved with no correction outlasts getting the right one" (
  parts: [Percent; 6],
  incline: Degrees,
  roll: Degrees,
) {
  // The second reads so high that gravity is often capped.
  sensor = any_correction(each(parts, [100; 6]))
  var rig = Rig.with_sensor(sensor, Attitude { incline: F64(incline), roll: F64(roll) })
  rig.hold(100ms)
  saved = rig.gravity()
  rig.tracker = Tracker.new()
  rig.tracker.set_neutral(saved)
  rig.tracker.set_correction(sensor)
  rig.hold(100ms)
  expect has_tilt(rig.tracker, 0.0, 0.0, 0.05)
}

test "tilt is still a number if a correction cancels the neutral pose" {
  var tracker = tracker_in(face_down.gravity())
  tracker.set_correction(Correction { offset: vec3(0.0, 0.0, -2.0) })
  tracker.set_neutral(vec3(0.0, 0.0, 4.0))
  tracker.set_correction(Correction { offset: vec3(0.0, 0.0, 2.0) })
  expect tracker.tilt() is some(tilt) and tilt.right.hypot(tilt.forward).is_near(180.0, 0.01)
}
