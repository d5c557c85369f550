import motion { BadCorrection, Correction, Sample, Side }
import random
import vectors { vec3 }
import ./rig {
  Attitude, Percent, Rate, Rig, any_correction, face_up, is_near, skewed_sensor, six_sides, upright,
  wave,
}

const ones = vec3(1.0, 1.0, 1.0)

fn calibrating(sensor: Correction = skewed_sensor) -> Rig {
  var rig = Rig.with_sensor(sensor)
  rig.tracker.start_calibration()
  rig
}

fn Rig.has_found(self, sensor: Correction, gain_error: F64, offset_error: F64) -> Bool {
  found = @tracker.correction()
  @tracker.calibration() == :succeeded
    and (found.gain - sensor.gain).max_abs_component() <= gain_error
    and (found.offset - sensor.offset).max_abs_component() <= offset_error
}

test "there's no calibration until one is started" {
  var rig = Rig.with_sensor(skewed_sensor)
  rig.rest_on(six_sides)
  rig.tracker.cancel_calibration()
  expect rig.tracker.calibration() == :not_started and rig.tracker.sides_remaining() == []
  expect rig.tracker.correction() == Correction {}
}

test "resting a skewed sensor on its six sides finds its correction" {
  var rig = calibrating()
  rig.tracker.set_touches(each(0, 2))
  for i, pose in six_sides {
    expect rig.tracker.calibration() == :running and rig.tracker.sides_remaining() == Side.all[i..]
    rig.rest_on([pose])
  }

  expect rig.has_found(skewed_sensor, 0.001, 0.001) and rig.tracker.sides_remaining() == []
  rig.hold(5s)
  expect is_near(rig.tracker.gravity(), vec3(0.0, 0.0, -9.807), 0.01)
  expect rig.turns == [] and rig.gestures == []
}

test "a calibration works in any order, with crooked poses, noise and a wrong correction in use" (
  rate: Rate,
  seed: u32,
) {
  var rig = Rig {
    ..Rig.with_sensor(skewed_sensor),
    noise: 0.05,
    period: 1s / each(50, rate),
    rng: random.new(seed),
  }

  rig.tracker.set_correction(Correction { gain: ones * 1.1 })
  rig.tracker.start_calibration()
  var poses = [
    Attitude { incline: 10.0, roll: 40.0 },
    Attitude { incline: 80.0 },
    upright(100.0),
    upright(170.0),
    Attitude { incline: 100.0, roll: 270.0 },
    Attitude { incline: 170.0, roll: 200.0 },
  ]

  rig.rng.shuffle(edit poses)
  rig.rest_on(poses[..5])

  // Holding the last pose once it's over would turn the screen as usual.
  rig.turn_to(poses[5], 500ms)
  rig.hold(1.1s)
  expect rig.has_found(skewed_sensor, 0.005, 0.05) and rig.turns == [] and rig.gestures == []
}

test "a calibration's result can be read at the sixth side, and is in use at once" {
  var rig = calibrating()
  rig.rest_on(six_sides[1..])
  rig.attitude = face_up
  rig.hold(1s)
  expect rig.tracker.sides_remaining() == [:screen_up] and rig.tracker.correction() == Correction {}
  rig.hold(20ms)
  expect rig.has_found(skewed_sensor, 0.001, 0.001)
  gravity = rig.gravity()
  expect is_near(rig.tracker.movement(), vec3(0.0, 0.0, 9.807) - gravity, 0.001)
  expect is_near(gravity, face_up.gravity(), 0.15)

  rig.tracker.set_neutral(gravity)
  if each(false, true) { rig.tracker.restart() }
  rig.hold(20ms)
  expect is_near(rig.tracker.gravity(), face_up.gravity(), 0.15)
  expect rig.tracker.tilt() is some(tilt) and tilt.right.hypot(tilt.forward) < 0.1
}

test "a correction that's set straight after the sixth side replaces the calibration's result" {
  var rig = calibrating()
  rig.rest_on(six_sides[1..])
  rig.attitude = face_up
  rig.hold(1020ms)
  rig.tracker.set_correction(Correction {})
  rig.hold(1s)
  expect rig.tracker.calibration() == :succeeded and rig.tracker.correction() == Correction {}
}

type Spoiler = brief | between_sides | walking | gap | restart

test "a side isn't taken without a still second on it, and earlier ones stay taken" {
  var rig = calibrating()
  rig.hold(2s)
  rig.attitude = upright(0.0)
  spoiler = each(Spoiler.all)
  match spoiler {
    :brief => rig.hold(900ms)
    :between_sides => rig.play(5s, _ => upright(45.0).gravity())
    :walking => rig.push(5s, seconds => vec3(0.0, 2.0 * wave(2.0, seconds), 0.0))
    :gap | :restart => {
      rig.hold(600ms)
      if spoiler == :gap { rig.now += 600ms } else { rig.tracker.restart() }
      rig.hold(600ms)
    }
  }

  expect rig.tracker.sides_remaining() == Side.all[1..]

  // It goes back to face up first, or the end of the last step would be part of a still second.
  rig.rest_on(six_sides)
  expect rig.has_found(skewed_sensor, 0.001, 0.001)
}

test "a refused sample, or a gap of just half a second, doesn't delay a side" {
  var rig = calibrating()
  rig.hold(300ms)
  expect rig.tracker.add(Sample { at: rig.now, acceleration: ones * 2e6 }) fails :out_of_range
  expect rig.tracker.add(Sample { at: 0s, acceleration: ones }) fails :out_of_order
  rig.now += 480ms
  rig.hold(240ms)
  expect rig.tracker.sides_remaining() == Side.all[1..]
}

test "starting a calibration again discards its sides, and the second that had begun" {
  var rig = calibrating()
  rig.rest_on(six_sides[..5])
  rig.tracker.start_calibration()
  rig.hold(1s)
  expect rig.tracker.sides_remaining() == Side.all
}

// A correction is in use, and five sides of a sensor whose x gain is 1.3 have been taken.
fn nearly_failed() -> Rig {
  var rig = Rig.with_sensor(Correction { gain: vec3(1.3, 1.0, 1.0) })
  rig.tracker.set_correction(skewed_sensor)
  rig.tracker.start_calibration()
  rig.rest_on(six_sides[..5])
  expect rig.tracker.sides_remaining() == [:screen_down]
  rig
}

test "a calibration that fails or is cancelled keeps the old correction" {
  outcome = each(motion.Calibration.failed, :cancelled)
  var rig = nearly_failed()
  if outcome == :cancelled { rig.tracker.cancel_calibration() }
  rig.rest_on(six_sides[5..])
  rig.tracker.cancel_calibration()
  expect rig.tracker.calibration() == outcome and rig.tracker.correction() == skewed_sensor
  expect rig.tracker.sides_remaining() == []
}

test "setting a correction cancels a calibration, unless the correction is refused" {
  var rig = nearly_failed()
  for bad in [
    Correction { gain: ones * 1.21 },
    Correction { offset: ones * -2.01 },
    Correction { gain: ones * F64.nan() },
  ] {
    expect rig.tracker.set_correction(bad) fails BadCorrection {}
    expect rig.tracker.sides_remaining() == [:screen_down]
  }

  good = each(skewed_sensor, Correction { gain: ones * 0.8, offset: ones * 2.0 })
  rig.tracker.set_correction(good)
  rig.rest_on(six_sides[5..])
  expect rig.tracker.calibration() == :cancelled and rig.tracker.correction() == good
}

test "a neutral pose outlasts a calibration" {
  var rig = Rig.with_sensor(skewed_sensor, Attitude { incline: 40.0 })
  rig.hold(1s)
  rig.tracker.set_neutral(rig.gravity())
  rig.tracker.start_calibration()
  rig.rest_on(six_sides + [Attitude { incline: 40.0 }])
  expect rig.has_found(skewed_sensor, 0.001, 0.001)
  expect rig.tracker.tilt() is some(tilt) and tilt.right.hypot(tilt.forward) < 0.01
}

test "an elevator misleads a calibration, as README.md warns" {
  var rig = calibrating(Correction {})
  rig.push(2s, _ => vec3(0.0, 0.0, 1.0))
  rig.rest_on(six_sides[1..])
  expect rig.has_found(
    Correction { gain: vec3(1.0, 1.0, 1.05), offset: vec3(0.0, 0.0, 0.5) },
    0.002,
    0.002,
  )
}

// Gives each side squarely for up to 1.5 s, with no samples between, and stops as it succeeds.
fn just_calibrated(sensor: Correction, poses: [Attitude]) -> Rig {
  var rig = calibrating(sensor)
  for pose in poses {
    rig.attitude = pose
    for _ in 0..75 {
      if rig.tracker.calibration() == :running { rig.hold(20ms) }
    }
  }

  expect rig.tracker.calibration() == :succeeded
  rig
}

// The degrees of tilt that a new tracker reads in this pose, with the settings that it has now.
fn Rig.restored_tilt(self) -> F64 {
  var restored = Rig.with_sensor(@sensor, @attitude)
  restored.tracker.set_correction(@tracker.correction())
  restored.tracker.set_neutral(@gravity())
  restored.hold(3s)
  tilt = restored.tracker.tilt() else panic("it isn't falling")
  tilt.right.hypot(tilt.forward)
}

test "a neutral pose that's saved as a calibration succeeds is restored straight" {
  rig = just_calibrated(Correction { offset: vec3(1.0, -1.0, 0.0) }, six_sides.reversed())
  expect rig.restored_tilt() <= 0.5
}

test "gravity agrees at once with whatever a calibration finds, whichever side is last" (
  parts: [Percent; 6],
  seed: u32,
) {
  // Offsets are halved, so that every side can be taken squarely.
  drawn = any_correction(parts)
  var poses = six_sides.map(pose => pose), rng = random.new(seed)
  rng.shuffle(edit poses)
  rig = just_calibrated(
    Correction { gain: drawn.gain.mix(ones, 0.01), offset: drawn.offset / 2.0 },
    poses,
  )
  expect is_near(rig.tracker.gravity(), rig.attitude.gravity(), 0.2)
  expect is_near(rig.tracker.movement(), vec3(0.0, 0.0, 0.0), 0.2)
  expect rig.restored_tilt() <= 0.5
}
