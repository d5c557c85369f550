import motion { BadCorrection, Correction, Sample, Tracker }
import vectors { vec3 }
import ./rig {
  Attitude, Percent, Rate, Rig, any_correction, face_down, face_up, is_near, skewed_sensor, upright,
}

const zero = vec3(0.0, 0.0, 0.0)
const ones = vec3(1.0, 1.0, 1.0)

test "at first, gains are 1 and offsets are 0" {
  expect Tracker.new().correction() == Correction { gain: ones, offset: zero }
}

test "a skewed sensor only notices being raised 30° once it's corrected" {
  is_corrected = each(false, true)
  var rig = Rig.with_sensor(skewed_sensor)
  if is_corrected { rig.tracker.set_correction(skewed_sensor) }
  rig.hold(2s)
  rig.attitude.roll = 90.0
  rig.turn_to(Attitude { incline: 30.0, roll: 90.0 }, 500ms)
  rig.hold(3s)
  if is_corrected {
    expect rig.turns == [:landscape_left] and rig.gestures == [:lift]
  } else {
    expect is_near(rig.tracker.gravity(), vec3(5.35, -0.2, 9.233), 0.005)
    expect rig.turns == [] and rig.gestures == []
  }
}

test "a sensor that reads 5% low stays put in a braking car once it's corrected" {
  (gain, turns) = each((1.0, 1), (0.95, 0))
  var rig = Rig.with_sensor(Correction {})
  rig.tracker.set_correction(Correction { gain: ones * gain })
  rig.play(2s, _ => vec3(1.937, 0.0, 9.113))
  rig.play(4s, _ => vec3(4.215, 0.0, 8.628))
  expect rig.turns.size == turns and rig.gestures == List.filled(turns, :lift)
}

test "any sensor with the right correction does as a perfect one does" (parts: [Percent; 6]) {
  var rigs = [Rig.with_sensor(Correction {}), Rig.with_sensor(any_correction(parts))]
  for edit rig in rigs {
    rig.tracker.set_correction(rig.sensor)
    rig.hold(2s)
    rig.turn_to(Attitude { incline: 30.0, roll: 90.0 })
    rig.hold(1.5s)
    rig.shake(1s)
    rig.turn_to(face_down)
    rig.hold(1.5s)
    expect rig.turns == [:landscape_left] and rig.gestures == [:lift, :shake, :flip]
  }

  expect is_near(rigs[1].tracker.gravity(), rigs[0].tracker.gravity() else zero, 1e-9)
  expect is_near(rigs[1].tracker.movement(), rigs[0].tracker.movement() else ones, 1e-9)
}

test "a correction that's outside the limits is refused" {
  (gain, offset) = each(
    (1.21, 0.0),
    (0.79, 0.0),
    (0.0, 0.0),
    (-1.0, 0.0),
    (F64.nan(), 0.0),
    (1.0, -2.01),
    (1.0, 2.01),
    (1.0, F64.nan()),
    (1.0, F64.infinity()),
  )

  bad = each(
    Correction { gain: vec3(gain, 1.0, 1.0), offset: vec3(offset, 0.0, 0.0) },
    Correction { gain: vec3(1.0, gain, 1.0), offset: vec3(0.0, offset, 0.0) },
    Correction { gain: vec3(1.0, 1.0, gain), offset: vec3(0.0, 0.0, offset) },
  )

  var tracker = Tracker.new()
  tracker.set_correction(skewed_sensor)
  expect tracker.set_correction(bad) fails BadCorrection {}
  expect tracker.correction() == skewed_sensor
}

test "a correction at the ends of the limits is accepted, and a restart keeps it" {
  correction = Correction { gain: ones * each(0.8, 1.2), offset: ones * each(-2.0, 2.0) }
  var tracker = Tracker.new()
  tracker.set_correction(correction)
  tracker.restart()
  expect tracker.correction() == correction
}

test "a sample is refused by its raw value" {
  var tracker = Tracker.new()
  tracker.set_correction(Correction { gain: vec3(0.8, 1.2, 1.0) })
  expect tracker.add(Sample { at: 0s, acceleration: vec3(1e6, 0.0, 0.0) }) succeeds
  expect tracker.add(Sample { at: 0s, acceleration: vec3(0.0, 1.1e6, 0.0) }) fails :out_of_range
}

test "samples still have to come in order after a new correction" {
  var rig = Rig(face_up)
  rig.tracker.set_correction(skewed_sensor)
  expect rig.tracker.add(Sample { at: rig.now - 1ms, acceleration: ones }) fails :out_of_order
}

test "a still device reads as if it had always had the new correction" (
  sensor: [Percent; 6],
  before: [Percent; 6],
  after: [Percent; 6],
  incline: u8,
  roll: u8,
) {
  var changed =
    Rig.with_sensor(any_correction(sensor), Attitude { incline: F64(incline), roll: F64(roll) })
  var always = copy changed
  changed.tracker.set_correction(any_correction(before))
  always.tracker.set_correction(any_correction(after))
  changed.hold(1s)
  always.hold(1s)
  changed.tracker.set_correction(any_correction(after))
  for _ in 0..3 {
    expect is_near(changed.tracker.gravity(), always.tracker.gravity() else zero, 1e-6)
    expect is_near(changed.tracker.movement(), always.tracker.movement() else ones, 1e-6)
    changed.hold(20ms)
    always.hold(20ms)
  }
}

test "a swinging device reads as if it had always had the new correction" {
  var changed = Rig.with_sensor(skewed_sensor)
  var always = copy changed
  always.tracker.set_correction(skewed_sensor)
  duration = 1s + 20ms * each(0..13)
  changed.shake(duration, 7.0)
  always.shake(duration, 7.0)
  changed.tracker.set_correction(skewed_sensor)
  expect is_near(changed.tracker.movement(), always.tracker.movement() else zero, 1e-6)
}

test "a correction that keeps changing is no gesture, and no turn" (rate: Rate) {
  var rig = Rig(face_up, rate)
  for i in 0..20 {
    rig.tracker.set_correction(any_correction([100 * (i % 2); 6]))
    rig.hold(120ms)
  }

  expect rig.turns == [] and rig.gestures == []
}

test "a new correction makes a turn settle again, but setting the same one doesn't" {
  (correction, turns) = each((skewed_sensor, 0), (Correction {}, 1))
  var rig = Rig(upright(0.0))
  rig.tracker.set_touches(1)
  rig.turn_to(upright(90.0))
  rig.hold(1s)
  rig.tracker.set_touches(0)
  rig.hold(200ms)
  rig.tracker.set_correction(correction)
  rig.hold(280ms)
  expect rig.turns.size == turns
  rig.hold(60ms)
  expect rig.turns == [:landscape_left]
}

test "a new correction forgets a lift" {
  (correction, lifts) = each((skewed_sensor, 0), (Correction {}, 1))
  var rig = Rig(face_up)
  rig.turn_to(Attitude { incline: 60.0 }, each(20ms, 400ms))
  rig.tracker.set_correction(correction)
  rig.hold(3s)
  expect rig.gestures == List.filled(lifts, :lift)
}

test "a new correction forgets a flip, though gravity still shows the screen in view" (rate: Rate) {
  (correction, flips) = each((skewed_sensor, 0), (Correction {}, 1))
  var rig = Rig(face_up, rate)
  rig.turn_to(Attitude { incline: each(90.0, 140.0, 180.0) }, 240ms)
  rig.tracker.set_correction(correction)
  rig.turn_to(face_down, 200ms)
  rig.hold(3s)
  expect rig.gestures == List.filled(flips, :flip)
}

test "a flip that begins straight after a new correction counts" (rate: Rate) {
  var rig = Rig(face_up, rate)
  rig.tracker.set_correction(skewed_sensor)
  rig.turn_to(face_down, 600ms)
  rig.hold(2s)
  expect rig.gestures == [:flip]
}

test "a shake is one shake, wherever in it the correction changes" {
  var rig = Rig(upright(0.0))
  before = 20ms * each(0..50)
  rig.shake(before)
  rig.tracker.set_correction(skewed_sensor)
  rig.shake(1s - before, so_far: before)
  expect rig.gestures == [:shake]
  rig.shake(2s)
  expect rig.gestures == [:shake] and rig.turns == []
}
