import motion { Sample, Tracker }
import vectors { vec3 }
import ./rig { Rate, Rig, face_up, is_near, upright, wave }

const level = vec3(0.0, 0.0, 9.8)

test "nothing is known before the first sample" {
  expect Tracker.new().gravity() is none and Tracker.new().movement() is none
}

test "a second after a turn, the sample is all gravity again" (rate: Rate) {
  var rig = Rig(face_up, rate)
  rig.turn_to(upright(0.0))
  rig.hold(1s)
  expect is_near(rig.tracker.gravity(), vec3(0.0, 9.81, 0.0), 0.15)
  expect is_near(rig.tracker.movement(), vec3(0.0, 0.0, 0.0), 0.3)
}

test "a quick swirl is mostly movement" (rate: Rate) {
  var rig = Rig(face_up, rate)
  rig.push(1s, seconds => vec3(wave(5.0, seconds), wave(5.0, seconds + 0.05), 0.0) * 6.0)
  expect is_near(rig.tracker.gravity(), level, 1.2)
  expect rig.tracker.movement() is some(movement) and movement.length() > 5.0
}

test "gravity follows at the same speed at any sample rate" {
  var rig = Rig(face_up, each(25, 100, 400))
  rig.push(400ms, seconds => vec3(10.0 * seconds, 0.0, 0.0))

  // A filter with a time constant of 0.2 s trails this ramp by 2 * (1 - e^-2).
  expect is_near(rig.tracker.gravity(), vec3(2.27, 0.0, 9.81), 0.1)
}

test "gravity is back within a second of any knock" (rate: Rate) {
  var rig = Rig(face_up, rate)
  rig.push(20ms, _ => vec3(500_000.0, 0.0, 0.0))
  expect rig.tracker.gravity() is some(gravity) and gravity.length() < 12.0
  rig.hold(1s)
  expect is_near(rig.tracker.gravity(), level, 0.3)
}

test "a sample that's out of range is refused" {
  bad = each(F64.nan(), F64.infinity(), -1.1e6)
  acceleration = each(vec3(bad, 0.0, 0.0), vec3(0.0, bad, 0.0), vec3(0.0, 0.0, bad))
  var tracker = Tracker.new()
  expect tracker.add(Sample { at: 0s, acceleration }) fails :out_of_range
  expect tracker.gravity() is none
}

test "time may stand still, but it only goes back after a restart" {
  var tracker = Tracker.new()
  for at in [5s, 5s] {
    expect tracker.add(Sample { at, acceleration: level }) succeeds
  }

  expect tracker.add(Sample { at: -1s, acceleration: level }) fails :out_of_order
  tracker.restart()
  expect tracker.add(Sample { at: -1s, acceleration: level }) succeeds
}

test "after a gap, the old gravity doesn't show as movement" {
  var rig = Rig(upright(180.0))
  rig.now += 1s
  rig.play(20ms, _ => level)
  expect is_near(rig.tracker.movement(), vec3(0.0, 0.0, 0.0), 0.3)
}

test "gravity and movement add up to the latest sample" (readings: List<(i8, i8, i8)>) {
  var tracker = Tracker.new()
  for i, (x, y, z) in readings {
    acceleration = vec3(F64(x), F64(y), F64(z))
    _ = tracker.add(Sample { at: 20ms * i, acceleration })
    gravity = tracker.gravity() else panic("it has had a sample")
    expect is_near(tracker.movement(), acceleration - gravity, 1e-9)
  }
}

test "a million m/s² is in range" {
  var tracker = Tracker.new()
  expect tracker.add(Sample { at: 0s, acceleration: vec3(1e6, -1e6, 1e6) }) succeeds
}

test "one time that's far in the future gets later samples refused until a restart" {
  acceleration = upright(0.0).gravity()
  var tracker = Tracker.new()
  for at in [0s, 1h] { expect tracker.add(Sample { at, acceleration }) succeeds }

  for at in [20ms, 40ms] {
    expect tracker.add(Sample { at, acceleration }) fails :out_of_order
  }

  tracker.restart()
  expect tracker.add(Sample { at: 60ms, acceleration }) succeeds
}
