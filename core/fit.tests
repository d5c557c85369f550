import math { tau }

type Tenths = Int where 0 <= it <= 10

// A raw reading's angle from its side, out of 20°, and which way it leans.
type Lean = (Tenths, Tenths)

const sides = [
  vec3(0.0, 0.0, 1.0),
  vec3(0.0, 1.0, 0.0),
  vec3(1.0, 0.0, 0.0),
  vec3(0.0, -1.0, 0.0),
  vec3(-1.0, 0.0, 0.0),
  vec3(0.0, 0.0, -1.0),
]

// What the sensor reads at rest, in the pose where that points this far from its side.
fn reading_of(sensor: Correction, side: Vector, lean: Lean) -> Vector {
  across = vec3(side.y, side.z, side.x)
  angle = (2.0 * F64(lean.0)).to_radians()
  heading = tau * F64(lean.1) / 8.0
  aside = across * heading.cos() + side.cross(across) * heading.sin()
  direction = side * angle.cos() + aside * angle.sin()

  var low = 0.0, high = 30.0
  for _ in 0..60 {
    middle = (low + high) / 2.0
    strength = (direction * middle - sensor.offset).over(sensor.gain).length()
    if strength < 9.80665 { low = middle } else { high = middle }
  }

  direction * low
}

fn six(reading: fn(Int) -> Vector) -> [Vector; 6] {
  [reading(0), reading(1), reading(2), reading(3), reading(4), reading(5)]
}

fn readings_of(sensor: Correction, leans: [Lean]) -> [Vector; 6] {
  six(i => reading_of(sensor, sides[i], leans[i]))
}

fn is_found(sensor: Correction, leans: [Lean]) -> Bool {
  found = fit(readings_of(sensor, leans)) else return false
  (found.gain - sensor.gain).length() <= 1e-9 and (found.offset - sensor.offset).length() <= 1e-9
}

test "any sensor within the limits is found, however crooked the poses" (
  gains: [Tenths; 3],
  offsets: [Tenths; 3],
  leans: [Lean; 6],
) {
  gain = vec3(F64(gains[0]), F64(gains[1]), F64(gains[2])).map(part => (80.0 + 4.0 * part) / 100.0)
  offset = vec3(F64(offsets[0]), F64(offsets[1]), F64(offsets[2])).map(part => (part - 5.0) / 2.5)
  expect is_found(Correction { gain, offset }, leans)
}

test "a sensor that's at every limit is found" (headings: [Tenths; 6]) {
  gain = vec3(each(0.8, 1.2), each(0.8, 1.2), each(0.8, 1.2))
  offset = vec3(each(-2.0, 2.0), each(-2.0, 2.0), each(-2.0, 2.0))
  angle: Tenths = each(0, 10)
  expect is_found(Correction { gain, offset }, headings.map(heading => (angle, heading)))
}

test "a sensor that's just past a limit isn't found" (leans: [Lean; 6]) {
  axis = each(sides[0], sides[1], sides[2])
  (more_gain, offset) = each((0.20001, 0.0), (-0.20001, 0.0), (0.0, 2.0001), (0.0, -2.0001))
  sensor = Correction { gain: vec3(1.0, 1.0, 1.0) + axis * more_gain, offset: axis * offset }
  expect fit(readings_of(sensor, leans)) is none
}

test "readings that are on no ellipsoid, or aren't in m/s², have no correction" {
  expect fit(six(i => sides[i] * 0.0)) is none
  expect fit(sides) is none
  expect fit(six(i => sides[i] * 1e6)) is none
  expect fit([vec3(0.0, 0.0, 9.80665); 6]) is none

  var lopsided = six(i => sides[i] * 9.80665)
  lopsided[0] = vec3(30.0, 0.0, 100.0)
  expect fit(lopsided) is none
}
