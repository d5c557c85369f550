fn Sides.rest(edit self, raw: Vector, samples: Int) {
  for _ in 0..samples { @follow(raw, 20ms) }
}

test "a side is taken a second after its first sample, and the first reading stands" {
  side = each(Side.all)
  var sides = Sides.new()
  sides.rest(side.direction * 9.0, 50)
  expect sides.remaining() == Side.all
  sides.rest(side.direction * 9.0, 1)
  expect sides.remaining() == Side.all.filter(other => other != side)
  sides.rest(side.direction * 10.0, 200)
  expect sides.readings[Int(side)] == side.direction * 9.0 and sides.complete() is none
}

test "a second's mean has to be within 20° of its side" {
  (degrees, left) = each((19.99, 5), (20.01, 6))
  var sides = Sides.new()
  sides.rest(vec3(degrees.to_radians().sin(), 0.0, degrees.to_radians().cos()) * 9.8, 100)
  expect sides.remaining().size == left
}

test "a reading of nothing is on no side" {
  var sides = Sides.new()
  sides.rest(vec3(0.0, 0.0, 0.0), 100)
  expect sides.remaining() == Side.all
}

test "a tremble counts if it stays within 0.5 m/s² of any sample that could be the first" {
  (tremble, left) = each((0.5, 5), (0.51, 6))
  var sides = Sides.new()
  for _ in 0..14 {
    for sway in [1.0, 0.0, -1.0, 0.0] { sides.rest(vec3(sway * tremble, 0.0, 9.8), 1) }
  }

  expect sides.remaining().size == left
}

test "at most a second of samples is remembered, even if the clock is stuck" {
  (elapsed, most) = each((20ms, 50), (0s, 1))
  var sides = Sides.new()
  for _ in 0..1000 { sides.follow(vec3(7.0, 0.0, 7.0), elapsed) }
  expect sides.spells.size == most
}

// The rule in NOTES.md, as it's worded: the mean of the first still second that's on this side.
fn model_reading(samples: [(Duration, Vector)], side: Side) -> Vector? {
  for start, (began, first) in samples {
    size = 1 + try samples[start..].find_where(((at, _)) => at - began >= 1s)
    second = samples[start..start + size].map(((_, raw)) => raw)
    if not second.all(raw => (raw - first).length() <= 0.5) { continue }
    var sum = vec3(0.0, 0.0, 0.0)
    for raw in second { sum += raw }
    angle = sum.cross(side.direction).length().atan2(sum.dot(side.direction))
    if angle.to_degrees() <= 20.0 { return sum / F64(size) }
  }

  none
}

type Small = Int where -2 <= it <= 2
type Wait = Int where 1 <= it <= 10

// The device is held on a side, or about 20° from it, and wanders there.
data Stay { side: Side, is_crooked: Bool, steps: List<(Wait, Small, Small)> }

test "the sides get the same readings at the same samples as in a plain model" (stays: [Stay; 4]) {
  var sides = Sides.new(), samples = List<(Duration, Vector)>(), now = 0s
  for stay in stays {
    up = stay.side.direction
    across = vec3(up.y, up.z, up.x)
    for (wait, sway, bob) in stay.steps.first_items(20) {
      lean = if stay.is_crooked { 3.55 } else { 0.0 }
      raw = up * (9.8 + 0.11 * F64(bob)) + across * (lean + 0.17 * F64(sway))
      now += 50ms * wait
      samples.push((now, raw))
      sides.follow(raw, 50ms * wait)
      for side in Side.all {
        expect sides.readings[Int(side)] == model_reading(samples, side)
      }
    }
  }
}
