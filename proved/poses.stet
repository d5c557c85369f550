// What an acceleration says about the device, written out again apart from core/pose.stet.

part of proved

// 0.1325 is the square of tan 20°.
fn is_nearly_flat(a: Vector) -> Bool { a.x * a.x + a.y * a.y <= 0.1325 * (a.z * a.z) }

// Whether a whole 1 g lies along a direction that's 20° from straight through the screen. The
// factors are its cosine and sine.
fn could_be_pushed_level(a: Vector) -> Bool {
  0.94 * a.z.abs() + 0.3421 * (a.x * a.x + a.y * a.y).sqrt() >= 9.80665
}

// 0.2174 is the square of tan 25°.
fn is_raised(a: Vector) -> Bool { a.x * a.x + a.y * a.y >= max(9.0, 0.2174 * (a.z * a.z)) }

fn is_face_down(a: Vector) -> Bool { is_nearly_flat(a) and a.z <= -3.0 }

// -0.174 is cos 100°.
fn is_in_view(a: Vector) -> Bool { not (a.length() < 3.0) and a.z >= -0.174 * a.length() }

// Whether the screen's top is within 22.5° of the highest direction on it. 0.4142 is tan 22.5°.
fn is_held_in(orientation: Orientation, a: Vector) -> Bool {
  match orientation {
    :portrait => a.x.abs() <= 0.4142 * a.y
    :landscape_left => a.y.abs() <= 0.4142 * a.x
    :upside_down => a.x.abs() <= 0.4142 * -a.y
    :landscape_right => a.y.abs() <= 0.4142 * -a.x
  }
}

spec fn clearly_held_in(a: Vector) -> Orientation? {
  if not is_raised(a) { return none }
  if is_held_in(:portrait, a) { return :portrait }
  if is_held_in(:landscape_left, a) { return :landscape_left }
  if is_held_in(:upside_down, a) { return :upside_down }
  if is_held_in(:landscape_right, a) { return :landscape_right }
  none
}

// Whether the screen's top is more than 112.5° from the highest direction on it.
spec fn is_turned_from(orientation: Orientation, a: Vector) -> Bool {
  match orientation {
    :portrait => -a.y > 0.4142 * a.x.abs()
    :landscape_left => -a.x > 0.4142 * a.y.abs()
    :upside_down => a.y > 0.4142 * a.x.abs()
    :landscape_right => a.x > 0.4142 * a.y.abs()
  }
}
