// Finds the correction that makes six readings 1 g strong.
//
// A still sensor's readings lie on an ellipsoid, whose center is its offsets and whose radii are
// 1 g times its gains. Written as ax² + by² + cz² + dx + ey + fz = 1, that's linear in its six
// unknowns, so the answer is exact however crooked the poses were.

import vectors { vec3 }
import ./correction { Correction, is_within_limits, nearest_within_limits }
import ./gravity { Vector, standard_gravity }

// In m/s². It only allows for rounding.
const tolerance = 1e-9

// The factors of six unknowns, and then their total.
type Equation = [F64; 7]

// Returns none if there's no such correction within the limits.
pub fn fit(readings: [Vector; 6]) -> Correction? {
  claim if result is some(found) {
    is_within_limits(found)
      and readings.all(raw => (found.apply(raw).length() - 9.80665).abs() <= 1e-9)
  }

  var rows: [Equation; 6] = [[0.0; 7]; 6]
  for i, raw in readings { rows[i] = equation_for(raw) }
  solve(edit rows)
  squares = vec3(rows[0][6], rows[1][6], rows[2][6])
  offset = vec3(rows[3][6], rows[4][6], rows[5][6]).over(squares) * -0.5
  total = 1.0 + squares.dot(offset.times(offset))
  gain = squares.map(square => (total / square).sqrt()) / standard_gravity

  // Rounding may put a sensor that's right at a limit just past it. One that's really past it no
  // longer fits once it's moved, and readings on no ellipsoid give NaN, which never does.
  found = nearest_within_limits(Correction { gain, offset })
  fits = readings.all(raw => (found.apply(raw).length() - standard_gravity).abs() <= tolerance)
  if fits and is_within_limits(found) { found } else { none }
}

fn equation_for(raw: Vector) -> Equation {
  [raw.x * raw.x, raw.y * raw.y, raw.z * raw.z, raw.x, raw.y, raw.z, 1.0]
}

// Gauss-Jordan elimination, with the largest pivot in each column. It leaves each row's total as
// the value of its unknown.
fn solve(edit rows: [Equation; 6]) {
  for column in 0..6 {
    for row in column + 1..6 {
      if rows[row][column].abs() > rows[column][column].abs() { rows.swap(row, column) }
    }

    divisor = rows[column][column]
    var pivot = rows[column]
    for edit factor in pivot { factor /= divisor }
    for edit row in rows {
      share = row[column]
      for i in 0..7 { row[i] -= share * pivot[i] }
    }

    rows[column] = pivot
  }
}
