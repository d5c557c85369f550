// Collects a raw reading of the device at rest on each of its six sides.

import vectors { vec3 }
import ./gravity { Vector }

// The side that's up, and the way that a perfect sensor's reading then points.
pub table Side   | direction: Vector {
  screen_up      | vec3(0.0, 0.0, 1.0)
  top_edge_up    | vec3(0.0, 1.0, 0.0)
  right_edge_up  | vec3(1.0, 0.0, 0.0)
  bottom_edge_up | vec3(0.0, -1.0, 0.0)
  left_edge_up   | vec3(-1.0, 0.0, 0.0)
  screen_down    | vec3(0.0, 0.0, -1.0)
}

// The drift is in m/s².
const still_time = 1s
const still_drift = 0.5

const cos_20 = 0.9396926207859084

pub type Sides {
  readings: [Vector?; 6] = [none; 6],

  // Any sample may begin the second that counts, so this has all that are still so far, oldest
  // first. With only one, a trembling hand could start it again at each extreme, and never finish.
  spells: List<Spell> = [],
}

// Samples that have all been near the first of them.
type Spell { first: Vector, sum: Vector, count: F64 = 1.0, duration: Duration = 0s }

pub fn Sides.new() -> Sides { Sides {} }

pub fn Sides.follow(edit self, raw: Vector, elapsed: Duration) {
  @spells.retain(spell => (raw - spell.first).length() <= still_drift)
  for edit spell in @spells {
    spell.sum += raw
    spell.count += 1.0
    spell.duration += elapsed
    if spell.duration >= still_time { record(edit @readings, spell.sum / spell.count) }
  }

  @spells.retain(spell => spell.duration < still_time)

  // One spell for each timestamp keeps a stuck clock from filling memory.
  if @spells.last()?.duration != 0s { @spells.push(Spell { first: raw, sum: raw }) }
}

// For a gap in the samples, in which the device may have moved.
pub fn Sides.interrupt(edit self) { @spells.clear() }

pub fn Sides.remaining(self) -> List<Side> { Side.all.filter(side => @readings[Int(side)] is none) }

// The six readings, once none remains.
pub fn Sides.complete(self) -> [Vector; 6]? {
  [a, b, c, d, e, f] = @readings
  [try a, try b, try c, try d, try e, try f]
}

fn record(edit readings: [Vector?; 6], mean: Vector) {
  up = mean.normalize_or_zero()
  for side in Side.all {
    edit reading = readings[Int(side)]
    if reading is none and up.dot(side.direction) >= cos_20 { reading = mean }
  }
}
