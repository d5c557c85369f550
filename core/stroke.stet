// Follows one stroke of a shake: the way that it goes, and how long ago it began and ended.

import ./gravity { Vector }
import ./pace { longest_stroke, most_late, shortest_stroke }

// A stroke is a movement of at least this many m/s². It's above 1 g because a body can't come down
// faster than it falls, so however hard its steps land, they all make strokes the same way.
pub const stroke_strength = 12.0

// The next three are cosines of the angle between a movement and the stroke.
//
// A turn of 120° or more is a reversal, so shaking in circles counts too.
const reversal_cosine = -0.5

// A movement within 60° keeps the stroke going. A step that comes at more of a slant doesn't.
const carry_on_cosine = 0.5

// A movement that's less than 90° away is on the stroke's side, and adds to its strength.
const same_side_cosine = 0.0

// A stroke is badly aimed if it has gone less far along its direction than this share of its
// hardest movement.
const least_reach_share = 0.5

pub type Stroke {
  // The way that it goes, as a unit vector, the most that it has moved that way, and its hardest
  // movement.
  pub readonly direction: Vector,
  pub readonly reach: F64,
  pub readonly hardest: Vector,

  // Times since its first sample, and since the last that carried it on.
  pub readonly age: Duration = 0s,
  pub readonly paused_for: Duration = 0s,
}

pub fn is_stroke(movement: Vector) -> Bool { movement.length() >= stroke_strength }

pub fn Stroke.new(movement: Vector) -> Stroke {
  Stroke { direction: movement.normalize_or_zero(), reach: movement.length(), hardest: movement }
}

// A first stroke that's taken to go straight back along this one, whichever way `movement` points.
pub fn Stroke.new_opposite(self, movement: Vector) -> Stroke {
  Stroke { direction: -@direction, reach: movement.length(), hardest: movement }
}

pub fn Stroke.pass_time(edit self, elapsed: Duration) {
  @age += elapsed
  @paused_for += elapsed
}

// Whether it's too late for another stroke to follow this one.
pub fn Stroke.has_lapsed(self) -> Bool {
  @paused_for > longest_stroke or @age > longest_stroke + most_late
}

// A stroke's direction starts as a guess. If it ebbs, or goes much harder another way, it went the
// way of its hardest movement. One that ebbs at once may only be the tail of the last, as in a
// figure of eight, so the guess stands.
pub fn Stroke.correct_aim(edit self, movement: Vector) {
  has_ebbed = not is_stroke(movement) and @age >= shortest_stroke
  is_badly_aimed = @reach < @hardest.length() * least_reach_share
  if has_ebbed or is_badly_aimed { @direction = @hardest.normalize_or_zero() }
}

pub fn Stroke.is_reversed_by(self, movement: Vector) -> Bool {
  @cosine_to(movement) <= reversal_cosine
}

// Becomes the next stroke. That's taken to go straight back along this one, so that an oval has two
// a lap, as a line does. Nothing of its reach is known until it's extended.
pub fn Stroke.reverse(edit self, movement: Vector) {
  self = Stroke { ..self, direction: -@direction, reach: 0.0, hardest: movement, age: 0s }
}

// Counts a hard movement as part of this stroke, if it goes the same way.
pub fn Stroke.extend(edit self, movement: Vector) {
  cosine = @cosine_to(movement)
  if cosine >= carry_on_cosine { @paused_for = 0s }
  if cosine > same_side_cosine {
    @reach = max(@reach, movement.dot(@direction))
    if movement.length() > @hardest.length() { @hardest = movement }
  }
}

fn Stroke.cosine_to(self, movement: Vector) -> F64 { movement.normalize_or_zero().dot(@direction) }
