// Recognizes a flip: the screen was in view, and has just come to rest facing down.

import ./gravity { Reading }
import ./pose { is_face_down, is_in_view }
import ./time_near { TimeNearFirst }

// A device that's been face down for longer, as in a bag, isn't flipped by coming to rest.
const time_allowed = 3s

// A stroke of a shake doesn't throw gravity out of view for longer than this.
const longest_throw = 500ms

const rest_time = 300ms

// In m/s². It's loose because people flip a device to silence it, while it's still vibrating.
const rest_drift = 1.0

// Gravity has caught up with a sample that's within 15° of it.
const cos_15 = 0.966

// `since_in_view` is none until the screen has been in view, and again after each flip.
pub type Flip {
  pub readonly since_in_view: Duration? = none,
  pub readonly rest: TimeNearFirst = TimeNearFirst.new(),
  pub readonly needs_fresh_look: Bool = false,
}

pub fn Flip.new() -> Flip { Flip {} }

// Forgets a flip that's under way. Gravity lags, so by itself it would go on showing the screen in
// view, and begin the same flip again.
pub fn Flip.forget(edit self) { self = Flip { needs_fresh_look: true } }

// Returns true at the one sample where a flip is recognized.
pub fn Flip.follow(edit self, reading: Reading, is_agitated: Bool) -> Bool {
  if @needs_fresh_look and not is_fresh_look(reading) { return false }
  @needs_fresh_look = false
  if edit @since_in_view is some(since) { since += reading.elapsed }

  // A hard shake throws gravity about, so it may carry on a look at the screen, but not begin one.
  was_in_view = @since_in_view is some(since) and since <= longest_throw
  if is_in_view(reading.gravity) and (was_in_view or not is_agitated) { @since_in_view = 0s }
  if not is_face_down(reading.gravity) {
    @rest = TimeNearFirst.new()
    return false
  }

  @rest.follow(reading.gravity, rest_drift, reading.elapsed)
  is_at_rest =
    @rest.duration >= rest_time and is_face_down(reading.acceleration) and not is_agitated
  is_flip = is_at_rest and @since_in_view is some(since) and since <= time_allowed
  if is_flip { @since_in_view = none }
  is_flip
}

fn is_fresh_look(reading: Reading) -> Bool {
  sample = reading.acceleration
  is_in_view(sample) and sample.dot(reading.up()) >= cos_15 * sample.length()
}
