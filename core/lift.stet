// Recognizes a lift: the device was lying still, and has just been raised to be looked at.

import ./gravity { Reading }
import ./pose { is_flat, is_in_view, is_raised, is_weightless }
import ./time_near { TimeNearFirst, TimeNearMean }

// The drift is in m/s². It's less than the gentlest walk, so a device that's carried flat isn't
// lying still.
const rest_time = 1s
const rest_drift = 0.3

const time_allowed = 3s

// A flat device that swings as it's carried comes back within half a stride, or 0.7 s at a stroll.
const longest_swing = 800ms

// The drift is in radians. It's 10°, so a flip that passes through the pose doesn't count.
const look_time = 300ms
const look_drift = 0.175

pub type Lift {
  // The samples show a rest from when it begins. Gravity takes up to a second longer, but it shows
  // one on a surface that's vibrating.
  pub readonly rest_in_samples: TimeNearMean = TimeNearMean.new(),
  pub readonly rest_in_gravity: TimeNearFirst = TimeNearFirst.new(),

  pub readonly look: TimeNearFirst = TimeNearFirst.new(),
  pub readonly since_flat: Duration = 0s,

  // It's none until the device has lain still, and again after each lift.
  pub readonly since_rest: Duration? = none,
}

pub fn Lift.new() -> Lift { Lift {} }

// Returns true at the one sample where a lift is recognized.
pub fn Lift.follow(edit self, reading: Reading, is_off_level: Bool, is_agitated: Bool) -> Bool {
  if edit @since_rest is some(since) { since += reading.elapsed }
  @since_flat = if is_flat(reading.gravity) { 0s } else { @since_flat + reading.elapsed }
  @rest_in_gravity.follow(reading.gravity, rest_drift, reading.elapsed)
  @rest_in_samples.follow(reading.acceleration, rest_drift, reading.elapsed)

  // The samples of a fall are as even as those of a rest.
  samples_show_rest =
    @rest_in_samples.duration >= rest_time and not is_weightless(reading.acceleration)
  gravity_shows_rest = @rest_in_gravity.duration >= rest_time
  if is_flat(reading.gravity) and (samples_show_rest or gravity_shows_rest) { @since_rest = 0s }
  if not is_raised(reading.gravity) or not is_in_view(reading.gravity) {
    @look = TimeNearFirst.new()
    return false
  }

  // One steady look is enough, so that waiting out a swing doesn't call for another.
  if @look.duration < look_time { @look.follow(reading.up(), look_drift, reading.elapsed) }
  since = @since_rest else return false

  // Gravity lags, so only the sample shows that the screen has gone on to face away.
  is_still_there = is_in_view(reading.acceleration) and is_off_level
  is_looked_at = @look.duration >= look_time and is_still_there and not is_agitated
  is_lift = is_looked_at and @since_flat >= longest_swing and since <= time_allowed
  if is_lift { @since_rest = none }
  is_lift
}
