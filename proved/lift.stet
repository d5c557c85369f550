// What has to have happened before a lift.

part of proved

// Checks each lift that's reported. The device lay flat and still at most 3 s before, and since any
// earlier lift, gap, calibration or change of correction. Gravity has been raised and in view for
// 300 ms, and the sample is in view and not flat. Either gravity or the samples may show the rest.
pub fn only_reports_a_real_lift(edit tracker: Tracker, inputs: [Input]) -> Bool {
  claim result

  tracker.restart()
  var now: Duration? = none, rest: Rest? = none, cluster: Cluster? = none
  var rested_at: Duration? = none, up_since: Duration? = none
  for input in inputs {
    invariant now == tracker.latest_time()
    invariant is_calibrating(tracker)
      or identical(tracker.lift_state().rest_in_gravity.first, rest?.gravity)
    invariant is_calibrating(tracker)
      or is_timing(tracker.lift_state().rest_in_samples, cluster, now)
    invariant if rest is some(still) { now is some(time) and still.since <= time }
    invariant is_calibrating(tracker)
      or has_lasted(tracker.lift_state().rest_in_gravity, rest?.since, now)
    invariant if tracker.lift_state().since_rest is some(since) and not is_calibrating(tracker) {
      now is some(time) and rested_at is some(rested) and rested <= time and time - rested <= since
    }

    invariant if up_since is some(up) { now is some(time) and up <= time }
    invariant is_calibrating(tracker) or has_lasted(tracker.lift_state().look, up_since, now)

    sample = match input {
      :sample(next) => next
      :call(call) => {
        if interrupts(edit tracker, call) {
          (rest, rested_at, up_since, cluster) = (none, none, none, none)
        }

        continue
      }
    }

    was_calibrating = is_calibrating(tracker)
    acceleration = corrected(tracker, sample)
    update = tracker.add(sample) catch _ { continue }
    gravity = tracker.gravity() else return false
    if is_gap(now, sample.at) {
      (now, rest, rested_at, up_since, cluster) = (none, none, none, none, none)
    }

    samples = next_cluster(cluster, acceleration, sample.at)
    cluster = samples
    now = sample.at
    still = if rest is some(before) and (gravity - before.gravity).length() <= 0.3 {
      before
    } else {
      Rest { gravity, since: sample.at }
    }

    rest = still
    is_still = sample.at - still.since >= 1s or sample.at - samples.since >= 1s
    if is_nearly_flat(gravity) and is_still { rested_at = sample.at }
    up_since = if is_raised(gravity) and is_in_view(gravity) {
      up_since else sample.at
    } else {
      none
    }

    if was_calibrating {
      (rest, rested_at, up_since, cluster) = (none, none, none, none)
    }

    if update.gesture == :lift {
      rested = rested_at else return false
      up = up_since else return false
      if sample.at - rested > 3s or sample.at - up < 300ms { return false }
      if not is_in_view(acceleration) or is_nearly_flat(acceleration) { return false }
      if could_be_pushed_level(acceleration) { return false }
      rested_at = none
    }
  }

  true
}

// Gravity has stayed within 0.3 m/s² of this value since then.
data Rest { gravity: Vector, since: Duration }

// Each of `count` samples since then was within 0.3 m/s² of the mean of those before it.
data Cluster { mean: Vector, count: F64, since: Duration }

fn next_cluster(previous: Cluster?, acceleration: Vector, at: Duration) -> Cluster {
  if previous is some(last) and (acceleration - last.mean).length() <= 0.3 {
    count = last.count + 1.0
    Cluster { mean: last.mean + (acceleration - last.mean) / count, count, since: last.since }
  } else {
    Cluster { mean: acceleration, count: 1.0, since: at }
  }
}

spec fn is_timing(timer: TimeNearMean, cluster: Cluster?, now: Duration?) -> Bool {
  samples = cluster else return timer.mean is none
  identical(timer.mean, some(samples.mean))
    and identical(timer.count, samples.count)
    and now is some(time)
    and samples.since <= time
    and timer.duration <= time - samples.since
}

// Returns false if a lift is ever reported less than 800 ms after gravity was flat. A flat device
// that swings with each stride is back sooner than that.
pub fn ignores_a_swing(edit tracker: Tracker, samples: [Sample]) -> Bool {
  claim result

  var flat_at: Duration? = none
  for sample in samples {
    invariant if flat_at is some(flat) {
      tracker.latest_time() is some(now)
        and flat <= now
        and (is_calibrating(tracker) or tracker.lift_state().since_flat <= now - flat)
    }

    update = tracker.add(sample) catch _ { continue }
    if tracker.gravity() is some(gravity) and is_nearly_flat(gravity) { flat_at = sample.at }
    if update.gesture == :lift and flat_at is some(flat) and sample.at - flat < 800ms {
      return false
    }
  }

  true
}
