// What has to have happened before a lift.

part of proved

// Checks each lift that's reported. The device lay flat and still at most 3 s before, and since any
// earlier lift, gap, calibration or change of correction. Gravity has been raised and in view for
// 300 ms, and the sample is in view and not flat. Either gravity or the samples may show the rest.
pub fn only_reports_a_real_lift(edit tracker: Tracker, inputs: [Input]) -> Bool {
  claim result

  tracker.restart()
  var now: Duration? = none, seen = BeforeLift {}
  for input in inputs {
    invariant now == tracker.latest_time()
    invariant is_calibrating(tracker)
      or identical(tracker.lift_state().rest_in_gravity.first, seen.rest?.gravity)
    invariant is_calibrating(tracker)
      or is_timing(tracker.lift_state().rest_in_samples, seen.cluster, now)
    invariant if seen.rest is some(still) { now is some(time) and still.since <= time }
    invariant is_calibrating(tracker)
      or has_lasted(tracker.lift_state().rest_in_gravity, seen.rest?.since, now)
    invariant if tracker.lift_state().since_rest is some(since) and not is_calibrating(tracker) {
      now is some(time)
        and seen.rested_at is some(rested)
        and rested <= time
        and time - rested <= since
    }

    invariant if seen.up_since is some(up) { now is some(time) and up <= time }
    invariant is_calibrating(tracker) or has_lasted(tracker.lift_state().look, seen.up_since, now)

    step = perform(edit tracker, input)
    if step.breaks_off(now) { seen = BeforeLift {} }
    (sample, update) = step.taken else continue
    acceleration = corrected(tracker, sample)
    gravity = tracker.gravity() else return false
    now = sample.at
    if not step.is_interruption { seen.note(acceleration, gravity, sample.at) }

    if update.gesture == :lift {
      rested = seen.rested_at else return false
      up = seen.up_since else return false
      if sample.at - rested > 3s or sample.at - up < 300ms { return false }
      if not is_in_view(acceleration) or is_nearly_flat(acceleration) { return false }
      if could_be_pushed_level(acceleration) { return false }
      seen.rested_at = none
    }
  }

  true
}

// What has been seen that may count toward a lift.
data BeforeLift {
  rest: Rest? = none,
  cluster: Cluster? = none,
  rested_at: Duration? = none,
  up_since: Duration? = none,
}

fn BeforeLift.note(edit self, acceleration: Vector, gravity: Vector, at: Duration) {
  rest = next_rest(@rest, gravity, at)
  cluster = next_cluster(@cluster, acceleration, at)
  is_still = at - rest.since >= 1s or at - cluster.since >= 1s
  if is_nearly_flat(gravity) and is_still { @rested_at = at }
  @rest = rest
  @cluster = cluster
  @up_since = if is_raised(gravity) and is_in_view(gravity) { @up_since else at } else { none }
}

// Gravity has stayed within 0.3 m/s² of this value since then.
data Rest { gravity: Vector, since: Duration }

fn next_rest(previous: Rest?, gravity: Vector, at: Duration) -> Rest {
  if previous is some(last) and (gravity - last.gravity).length() <= 0.3 { return last }
  Rest { gravity, since: at }
}

// Each of `count` samples since then was within 0.3 m/s² of the mean of those before it.
data Cluster { mean: Vector, count: F64, since: Duration }

fn next_cluster(previous: Cluster?, acceleration: Vector, at: Duration) -> Cluster {
  if previous is some(last) and (acceleration - last.mean).length() <= 0.3 {
    count = last.count + 1.0
    Cluster { mean: last.mean + (acceleration - last.mean) / count, count, since: last.since }
  } else {
    Cluster { mean: acceleration, count: 1.0, since: at }
  }
}

spec fn is_timing(timer: TimeNearMean, cluster: Cluster?, now: Duration?) -> Bool {
  samples = cluster else return timer.mean is none
  identical(timer.mean, some(samples.mean))
    and identical(timer.count, samples.count)
    and now is some(time)
    and samples.since <= time
    and timer.duration <= time - samples.since
}

// Returns false if a lift is ever reported less than 800 ms after gravity was flat. A flat device
// that swings with each stride is back sooner than that.
pub fn ignores_a_swing(edit tracker: Tracker, samples: [Sample]) -> Bool {
  claim result

  var flat_at: Duration? = none
  for sample in samples {
    invariant if flat_at is some(flat) {
      tracker.latest_time() is some(now)
        and flat <= now
        and (is_calibrating(tracker) or tracker.lift_state().since_flat <= now - flat)
    }

    update = tracker.add(sample) catch _ { continue }
    if tracker.gravity() is some(gravity) and is_nearly_flat(gravity) { flat_at = sample.at }
    if update.gesture == :lift and flat_at is some(flat) and sample.at - flat < 800ms {
      return false
    }
  }

  true
}
