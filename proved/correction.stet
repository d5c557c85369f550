// The correction, and when it changes.

part of proved

// It's read by the correction that the caller sees afterward, even if the sample changed that.
pub fn reads_the_corrected_sample(edit tracker: Tracker, sample: Sample) {
  claim if succeeds {
    identical(tracker.latest_acceleration(), some(corrected(tracker, sample)))
  }

  _ = tracker.add(sample)
}

pub fn no_correction_changes_no_sample(sample: Sample) -> Vector {
  claim if sample.acceleration.is_finite() { result == sample.acceleration }

  corrected(Tracker.new(), sample)
}

// Whatever samples come, a calibration that fails or is cancelled leaves the correction as it was.
pub fn only_success_changes_the_correction(edit tracker: Tracker, samples: [Sample]) {
  claim tracker.calibration() == :succeeded
    or identical(tracker.correction(), (old tracker).correction())

  tracker.start_calibration()
  for sample in samples {
    _ = tracker.add(sample) catch _ { continue }
  }

  tracker.cancel_calibration()
}
