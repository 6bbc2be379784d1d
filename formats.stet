// The formats that saves have had, and how each earlier one becomes today's Monitor. Every one of
// them has to stay readable. Each is named for what its release added, and the last is today's.
//
//   Format       Read as    What it added
//   first        MonitorV1
//   checksum     MonitorV1  The envelope (envelope.stet), and the two leasts
//   reports      MonitorV2  Wear
//   adjustments  Monitor    A Trip whose counts don't depend on its settings
//   greatests    Monitor    The two greatests, and `waited`
//
// A format that only adds fields keeps its type, and earlier saves get those fields' defaults.

part of skidflow

// This isn't pub, so that nothing but `save` writes a monitor, and every save has a checksum.
Monitor is Bytes {
  is_saved = true
  version = 3

  fn upgrade(take old: MonitorV2) -> Monitor {
    // Unless a request stands, there's been none since the baseline was started.
    compared = if old.baseline.flow() is none { 0 } else { old.wear.run }
    quiet_samples = if old.needs_cleaning {
      0
    } else {
      old.baseline.learned.saturating_add(compared)
    }

    limit = old.trip_fraction * old.baseline.mean

    Monitor {
      normalizer: old.normalizer,
      baseline: old.baseline,
      least_baseline_flow: old.least_baseline_flow,
      trip_fraction: old.trip_fraction,
      trip: old.trip.upgraded(limit, quiet_samples),
      wear: old.wear,
      needs_cleaning: old.needs_cleaning,
    }
  }
}

// A monitor in the reports format.
type MonitorV2 {
  normalizer: Normalizer,
  baseline: Baseline,
  least_baseline_flow: F64,
  trip_fraction: F64,
  trip: TripV1,
  wear: Wear,
  needs_cleaning: Bool,
} where 0.0 <= least_baseline_flow < F64.infinity(), 0.0 < trip_fraction <= 1.0
  claim if @baseline.flow() is not none { @wear.mark is not none }

MonitorV2 is Bytes {
  is_saved = true
  version = 2

  // Such a save only holds its latest baseline, so that has to count as the original and the mark.
  fn upgrade(take old: MonitorV1) -> MonitorV2 {
    var membranes = Wear.new(recovery_fraction: 0.0, replacement_fraction: 0.0)
    if old.baseline.flow() is some(first) { membranes.add_baseline(first) }

    MonitorV2 {
      normalizer: old.normalizer,
      baseline: old.baseline,
      least_baseline_flow: old.least_baseline_flow,
      trip_fraction: old.trip_fraction,
      trip: old.trip,
      wear: membranes,
      needs_cleaning: old.needs_cleaning,
    }
  }
}

// A monitor in the first and checksum formats.
type MonitorV1 {
  normalizer: Normalizer,
  baseline: Baseline,
  least_baseline_flow: F64 = 0.0,  // The first format doesn't have it.
  trip_fraction: F64,
  trip: TripV1,
  needs_cleaning: Bool,
} where 0.0 <= least_baseline_flow < F64.infinity(), 0.0 < trip_fraction <= 1.0

MonitorV1 is Bytes

// A trip in the first, checksum and reports formats.
data TripV1 { sustained_samples: Int, hysteresis_samples: Int, low_run: Int, window_left: Int }
  where sustained_samples >= 1,
    0 <= low_run <= sustained_samples,
    0 <= window_left <= hysteresis_samples

TripV1 is Bytes

// Where the save doesn't say, this assumes what can't raise a request too soon: that its low flows
// were only just below `limit`, and its last request was as recent as it could have been. There was
// none in the last `quiet_samples`.
fn TripV1.upgraded(self, limit: F64, quiet_samples: Count) -> Trip {
  proved require 0.0 <= limit < F64.infinity()

  highest_low = if @low_run > 0 { limit.nextafter(0.0) } else { 0.0 }
  since_request = if @window_left > 0 {
    @hysteresis_samples - @window_left
  } else {
    max(@hysteresis_samples, quiet_samples)
  }

  var trip = Trip.new(@sustained_samples, @hysteresis_samples)
  trip.resume(@low_run, highest_low, since_request)
  trip
}
