import ./fixtures { drained, gauged, required_only, running, with_greatests }
import ./tests/steps { after_baselines, clean_to, give, learn, restored }
import ./wear { Cleaning }

test "a baseline is the mean of its samples" {
  var monitor = Monitor.new(required_only)
  expect monitor.observe(running(38.0)) == :learning(38.0) and monitor.baseline_flow() is none
  expect monitor.observe(running(42.0)) == :learning(42.0) and monitor.baseline_flow() == 40.0
}

test "a sustained decline raises a request, which stands until it's acknowledged" {
  var monitor = after_baselines([40.0], required_only)
  for _ in 0..2 {
    expect monitor.observe(running(29.0)) == :low(29.0) and not monitor.needs_cleaning
  }

  expect monitor.observe(running(28.0)) == :cleaning_request(28.0) and monitor.needs_cleaning
  expect monitor.observe(running(40.0)) == :normal(40.0) and monitor.needs_cleaning
  monitor.acknowledge_cleaning()
  expect not monitor.needs_cleaning
}

test "a flow exactly at the fraction isn't low, and one that's zero or reversed is" {
  var monitor = after_baselines([40.0], required_only)
  expect monitor.observe(running(30.0)) == :normal(30.0)
  flow = each(29.999_999, 0.0, -0.1)
  expect monitor.observe(running(flow)) == :low(flow)
}

test "a tie in decimals can round to low" {
  var monitor = after_baselines([13.0], with_greatests)
  expect monitor.observe(running(11.7)) == :low(11.7)
}

test "no flow is low even if the fraction of baseline rounds to zero" {
  (trip_fraction, clean) = each((1.5e-323, 0.1), (0.4, 5e-324))
  var monitor = Monitor.new(Settings { ..required_only, trip_fraction, sustained_samples: 1 })
  learn(edit monitor, clean)
  expect monitor.observe(running(clean)) == :normal(clean)
  expect monitor.observe(running(0.0)) == :cleaning_request(0.0)
}

test "cold water at a low pressure isn't taken for fouling" {
  var monitor = after_baselines([40.0], required_only)
  winter = Sample { ..running(11.69), permeate_pressure: 7.0, celsius: 10.0 }
  for _ in 0..20 {
    expect monitor.observe(winter) is :normal(flow) and flow.is_near(40.0, 0.02)
  }
}

test "raising the pressure doesn't hide fouling" {
  var monitor = after_baselines([40.0], required_only)
  expect monitor.observe(Sample { ..running(40.0), feed_pressure: 38.0 }) == :low(20.0)
}

test "rejected samples neither add to a low run nor break it" {
  var monitor = after_baselines([40.0], required_only)
  scalding = Sample { ..running(1.0), celsius: 80.0 }
  for _ in 0..2 {
    expect monitor.observe(running(20.0)) == :low(20.0)
    expect monitor.observe(drained) == :rejected(:no_driving_pressure)
    expect monitor.observe(scalding) == :rejected(:temperature_outside_table)
  }

  expect monitor.observe(running(20.0)) == :cleaning_request(20.0)
}

// Its net driving pressure is zero, but F64s make it 5.6e-17.
const at_rest = gauged(0.4, 0.2, 0.3, 0.0)

test "a stopped skid whose pressures cancel raises no request" {
  var monitor = after_baselines([40.0], required_only)
  for _ in 0..3 { _ = monitor.observe(at_rest) }
  expect not monitor.needs_cleaning
}

test "a trickle from a stopped skid stays out of the baseline" {
  var monitor = Monitor.new(required_only)
  _ = monitor.observe(Sample { ..at_rest, permeate_flow: 0.01 })
  learn(edit monitor, 40.0)
}

test "averaging doesn't give a stopped skid any driving pressure" {
  steady = gauged(0.3, 0.1, 0.2, 0.0)
  noisy = [0.1, 0.2, -0.3].map(feed_pressure => Sample { ..at_rest * 0.0, feed_pressure })
  var monitor = after_baselines([40.0], required_only), interval = Interval.new()
  for reading in each(List.filled(60, steady), noisy) { interval.add(reading) }
  mean = interval.finish() else panic("it has readings")
  expect monitor.observe(mean) == :rejected(:no_driving_pressure)
}

test "a cleaning starts a fresh baseline, but doesn't end the window" {
  var monitor = after_baselines([40.0], required_only)
  give(edit monitor, [20.0; 3])
  clean_to(edit monitor, [60.0])
  for _ in 0..4 { expect monitor.observe(running(40.0)) == :low(40.0) }
  expect monitor.observe(running(40.0)) == :cleaning_request(40.0)
}

test "a bad setting is named" {
  expect Monitor.new(Settings {
    ..required_only,
    reference_pressure: 0.0,
  }) fails :reference_pressure

  expect Monitor.new(Settings { ..required_only, baseline_samples: 0 }) fails :baseline_samples
  expect Monitor.new(Settings { ..required_only, sustained_samples: 0 }) fails :sustained_samples
  expect Monitor.new(Settings { ..required_only, hysteresis_samples: -1 }) fails :hysteresis_samples
  least_baseline_flow = each(-1.0, F64.nan(), F64.infinity())
  expect Monitor.new(Settings { ..required_only, least_baseline_flow }) fails :least_baseline_flow
  trip_fraction = each(0.0, 1.001, 90.0, F64.nan())
  expect Monitor.new(Settings { ..required_only, trip_fraction }) fails :trip_fraction
}

test "if several settings are bad, the first is named" {
  pressure_and_flow = Settings {
    ..with_greatests,
    least_driving_pressure: -1.0,
    greatest_flow: 0.0,
  }

  expect Monitor.new(pressure_and_flow) fails :least_driving_pressure
  pressure_and_count = Settings { ..with_greatests, greatest_pressure: 0.0, baseline_samples: 0 }
  expect Monitor.new(pressure_and_count) fails :greatest_pressure
  flow_and_fraction = Settings { ..with_greatests, least_baseline_flow: -1.0, trip_fraction: 0.0 }
  expect Monitor.new(flow_and_fraction) fails :least_baseline_flow
}

test "a restart keeps the baseline, the low run and the window" {
  var monitor = after_baselines([40.0], required_only)
  for n in 1..=10 {
    monitor = restored(monitor.save())
    expect monitor.observe(running(20.0))
      == if n == 3 or n == 10 { :cleaning_request(20.0) } else { :low(20.0) }
  }
}

// Returns a save's contents in one of its three versions, for a monitor that's seen no low sample.
fn contents(monitor: Monitor, version: Int) -> List<u8> {
  if version == 3 { return bytes.encode(monitor) }
  Monitor { normalizer, baseline, least_baseline_flow, trip_fraction, needs_cleaning, .. } = monitor
  Trip { sustained_samples, hysteresis_samples, .. } = monitor.trip
  older_trip = TripV1 { sustained_samples, hysteresis_samples, low_run: 0, window_left: 0 }
  if version == 2 {
    return bytes.encode(MonitorV2 {
      normalizer,
      baseline,
      least_baseline_flow,
      trip_fraction,
      trip: older_trip,
      wear: monitor.wear,
      needs_cleaning,
    })
  }

  bytes.encode(MonitorV1 {
    normalizer,
    baseline,
    least_baseline_flow,
    trip_fraction,
    trip: older_trip,
    needs_cleaning,
  })
}

// An older save has no checksum, so it relies on what these four check in a save's contents.
test "a saved monitor that's cut short is refused" {
  saved = contents(after_baselines([40.0], required_only), version: each(1..=3))
  for size in 0..saved.size { expect bytes.try_decode<Monitor>(saved[..size]) is none }
}

test "a saved monitor whose trip fraction is out of range is refused" {
  saved = contents(after_baselines([40.0], required_only), version: each(1..=3))
  damaged = saved.replace(F64(0.75).bits().le_bytes(), F64(75.0).bits().le_bytes())
  expect damaged != saved and bytes.try_decode<Monitor>(damaged) is none
}

test "a saved monitor whose baseline isn't finite and above zero is refused" {
  var half_learned = Monitor.new(required_only)
  _ = half_learned.observe(running(40.0))
  saved = contents(each(after_baselines([40.0], required_only), half_learned), version: each(1..=3))
  bad = each(-40.0, 0.0, -0.0, F64.nan(), F64.infinity(), -F64.infinity())
  damaged = saved.replace(F64(40.0).bits().le_bytes(), bad.bits().le_bytes())
  expect damaged != saved and bytes.try_decode<Monitor>(damaged) is none
}

test "whichever saved bit flips, the monitor is refused or still notices a skid with no flow" {
  saved = contents(after_baselines([40.0], required_only), version: each(1..=3))
  for bit in 0..saved.size * 8 {
    var damaged = copy saved
    damaged[bit / 8] ^= 1 << (bit % 8)
    var monitor = bytes.try_decode<Monitor>(damaged) else continue

    // One flip turns an infinite greatest into 1, but only a save with a checksum holds those.
    if min(monitor.normalizer.greatest_flow, monitor.normalizer.greatest_pressure) == 1.0 {
      continue
    }

    // These allow for a flip that raises one of the counts, which can reach 22.
    give(edit monitor, [40.0; 24])
    give(edit monitor, [0.0; 48])
    expect monitor.needs_cleaning
  }
}

// These have the same fields as a monitor's parts, so that a test can give them any counts.
data OpenBaseline is Bytes { needed: Int, learned: Int, mean: F64 }

data OpenTrip is Bytes {
  sustained_samples: Int,
  hysteresis_samples: Int,
  low_run: Int,
  highest_low: F64,
  since_request: Int,
}

data OpenWear is Bytes {
  recovery_fraction: F64,
  replacement_fraction: F64,
  original: F64?,
  mark: F64?,
  is_second_try: Bool,
  run: Int,
  cleanings: [Cleaning?; reports_kept],
}

// This fails if the part has gained a field, which may make a save larger.
fn as_part<Part: Bytes<bytes.Anywhere> + Owned, Open: Bytes<bytes.Anywhere>>(open: Open) -> Part {
  written = bytes.encode(open)
  part = bytes.try_decode<Part>(written) else panic("it isn't valid")
  expect bytes.encode(part) == written
  part
}

// A float or a Bool always takes the same room, and a count takes more as it grows.
test "a save has exactly the greatest size with every count at its largest and nothing absent" {
  most = Int.max_value()
  cleaning = Cleaning { number: most, baseline: 30.0, mark: 40.0, is_poor: true, run: most }
  largest = Monitor {
    normalizer: Normalizer.new(required_only),
    least_baseline_flow: 10.0,
    trip_fraction: 0.9,
    needs_cleaning: true,
    baseline: as_part(OpenBaseline { needed: most, learned: most - 1, mean: 40.0 }),
    trip: as_part(OpenTrip {
      sustained_samples: most,
      hysteresis_samples: most,
      low_run: most,
      highest_low: 20.0,
      since_request: most,
    }),
    wear: as_part(OpenWear {
      recovery_fraction: 0.95,
      replacement_fraction: 0.8,
      original: 40.0,
      mark: 40.0,
      is_second_try: true,
      run: most,
      cleanings: [some(cleaning); reports_kept],
    }),
    waited: most,
  }

  expect largest.save().size == greatest_save_size
}

test "no monitor's save is larger" (monitor: Monitor) {
  expect monitor.save().size <= greatest_save_size
}
