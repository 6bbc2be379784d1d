// The tests of saves that have to see inside a Monitor: what its contents refuse by themselves, and
// how large they can be. The others are in tests/saves/.

import ./fixtures { required_only, running }
import ./tests/steps { after_baselines, give }
import ./wear { Cleaning }

// Returns a save's contents in one of its three versions, for a monitor that's seen no low sample.
fn contents(monitor: Monitor, version: Int) -> List<u8> {
  if version == 3 { return bytes.encode(monitor) }
  Monitor { normalizer, baseline, least_baseline_flow, trip_fraction, needs_cleaning, .. } = monitor
  Trip { sustained_samples, hysteresis_samples, .. } = monitor.trip
  trip_v1 = TripV1 { sustained_samples, hysteresis_samples, low_run: 0, window_left: 0 }
  if version == 2 {
    return bytes.encode(MonitorV2 {
      normalizer,
      baseline,
      least_baseline_flow,
      trip_fraction,
      trip: trip_v1,
      wear: monitor.wear,
      needs_cleaning,
    })
  }

  bytes.encode(MonitorV1 {
    normalizer,
    baseline,
    least_baseline_flow,
    trip_fraction,
    trip: trip_v1,
    needs_cleaning,
  })
}

// The first format has no checksum, so it relies on what these four check in a save's contents.
test "a saved monitor that's cut short is refused" {
  saved = contents(after_baselines([40.0], required_only), version: each(1..=3))
  for size in 0..saved.size { expect bytes.try_decode<Monitor>(saved[..size]) is none }
}

test "a saved monitor whose trip fraction is out of range is refused" {
  saved = contents(after_baselines([40.0], required_only), version: each(1..=3))
  damaged = saved.replace(F64(0.75).bits().le_bytes(), F64(75.0).bits().le_bytes())
  expect damaged != saved and bytes.try_decode<Monitor>(damaged) is none
}

test "a saved monitor whose baseline isn't finite and above zero is refused" {
  var half_learned = Monitor.new(required_only)
  _ = half_learned.observe(running(40.0))
  saved = contents(each(after_baselines([40.0], required_only), half_learned), version: each(1..=3))
  bad = each(-40.0, 0.0, -0.0, F64.nan(), F64.infinity(), -F64.infinity())
  damaged = saved.replace(F64(40.0).bits().le_bytes(), bad.bits().le_bytes())
  expect damaged != saved and bytes.try_decode<Monitor>(damaged) is none
}

test "whichever saved bit flips, the monitor is refused or still notices a skid with no flow" {
  saved = contents(after_baselines([40.0], required_only), version: each(1..=3))
  for bit in 0..saved.size * 8 {
    var damaged = copy saved
    damaged[bit / 8] ^= 1 << (bit % 8)
    var monitor = bytes.try_decode<Monitor>(damaged) else continue

    // One flip turns an infinite greatest into 1, but only a save with a checksum holds those.
    if min(monitor.normalizer.greatest_flow, monitor.normalizer.greatest_pressure) == 1.0 {
      continue
    }

    // These allow for a flip that raises one of the counts, which can reach 22.
    give(edit monitor, [40.0; 24])
    give(edit monitor, [0.0; 48])
    expect monitor.needs_cleaning
  }
}

// These have the same fields as a monitor's parts, so that a test can give them any counts.
data OpenBaseline is Bytes { needed: Int, learned: Int, mean: F64 }

data OpenTrip is Bytes {
  sustained_samples: Int,
  hysteresis_samples: Int,
  low_run: Int,
  highest_low: F64,
  since_request: Int,
}

data OpenWear is Bytes {
  recovery_fraction: F64,
  replacement_fraction: F64,
  original: F64?,
  mark: F64?,
  is_second_try: Bool,
  run: Int,
  cleanings: [Cleaning?; reports_kept],
}

// This fails if the part has gained a field, which may make a save larger.
fn as_part<Part: Bytes<bytes.Anywhere> + Owned, Open: Bytes<bytes.Anywhere>>(open: Open) -> Part {
  written = bytes.encode(open)
  part = bytes.try_decode<Part>(written) else panic("it isn't valid")
  expect bytes.encode(part) == written
  part
}

// A float or a Bool always takes the same room, and a count takes more as it grows.
test "a save has exactly the greatest size with every count at its largest and nothing absent" {
  most = Int.max_value()
  cleaning = Cleaning { number: most, baseline: 30.0, mark: 40.0, is_poor: true, run: most }
  largest = Monitor {
    normalizer: Normalizer.new(required_only),
    least_baseline_flow: 10.0,
    trip_fraction: 0.9,
    needs_cleaning: true,
    baseline: as_part(OpenBaseline { needed: most, learned: most - 1, mean: 40.0 }),
    trip: as_part(OpenTrip {
      sustained_samples: most,
      hysteresis_samples: most,
      low_run: most,
      highest_low: 20.0,
      since_request: most,
    }),
    wear: as_part(OpenWear {
      recovery_fraction: 0.95,
      replacement_fraction: 0.8,
      original: 40.0,
      mark: 40.0,
      is_second_try: true,
      run: most,
      cleanings: [some(cleaning); reports_kept],
    }),
    waited: most,
  }

  expect largest.save().size == greatest_save_size
}

test "no monitor's save is larger" (monitor: Monitor) {
  expect monitor.save().size <= greatest_save_size
}
