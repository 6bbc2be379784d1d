import ./sample { Sample }
import ./settings { AlarmSettings, Settings }

pub const usual = Settings {
  reference_pressure: 10.0,
  baseline_samples: 2,
  trip_fraction: 0.75,
  sustained_samples: 3,
  hysteresis_samples: 6,
}

// Its net driving pressure is 10.
pub const at_reference = Sample {
  feed_pressure: 12.0,
  concentrate_pressure: 10.0,
  permeate_pressure: 1.0,
  permeate_flow: 40.0,
  celsius: 25.0,
}

// A skid with osmotic pressure, whose flow is low below 36 once it has a baseline of 40.
pub const brackish = Settings {
  reference_pressure: 10.0,
  osmotic_pressure: 2.0,
  least_driving_pressure: 5.0,
  baseline_samples: 4,
  least_baseline_flow: 10.0,
  trip_fraction: 0.9,
  sustained_samples: 2,
  hysteresis_samples: 48,
}

// The same skid, for tests that take it through many cleanings.
pub const wearing = Settings {
  ..brackish,
  baseline_samples: 2,
  recovery_fraction: 0.95,
  replacement_fraction: 0.8,
}

// The same again, with the greatest readings that its sensors could truly give.
pub const bounded = Settings { ..wearing, greatest_flow: 100.0, greatest_pressure: 20.0 }

pub const wearing_alarms = AlarmSettings {
  trip_fraction: 0.9,
  sustained_samples: 2,
  hysteresis_samples: 48,
  recovery_fraction: 0.95,
  replacement_fraction: 0.8,
}

pub fn gauged(feed: F64, concentrate: F64, permeate: F64, flow: F64) -> Sample {
  Sample {
    feed_pressure: feed,
    concentrate_pressure: concentrate,
    permeate_pressure: permeate,
    permeate_flow: flow,
    celsius: 25.0,
  }
}

// With the brackish settings, this is at the reference conditions.
pub fn running(flow: F64) -> Sample { gauged(14.0, 12.0, 1.0, flow) }
