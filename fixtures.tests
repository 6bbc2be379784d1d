import ./sample { Sample }
import ./settings { Settings }

pub const usual = Settings {
  reference_pressure: 10.0,
  baseline_samples: 2,
  trip_fraction: 0.75,
  sustained_samples: 3,
  hysteresis_samples: 6,
}

// Its net driving pressure is 10.
pub const at_reference = Sample {
  feed_pressure: 12.0,
  concentrate_pressure: 10.0,
  permeate_pressure: 1.0,
  permeate_flow: 40.0,
  celsius: 25.0,
}
