// The settings and samples that the tests share. Each of the settings is named for what it adds.

import ./sample { Sample }
import ./settings { AlarmSettings, Settings }

// With a baseline of 40, a flow below 30 is low.
pub const required_only = Settings {
  reference_pressure: 12.0,
  baseline_samples: 2,
  trip_fraction: 0.75,
  sustained_samples: 3,
  hysteresis_samples: 6,
}

// This skid has osmotic pressure too, and trips sooner: with a baseline of 40, below 36.
pub const with_leasts = Settings {
  ..required_only,
  reference_pressure: 10.0,
  osmotic_pressure: 2.0,
  least_driving_pressure: 5.0,
  least_baseline_flow: 10.0,
  trip_fraction: 0.9,
  sustained_samples: 2,
  hysteresis_samples: 48,
}

pub const with_long_baseline = Settings { ..with_leasts, baseline_samples: 4 }

pub const with_fractions = Settings {
  ..with_leasts,
  recovery_fraction: 0.95,
  replacement_fraction: 0.8,
}

pub const with_greatests = Settings {
  ..with_fractions,
  greatest_flow: 100.0,
  greatest_pressure: 20.0,
}

// What the last two start with. Tests expect these of the package, so this doesn't call its code.
pub const starting_alarms = AlarmSettings {
  trip_fraction: with_fractions.trip_fraction,
  sustained_samples: with_fractions.sustained_samples,
  hysteresis_samples: with_fractions.hysteresis_samples,
  recovery_fraction: with_fractions.recovery_fraction,
  replacement_fraction: with_fractions.replacement_fraction,
}

pub fn gauged(feed: F64, concentrate: F64, permeate: F64, flow: F64) -> Sample {
  Sample {
    feed_pressure: feed,
    concentrate_pressure: concentrate,
    permeate_pressure: permeate,
    permeate_flow: flow,
    celsius: 25.0,
  }
}

// This is at the reference conditions of all the settings above, so it normalizes to its own flow.
pub fn running(flow: F64) -> Sample { gauged(14.0, 12.0, 1.0, flow) }

pub const drained = gauged(0.0, 0.0, 0.0, 0.0)
