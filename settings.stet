// What an installation chooses, and why a choice may be refused.

// Pressures are in the same unit as the samples'.
pub data Settings {
  // The net driving pressure that flow is normalized to. It has to be above 0.
  reference_pressure: F64,

  // The temperature that flow is normalized to. It has to be within the table.
  reference_celsius: F64 = 25.0,

  // The mean osmotic pressure across the membranes, which the net driving pressure leaves out.
  osmotic_pressure: F64 = 0.0,

  // A sample whose net driving pressure is below this is rejected, as a stop or a start.
  least_driving_pressure: F64 = 0.0,

  // A sample is rejected if its measured flow is farther from zero than this. It has to be above 0.
  greatest_flow: F64 = F64.infinity(),

  // The same, for each of a sample's three pressures.
  greatest_pressure: F64 = F64.infinity(),

  // How many samples are averaged into a baseline. It has to be at least 1.
  baseline_samples: Int,

  // While a baseline is learned, a sample whose measured flow is below this is left out of it.
  least_baseline_flow: F64 = 0.0,

  // A sample is low if its normalized flow is below this fraction of the baseline, such as 0.9.
  trip_fraction: F64,

  // How many low samples in a row raise a cleaning request. It has to be at least 1.
  sustained_samples: Int,

  // At least this many accepted samples lie between one request and the next.
  hysteresis_samples: Int,

  // A cleaning is poor if its baseline is below this fraction of its mark, such as 0.95.
  recovery_fraction: F64 = 0.0,

  // Replacement is advised while the last two cleanings have both left a baseline that's below this
  // fraction of the original flow, such as 0.8.
  replacement_fraction: F64 = 0.0,
}

// The settings that can be adjusted on a running monitor. Each means what it does in Settings. None
// has a default, so that leaving one out can't reset it.
pub data AlarmSettings {
  trip_fraction: F64,
  sustained_samples: Int,
  hysteresis_samples: Int,
  recovery_fraction: F64,
  replacement_fraction: F64,
}

pub fn Settings.alarms(self) -> AlarmSettings {
  AlarmSettings {
    trip_fraction: @trip_fraction,
    sustained_samples: @sustained_samples,
    hysteresis_samples: @hysteresis_samples,
    recovery_fraction: @recovery_fraction,
    replacement_fraction: @replacement_fraction,
  }
}

pub fn AlarmSettings.check(self) fails BadSetting {
  if not (0.0 < @trip_fraction <= 1.0) { fail :trip_fraction }
  if @sustained_samples < 1 { fail :sustained_samples }
  if @hysteresis_samples < 0 { fail :hysteresis_samples }
  if not (0.0 <= @recovery_fraction <= 1.0) { fail :recovery_fraction }
  if not (0.0 <= @replacement_fraction <= 1.0) { fail :replacement_fraction }
}

// Each case is named after the field that's wrong.
pub table BadSetting     | requirement: Str {
  reference_pressure     | "finite and above 0"
  reference_celsius      | "from 0 to 45"
  osmotic_pressure       | "finite and at least 0"
  baseline_samples       | "at least 1"
  trip_fraction          | "above 0 and at most 1"
  sustained_samples      | "at least 1"
  hysteresis_samples     | "at least 0"
  least_driving_pressure | "finite and at least 0"
  least_baseline_flow    | "finite and at least 0"
  recovery_fraction      | "from 0 to 1"
  replacement_fraction   | "from 0 to 1"
  greatest_flow          | "above 0"
  greatest_pressure      | "above 0"
}

pub BadSetting is Shown {
  fn text(self) -> Text { "{@name} has to be {@requirement}" }
}
