// Works out the flow that a sample would have had at the reference temperature and pressure.

import bytes { Bytes }
import ./sample { Sample }
import ./settings { BadSetting, Settings }
import ./temperature

// If several apply, the first is given.
pub type Rejection =
  | not_finite  // A reading is NaN or infinite.
  | no_driving_pressure
  | temperature_outside_table
  | overflow  // The net driving pressure or the normalized flow is too large for an F64.

pub type Normalizer {
  pub readonly reference_pressure: F64,
  reference_factor: temperature.Factor,
  pub readonly osmotic_pressure: F64,
} where 0.0 < reference_pressure < F64.infinity(), 0.0 <= osmotic_pressure < F64.infinity()

pub Normalizer is Bytes

pub fn Normalizer.new(settings: Settings) -> Normalizer fails BadSetting {
  Settings { reference_pressure, reference_celsius, osmotic_pressure, .. } = settings
  if not (0.0 < reference_pressure < F64.infinity()) { fail :reference_pressure }
  reference_factor = temperature.factor(reference_celsius) else fail :reference_celsius
  if not (0.0 <= osmotic_pressure < F64.infinity()) { fail :osmotic_pressure }
  Normalizer { reference_pressure, reference_factor, osmotic_pressure }
}

pub fn Normalizer.flow(self, sample: Sample) -> F64 fails Rejection {
  claim if succeeds { result.is_finite() }

  if not sample.is_finite() { fail :not_finite }
  pressure = @driving_pressure(sample)
  if pressure <= 0.0 { fail :no_driving_pressure }
  factor = temperature.factor(sample.celsius) else fail :temperature_outside_table

  // Both ratios are exactly 1 at the reference conditions, so there the flow comes back unchanged.
  flow = sample.permeate_flow * (factor / @reference_factor) * (@reference_pressure / pressure)
  if not (pressure.is_finite() and flow.is_finite()) { fail :overflow }
  flow
}

fn Normalizer.driving_pressure(self, sample: Sample) -> F64 {
  feed_side = (sample.feed_pressure + sample.concentrate_pressure) / 2.0
  feed_side - sample.permeate_pressure - @osmotic_pressure
}
