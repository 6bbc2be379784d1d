// Works out the flow that a sample would have had at the reference temperature and pressure.

import bytes { Bytes }
import ./sample { Sample }
import ./settings { BadSetting, Settings }
import ./temperature

// If several apply, the first is given.
pub type Rejection =
  | not_finite           // A reading is NaN or infinite.
  | beyond_greatest      // The flow or a pressure is farther from zero than its greatest.
  | no_driving_pressure  // It's zero or less, or too small to tell from rounding.
  | below_least_driving_pressure
  | temperature_outside_table
  | overflow  // The net driving pressure or the normalized flow is too large for an F64.

pub type Normalizer {
  pub readonly reference_pressure: F64,
  pub readonly reference_factor: temperature.Factor,
  pub readonly osmotic_pressure: F64,

  // The default is for saves from before the checksum format (formats.stet).
  pub readonly least_driving_pressure: F64 = 0.0,

  // These defaults are for saves from before the greatests format.
  pub readonly greatest_flow: F64 = F64.infinity(),
  pub readonly greatest_pressure: F64 = F64.infinity(),
}
  where 0.0 < reference_pressure < F64.infinity(),
    0.0 <= osmotic_pressure < F64.infinity(),
    0.0 <= least_driving_pressure < F64.infinity(),
    greatest_flow > 0.0,
    greatest_pressure > 0.0

pub Normalizer is Bytes

pub spec fn Normalizer.follows(self, settings: Settings) -> Bool {
  identical(@reference_pressure, settings.reference_pressure)
    and identical(@osmotic_pressure, settings.osmotic_pressure)
    and identical(@least_driving_pressure, settings.least_driving_pressure)
    and identical(@greatest_flow, settings.greatest_flow)
    and identical(@greatest_pressure, settings.greatest_pressure)
    and temperature.factor(settings.reference_celsius) == @reference_factor
}

// These three are README.md's rules, for the claims. They're kept apart from the code that they
// check.
pub spec fn Normalizer.net_pressure(self, sample: Sample) -> F64 {
  (sample.feed_pressure + sample.concentrate_pressure) / 2.0
    - sample.permeate_pressure
    - @osmotic_pressure
}

pub spec fn Normalizer.normalizes(self, sample: Sample, flow: F64) -> Bool {
  temperature.factor(sample.celsius) is some(factor)
    and flow
      == sample.permeate_flow * (factor / @reference_factor)
        * (@reference_pressure / @net_pressure(sample))
}

pub spec fn Normalizer.is_within_greatests(self, sample: Sample) -> Bool {
  -@greatest_flow <= sample.permeate_flow <= @greatest_flow
    and -@greatest_pressure <= sample.feed_pressure <= @greatest_pressure
    and -@greatest_pressure <= sample.concentrate_pressure <= @greatest_pressure
    and -@greatest_pressure <= sample.permeate_pressure <= @greatest_pressure
}

pub fn Normalizer.new(settings: Settings) -> Normalizer fails BadSetting {
  claim if succeeds { result.follows(settings) }

  Settings { reference_pressure, reference_celsius, osmotic_pressure, least_driving_pressure, .. } =
    settings
  if not (0.0 < reference_pressure < F64.infinity()) { fail :reference_pressure }
  reference_factor = temperature.factor(reference_celsius) else fail :reference_celsius
  if not (0.0 <= osmotic_pressure < F64.infinity()) { fail :osmotic_pressure }
  if not (0.0 <= least_driving_pressure < F64.infinity()) { fail :least_driving_pressure }
  if not (settings.greatest_flow > 0.0) { fail :greatest_flow }
  if not (settings.greatest_pressure > 0.0) { fail :greatest_pressure }

  Normalizer {
    reference_pressure,
    reference_factor,
    osmotic_pressure,
    least_driving_pressure,
    greatest_flow: settings.greatest_flow,
    greatest_pressure: settings.greatest_pressure,
  }
}

pub fn Normalizer.flow(self, sample: Sample) -> F64 fails Rejection {
  claim if succeeds { result.is_finite() and @normalizes(sample, result) }

  // A skid that passes no water never seems to pass some, and one that does never seems reversed.
  claim if succeeds {
    if sample.permeate_flow <= 0.0 { result <= 0.0 } else { result >= 0.0 }
  }

  // So with no least set, no sample is rejected for this reason.
  claim if fails :below_least_driving_pressure {
    0.0 < @net_pressure(sample) < @least_driving_pressure
  }

  // So with neither greatest set, no sample is rejected for this one.
  claim (fails :beyond_greatest) == (sample.is_finite() and not @is_within_greatests(sample))

  if not sample.is_finite() { fail :not_finite }
  if sample.permeate_flow.abs() > @greatest_flow or largest_pressure(sample) > @greatest_pressure {
    fail :beyond_greatest
  }

  pressure = @driving_pressure(sample)
  if pressure <= @rounding_margin(sample) { fail :no_driving_pressure }
  if pressure < @least_driving_pressure { fail :below_least_driving_pressure }
  factor = temperature.factor(sample.celsius) else fail :temperature_outside_table

  // Both ratios are exactly 1 at the reference conditions, so there the flow comes back unchanged.
  flow = sample.permeate_flow * (factor / @reference_factor) * (@reference_pressure / pressure)
  if not (pressure.is_finite() and flow.is_finite()) { fail :overflow }
  flow
}

pub fn Normalizer.driving_pressure(self, sample: Sample) -> F64 {
  feed_side = (sample.feed_pressure + sample.concentrate_pressure) / 2.0
  feed_side - sample.permeate_pressure - @osmotic_pressure
}

// Pressures that cancel, such as (0.4 + 0.2) / 2 - 0.3, can leave a trace of rounding, and dividing
// by that would give an enormous flow. A millionth is more than an F32 or an Interval leaves, and
// less than a gauge can show.
fn Normalizer.rounding_margin(self, sample: Sample) -> F64 {
  // Readings on both sides of zero can average to nothing but rounding, so the reference pressure
  // gives them a scale. A bar in pascals is enough, and keeps a wrong reference pressure from
  // making a running skid look stopped.
  1e-6 * max(largest_pressure(sample), min(@reference_pressure, 1e5))
}

fn largest_pressure(sample: Sample) -> F64 {
  feed_side = max(sample.feed_pressure.abs(), sample.concentrate_pressure.abs())
  max(feed_side, sample.permeate_pressure.abs())
}

// At the reference temperature and pressure, there's nothing to correct.
pub proof fn reference_flow_is_unchanged(normalizer: Normalizer, sample: Sample) {
  require normalizer.net_pressure(sample) == normalizer.reference_pressure
  require temperature.factor(sample.celsius) == normalizer.reference_factor
  claim if normalizer.flow(sample) returns flow { flow == sample.permeate_flow }

  // Without these, the proof needs a long search.
  factor = temperature.factor(sample.celsius) else return
  prove factor / normalizer.reference_factor == 1.0
  prove normalizer.reference_pressure / normalizer.net_pressure(sample) == 1.0
}

// Losing flow at the same temperature and pressures never looks like a gain.
pub proof fn less_flow_never_looks_like_more(normalizer: Normalizer, sample: Sample, less: F64) {
  require less <= sample.permeate_flow
  claim if normalizer.flow(sample) returns before
      and normalizer.flow(Sample { ..sample, permeate_flow: less }) returns after {
    after <= before
  }

  factor = temperature.factor(sample.celsius) else return
  correction = factor / normalizer.reference_factor
  scale = normalizer.reference_pressure / normalizer.net_pressure(sample)
  prove 0.1 <= correction <= 7.0
  scaling_keeps_order(less, sample.permeate_flow, correction)
  scaling_keeps_order(less * correction, sample.permeate_flow * correction, scale)
}

proof fn scaling_keeps_order(a: F64, b: F64, scale: F64) {
  claim if a <= b and scale >= 0.0 and (a * scale).is_finite() and (b * scale).is_finite() {
    a * scale <= b * scale
  }
}
