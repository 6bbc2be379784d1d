// Compares the package with a plain version, which keeps the whole history and rereads it for each
// sample. It's written from SPEC.md and NOTES.md, and calls none of the package's code.

import random
import skidflow { Monitor, Outcome, Sample, Settings }
import ../fixtures { at_reference, usual }

data Flow { measured: F64, normalized: F64 }

type Model {
  settings: Settings,
  flows_since_cleaning: List<Flow> = [],

  // Whether each accepted sample raised a request.
  requests: List<Bool> = [],
}

fn factor_to_25(celsius: F64) -> F64 {
  kelvin = 273.0 + (celsius * 10.0).round() / 10.0
  slope = if kelvin > 298.0 { 2640.0 } else { 3020.0 }
  1.0 / (slope * (1.0 / 298.0 - 1.0 / kelvin)).exp()
}

// Returns the baseline and the flows that came after it.
fn Model.baseline_and_rest(self) -> (F64, List<F64>)? {
  for end in 0..=@flows_since_cleaning.size {
    flowing = @flows_since_cleaning[..end].filter(
      flow => flow.normalized > 0.0 and flow.measured >= @settings.least_baseline_flow
    )
    if flowing.size == @settings.baseline_samples {
      mean = flowing.sum(flow => flow.normalized) / F64(flowing.size)
      return (mean, @flows_since_cleaning[end..].map(flow => flow.normalized))
    }
  }

  none
}

fn Model.observe(edit self, sample: Sample) -> Outcome {
  pressure = 0.5 * sample.feed_pressure
    + 0.5 * sample.concentrate_pressure
    - (sample.permeate_pressure + @settings.osmotic_pressure)

  if pressure <= 0.0 { return :rejected(:no_driving_pressure) }
  if pressure < @settings.least_driving_pressure { return :rejected(:below_least_driving_pressure) }
  if sample.celsius < 0.0 or sample.celsius > 45.0 { return :rejected(:temperature_outside_table) }
  flow_at_25 = sample.permeate_flow * factor_to_25(sample.celsius)
  flow =
    flow_at_25 / factor_to_25(@settings.reference_celsius) * @settings.reference_pressure / pressure

  @flows_since_cleaning.push(Flow { measured: sample.permeate_flow, normalized: flow })
  outcome = @judge(flow)
  @requests.push(outcome is :cleaning_request(_))
  outcome
}

fn Model.judge(self, flow: F64) -> Outcome {
  (baseline, rest) = @baseline_and_rest() else return :learning(flow)
  if rest.is_empty() { return :learning(flow) }
  limit = baseline * @settings.trip_fraction
  if flow >= limit { return :normal(flow) }

  lows = rest.last_items(@settings.sustained_samples).count(earlier => earlier < limit)
  is_in_window = @requests.last_items(@settings.hysteresis_samples).has(true)
  if lows == @settings.sustained_samples and not is_in_window {
    :cleaning_request(flow)
  } else {
    :low(flow)
  }
}

fn agree(a: Outcome, b: Outcome) -> Bool {
  match (a, b) {
    (:learning(x), :learning(y)) | (:normal(x), :normal(y)) => x.is_near(y, 1e-9)
    (:low(x), :low(y)) | (:cleaning_request(x), :cleaning_request(y)) => x.is_near(y, 1e-9)
    else => a == b
  }
}

// At least one in five is rejected, and a few have no flow or a reversed one.
fn random_sample(edit rng: random.Rng) -> Sample {
  Sample {
    feed_pressure: F64(10 + rng.below(6)),
    concentrate_pressure: F64(8 + rng.below(4)),
    permeate_pressure: F64(if rng.below(6) == 0 { 8 + rng.below(6) } else { rng.below(2) }),
    permeate_flow: if rng.below(20) == 0 { 0.0 } else { rng.float() * 50.0 - 2.0 },
    celsius: rng.float() * 49.0 - 2.0,
  }
}

test "the monitor agrees with a plain version over a long history" (seed: u32) {
  var rng = random.new(seed)
  settings = Settings {
    reference_pressure: 5.0 + rng.float() * 10.0,
    reference_celsius: rng.float() * 45.0,
    osmotic_pressure: F64(rng.below(3)),
    least_driving_pressure: each(0.0, F64(1 + rng.below(8))),
    baseline_samples: 1 + rng.below(4),
    least_baseline_flow: each(0.0, rng.float() * 30.0),
    trip_fraction: 0.5 + rng.float() / 2.0,
    sustained_samples: 1 + rng.below(4),
    hysteresis_samples: rng.below(12),
  }

  var monitor = Monitor.new(settings), model = Model { settings }
  for _ in 0..300 {
    // The plain version knows nothing of restarts.
    if rng.below(10) == 0 {
      monitor = Monitor.restore(monitor.save()) else panic("it doesn't read back")
    }

    if rng.below(30) == 0 {
      monitor.acknowledge_cleaning()
      model.flows_since_cleaning.clear()
    } else {
      sample = random_sample(edit rng)
      expect agree(monitor.observe(sample), model.observe(sample))
    }

    expect monitor.needs_cleaning
      == model.requests.last_items(model.flows_since_cleaning.size).has(true)

    expect match (monitor.baseline_flow(), model.baseline_and_rest()) {
      (some(found), some((mean, _))) => found.is_near(mean, 1e-9)
      (none, none) => true
      else => false
    }
  }
}

test "the monitor agrees with the plain version at each tenth of a degree" {
  for tenths in 0..=450 {
    var monitor = Monitor.new(usual), model = Model { settings: usual }
    sample = Sample { ..at_reference, celsius: F64(tenths) / 10.0 }
    expect agree(monitor.observe(sample), model.observe(sample))
  }
}
