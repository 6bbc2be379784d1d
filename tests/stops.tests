// A skid that's stopping or starting mustn't get clean membranes cleaned.

import random
import skidflow { Monitor, Sample, Settings }
import ../fixtures { gauged, running, with_long_baseline }
import ./steps { after_baselines, learn }

const trace_of_pressure = gauged(2.1, 2.1, 0.0, 0.0)

test "a stopped skid with a trace of pressure raises no request" {
  var monitor = after_baselines([40.0], with_long_baseline)
  for _ in 0..2 {
    expect monitor.observe(trace_of_pressure) == :rejected(:below_least_driving_pressure)
  }

  expect not monitor.needs_cleaning
}

test "with no least driving pressure, it does" {
  var monitor =
    after_baselines([40.0], Settings { ..with_long_baseline, least_driving_pressure: 0.0 })
  expect monitor.observe(trace_of_pressure) == :low(0.0)
  expect monitor.observe(trace_of_pressure) == :cleaning_request(0.0)
}

test "a start-up sample stays out of the baseline" {
  var monitor = Monitor.new(with_long_baseline)
  expect monitor.observe(gauged(3.2, 3.0, 1.0, 2.0)) == :rejected(:below_least_driving_pressure)
  learn(edit monitor, 40.0, samples: 4)
  for _ in 0..2 { expect monitor.observe(running(40.0)) == :normal(40.0) }
}

// Pressures are drawn in whole tenths, so that it's known which side of the least they're on.
test "wherever a clean skid stops or starts, its baseline is right and no cleaning is needed" (
  seed: u32,
) {
  var rng = random.new(seed)
  least = 1 + rng.below(100)
  var monitor =
    Monitor.new(Settings { ..with_long_baseline, least_driving_pressure: F64(least) / 10.0 })
  for n in 0..20 {
    for _ in 0..rng.below(4) {
      (net, permeate, drop) = (rng.below(least), rng.below(20), rng.below(20))
      level = net + permeate + 20
      _ = monitor.observe(Sample {
        feed_pressure: F64(level + drop) / 10.0,
        concentrate_pressure: F64(level - drop) / 10.0,
        permeate_pressure: F64(permeate) / 10.0,
        permeate_flow: if rng.below(2) == 0 { 0.0 } else { rng.float() * 40.0 },
        celsius: rng.float() * 45.0,
      })
    }

    expect monitor.observe(running(40.0)) == if n < 4 { :learning(40.0) } else { :normal(40.0) }
  }

  expect monitor.baseline_flow() == 40.0 and not monitor.needs_cleaning
}
