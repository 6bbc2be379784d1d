// A permeate valve that's shut after a cleaning mustn't hide fouling.

import skidflow { Monitor, Settings }
import ../fixtures { gauged, running, with_long_baseline }
import ./steps { after_baselines, give }

test "a trickle stays out of the baseline, so a later decline is seen" {
  var monitor = Monitor.new(with_long_baseline)
  for flow in [0.05, 40.0, 40.0, 40.0] { expect monitor.observe(running(flow)) == :learning(flow) }
  expect monitor.baseline_flow() is none
  expect monitor.observe(running(40.0)) == :learning(40.0) and monitor.baseline_flow() == 40.0
  expect monitor.observe(running(28.0)) == :low(28.0)
  expect monitor.observe(running(28.0)) == :cleaning_request(28.0)
}

test "exactly the least flow is learned" {
  var monitor = Monitor.new(with_long_baseline)
  give(edit monitor, [9.999_999, 10.0, 40.0, 40.0, 40.0])
  expect monitor.baseline_flow() == 32.5
}

test "it's the measured flow that counts, and not the normalized one" {
  var monitor = Monitor.new(with_long_baseline)
  for _ in 0..4 {
    expect monitor.observe(gauged(9.0, 7.0, 1.0, 8.0)) == :learning(16.0)
  }

  expect monitor.baseline_flow() is none
  for _ in 0..4 {
    expect monitor.observe(gauged(24.0, 22.0, 1.0, 10.0)) == :learning(5.0)
  }

  expect monitor.baseline_flow() == 5.0
}

test "once there's a baseline, a trickle is low" {
  var monitor = after_baselines([40.0], with_long_baseline)
  flow = each(0.05, 5e-324, 0.0)
  expect monitor.observe(running(flow)) == :low(flow)
  expect monitor.observe(running(flow)) == :cleaning_request(flow)
}

test "a trickle after a cleaning is left out too, but uses up the window" {
  var monitor =
    Monitor.new(Settings { ..with_long_baseline, baseline_samples: 1, hysteresis_samples: 5 })
  give(edit monitor, [40.0, 28.0, 28.0])
  monitor.acknowledge_cleaning()
  for flow in [0.05, 0.05, 0.05, 40.0] { expect monitor.observe(running(flow)) == :learning(flow) }
  expect monitor.observe(running(28.0)) == :low(28.0)
  expect monitor.observe(running(28.0)) == :cleaning_request(28.0)
}
