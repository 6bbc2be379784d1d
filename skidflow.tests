import ./fixtures { drained, gauged, required_only, running, with_greatests }
import ./tests/steps { after_baselines, clean_to, give, learn }

test "a baseline is the mean of its samples" {
  var monitor = Monitor.new(required_only)
  expect monitor.observe(running(38.0)) == :learning(38.0) and monitor.baseline_flow() is none
  expect monitor.observe(running(42.0)) == :learning(42.0) and monitor.baseline_flow() == 40.0
}

test "a sustained decline raises a request, which stands until it's acknowledged" {
  var monitor = after_baselines([40.0], required_only)
  for _ in 0..2 {
    expect monitor.observe(running(29.0)) == :low(29.0) and not monitor.needs_cleaning
  }

  expect monitor.observe(running(28.0)) == :cleaning_request(28.0) and monitor.needs_cleaning
  expect monitor.observe(running(40.0)) == :normal(40.0) and monitor.needs_cleaning
  monitor.acknowledge_cleaning()
  expect not monitor.needs_cleaning
}

test "a flow exactly at the fraction isn't low, and one that's zero or reversed is" {
  var monitor = after_baselines([40.0], required_only)
  expect monitor.observe(running(30.0)) == :normal(30.0)
  flow = each(29.999_999, 0.0, -0.1)
  expect monitor.observe(running(flow)) == :low(flow)
}

test "a tie in decimals can round to low" {
  var monitor = after_baselines([13.0], with_greatests)
  expect monitor.observe(running(11.7)) == :low(11.7)
}

test "no flow is low even if the fraction of baseline rounds to zero" {
  (trip_fraction, clean) = each((1.5e-323, 0.1), (0.4, 5e-324))
  var monitor = Monitor.new(Settings { ..required_only, trip_fraction, sustained_samples: 1 })
  learn(edit monitor, clean)
  expect monitor.observe(running(clean)) == :normal(clean)
  expect monitor.observe(running(0.0)) == :cleaning_request(0.0)
}

test "cold water at a low pressure isn't taken for fouling" {
  var monitor = after_baselines([40.0], required_only)
  winter = Sample { ..running(11.69), permeate_pressure: 7.0, celsius: 10.0 }
  for _ in 0..20 {
    expect monitor.observe(winter) is :normal(flow) and flow.is_near(40.0, 0.02)
  }
}

test "raising the pressure doesn't hide fouling" {
  var monitor = after_baselines([40.0], required_only)
  expect monitor.observe(Sample { ..running(40.0), feed_pressure: 38.0 }) == :low(20.0)
}

test "rejected samples neither add to a low run nor break it" {
  var monitor = after_baselines([40.0], required_only)
  scalding = Sample { ..running(1.0), celsius: 80.0 }
  for _ in 0..2 {
    expect monitor.observe(running(20.0)) == :low(20.0)
    expect monitor.observe(drained) == :rejected(:no_driving_pressure)
    expect monitor.observe(scalding) == :rejected(:temperature_outside_table)
  }

  expect monitor.observe(running(20.0)) == :cleaning_request(20.0)
}

// Its net driving pressure is zero, but F64s make it 5.6e-17.
const at_rest = gauged(0.4, 0.2, 0.3, 0.0)

test "a stopped skid whose pressures cancel raises no request" {
  var monitor = after_baselines([40.0], required_only)
  for _ in 0..3 { _ = monitor.observe(at_rest) }
  expect not monitor.needs_cleaning
}

test "a trickle from a stopped skid stays out of the baseline" {
  var monitor = Monitor.new(required_only)
  _ = monitor.observe(Sample { ..at_rest, permeate_flow: 0.01 })
  learn(edit monitor, 40.0)
}

test "averaging doesn't give a stopped skid any driving pressure" {
  steady = gauged(0.3, 0.1, 0.2, 0.0)
  noisy = [0.1, 0.2, -0.3].map(feed_pressure => Sample { ..at_rest * 0.0, feed_pressure })
  var monitor = after_baselines([40.0], required_only), interval = Interval.new()
  for reading in each(List.filled(60, steady), noisy) { interval.add(reading) }
  mean = interval.finish() else panic("it has readings")
  expect monitor.observe(mean) == :rejected(:no_driving_pressure)
}

test "a cleaning starts a fresh baseline, but doesn't end the window" {
  var monitor = after_baselines([40.0], required_only)
  give(edit monitor, [20.0; 3])
  clean_to(edit monitor, [60.0])
  for _ in 0..4 { expect monitor.observe(running(40.0)) == :low(40.0) }
  expect monitor.observe(running(40.0)) == :cleaning_request(40.0)
}

test "a bad setting is named" {
  expect Monitor.new(Settings {
    ..required_only,
    reference_pressure: 0.0,
  }) fails :reference_pressure

  expect Monitor.new(Settings { ..required_only, baseline_samples: 0 }) fails :baseline_samples
  expect Monitor.new(Settings { ..required_only, sustained_samples: 0 }) fails :sustained_samples
  expect Monitor.new(Settings { ..required_only, hysteresis_samples: -1 }) fails :hysteresis_samples
  least_baseline_flow = each(-1.0, F64.nan(), F64.infinity())
  expect Monitor.new(Settings { ..required_only, least_baseline_flow }) fails :least_baseline_flow
  trip_fraction = each(0.0, 1.001, 90.0, F64.nan())
  expect Monitor.new(Settings { ..required_only, trip_fraction }) fails :trip_fraction
}

test "if several settings are bad, the first is named" {
  pressure_and_flow = Settings {
    ..with_greatests,
    least_driving_pressure: -1.0,
    greatest_flow: 0.0,
  }

  expect Monitor.new(pressure_and_flow) fails :least_driving_pressure
  pressure_and_count = Settings { ..with_greatests, greatest_pressure: 0.0, baseline_samples: 0 }
  expect Monitor.new(pressure_and_count) fails :greatest_pressure
  flow_and_fraction = Settings { ..with_greatests, least_baseline_flow: -1.0, trip_fraction: 0.0 }
  expect Monitor.new(flow_and_fraction) fails :least_baseline_flow
}
