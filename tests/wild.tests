// One wild reading mustn't condemn good membranes, or hide fouled ones.

import random
import skidflow { Interval, Monitor, Outcome, Sample, Settings }
import ../fixtures { gauged, running, with_fractions, with_greatests }
import ./steps { after_baselines }

// Gives the monitor a screened interval of 59 steady readings and one other, and returns its
// outcome and how many were left out.
fn interval_with(edit monitor: Monitor, steady: Sample, other: Sample) -> (Outcome, Int) {
  var interval = monitor.screened_interval()
  for _ in 0..59 { interval.add(steady) }
  interval.add(other)
  average = interval.finish()
  (monitor.observe(average.sample else panic("it kept readings")), average.left_out)
}

const good = running(40.0)
const spike = running(65535.0)

test "a wild flow stays out of the baseline and the original" {
  var monitor = Monitor.new(with_greatests)
  expect interval_with(edit monitor, good, spike) == (:learning(40.0), 1)
  expect interval_with(edit monitor, good, good) == (:learning(40.0), 0)
  expect monitor.baseline_flow() == 40.0 and monitor.original_flow() == 40.0
}

test "with neither greatest set, it gets in" {
  var monitor = Monitor.new(with_fractions)
  for other in [spike, good] { expect interval_with(edit monitor, good, other).1 == 0 }
  expect monitor.baseline_flow() is some(baseline) and baseline.to_fixed(1) == "585.8"
}

test "a plain interval averages it into a sample that's accepted" {
  var monitor = Monitor.new(with_greatests), plain = Interval.new()
  for _ in 0..59 { plain.add(good) }
  plain.add(running(1240.0))
  expect plain.finish() is some(sample)
    and sample == running(60.0)
    and monitor.observe(sample) == :learning(60.0)

  expect interval_with(edit monitor, good, running(1240.0)) == (:learning(40.0), 1)
}

test "it's the measured flow that has a greatest, and not the normalized one" {
  var monitor = Monitor.new(with_greatests)
  expect monitor.observe(gauged(9.0, 7.0, 1.0, 90.0)) == :learning(180.0)
  strong = gauged(20.0, 20.0, -2.0, 101.0)
  expect monitor.observe(strong) == :rejected(:beyond_greatest)
  var unlimited = Monitor.new(with_fractions)
  expect unlimited.observe(strong) == :learning(50.5)
}

test "wild pressures raise no request" {
  var monitor = after_baselines([40.0], with_greatests)
  for _ in 0..2 {
    expect interval_with(edit monitor, good, gauged(14.0, 12.0, -9999.0, 40.0))
      == (:normal(40.0), 1)
  }
}

test "a wild flow doesn't hide a decline" {
  var monitor = after_baselines([40.0], Settings { ..with_greatests, sustained_samples: 12 })
  fouled = running(20.0)
  for _ in 0..11 {
    expect interval_with(edit monitor, fouled, fouled) == (:low(20.0), 0)
  }

  expect interval_with(edit monitor, fouled, spike) == (:cleaning_request(20.0), 1)
}

// The plain mean of each of these two rounds to just above it.
test "readings at exactly the greatests make a sample that's accepted" {
  var monitor =
    Monitor.new(Settings { ..with_greatests, greatest_flow: 40.4, greatest_pressure: 14.1 })
  reading = gauged(14.1, 12.0, 1.0, each(40.4, -40.4))
  expect interval_with(edit monitor, reading, reading) is (:learning(_), 0)
}

// Their gauges show the least driving pressure too, which their mean may also round past.
test "so do any number of them, at any greatests" (seed: u32) {
  var rng = random.new(seed)
  (flow, pressure) = (F64(1 + rng.below(999)) / 10.0, F64(101 + rng.below(999)) / 10.0)
  reading = each(
    gauged(pressure, pressure, pressure - 7.0, flow),
    gauged(7.0 - pressure, 7.0 - pressure, -pressure, -flow),
  )

  var monitor =
    Monitor.new(Settings { ..with_greatests, greatest_flow: flow, greatest_pressure: pressure })
  var interval = monitor.screened_interval()
  for _ in 0..1 + rng.below(100) { interval.add(reading) }

  // A tie in decimals can round either way, but the sample has to go the way that its readings did.
  expect match interval.finish().sample {
    some(sample) => monitor.observe(sample) is :learning(_)
    none => monitor.observe(reading) == :rejected(:below_least_driving_pressure)
  }
}

test "a sum that overflows isn't taken for the greatest flow" {
  var monitor =
    Monitor.new(Settings { ..with_greatests, greatest_flow: each(1e308, F64.infinity()) })
  expect interval_with(edit monitor, running(1e307), running(1e307)) == (:rejected(:not_finite), 0)
}
