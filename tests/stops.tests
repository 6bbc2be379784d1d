// A skid that's stopping or starting mustn't get clean membranes cleaned.

import skidflow { Monitor }
import ../fixtures { brackish, gauged, running }

test "a stopped skid with a trace of pressure raises no request" {
  var monitor = Monitor.new(brackish)
  for _ in 0..4 { _ = monitor.observe(running(40.0)) }
  for _ in 0..2 { _ = monitor.observe(gauged(2.1, 2.1, 0.0, 0.0)) }
  expect not monitor.needs_cleaning
}

test "a start-up sample stays out of the baseline" {
  var monitor = Monitor.new(brackish)
  _ = monitor.observe(gauged(3.2, 3.0, 1.0, 2.0))
  for _ in 0..4 { _ = monitor.observe(running(40.0)) }
  expect monitor.baseline_flow() == 40.0
  for _ in 0..2 { expect monitor.observe(running(40.0)) == :normal(40.0) }
}
