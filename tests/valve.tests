// A permeate valve that's shut after a cleaning mustn't hide fouling.

import skidflow { Monitor }
import ../fixtures { brackish, running }

test "a trickle stays out of the baseline, so a later decline is seen" {
  var monitor = Monitor.new(brackish)
  for flow in [0.05, 40.0, 40.0, 40.0] { expect monitor.observe(running(flow)) == :learning(flow) }
  expect monitor.baseline_flow() is none
  expect monitor.observe(running(40.0)) == :learning(40.0) and monitor.baseline_flow() == 40.0
  expect monitor.observe(running(28.0)) == :low(28.0)
  expect monitor.observe(running(28.0)) == :cleaning_request(28.0)
}
