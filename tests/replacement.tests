// New membranes start afresh, but for the hysteresis window.

import skidflow { Monitor, Report, Settings }
import ../fixtures { running, with_fractions }
import ./steps { after_baselines, clean_to, give, learn, reports }

test "a replacement forgets the original, even an entered one" {
  var monitor = after_baselines([40.0])
  if each(true, false) { monitor.enter_original_flow(50.0) }
  monitor.acknowledge_replacement()
  expect monitor.original_flow() is none and monitor.baseline_flow() is none
  learn(edit monitor, 44.0)
  expect monitor.original_flow() == 44.0
}

test "a replacement forgets a baseline that's half learned" {
  var monitor = Monitor.new(with_fractions)
  _ = monitor.observe(running(20.0))
  monitor.acknowledge_replacement()
  learn(edit monitor, 44.0)
  expect monitor.original_flow() == 44.0
}

test "a replacement clears a request, but doesn't end the window" {
  var monitor = Monitor.new(Settings { ..with_fractions, hysteresis_samples: 5 })
  give(edit monitor, [40.0, 40.0, 20.0, 20.0])
  expect monitor.needs_cleaning
  monitor.acknowledge_replacement()
  expect not monitor.needs_cleaning
  learn(edit monitor, 44.0)
  for _ in 0..3 { expect monitor.observe(running(30.0)) == :low(30.0) }
  expect monitor.observe(running(30.0)) == :cleaning_request(30.0)
}

test "a replacement forgets the reports, the run, and a mark that's on its second try" {
  var monitor = after_baselines([40.0, 30.0])
  _ = monitor.observe(running(30.0))
  monitor.acknowledge_replacement()
  expect reports(monitor).is_empty()
  learn(edit monitor, 50.0)
  expect reports(monitor).is_empty()
  clean_to(edit monitor, [40.0, 40.0])
  first = Report { number: 1, baseline: 40.0, share: 0.8, mark: 50.0, is_poor: true, run: 0 }
  expect reports(monitor) == [Report { ..first, number: 2 }, first]
}
