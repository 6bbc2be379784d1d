// Replacement is advised while two cleanings in a row have left too little of the original flow.

import skidflow { Monitor, Settings }
import ../fixtures { running, with_fractions }
import ./steps { after_baselines, clean_to, learn, reports }

fn is_advised(baselines: [F64]) -> Bool { after_baselines(baselines).is_replacement_advised() }

test is_advised {
  // It takes two reports, and they have to be the latest.
  [40.0]                         => false
  [40.0, 30.0]                   => false
  [40.0, 30.0, 30.0]             => true
  [40.0, 30.0, 39.0, 30.0]       => false
  [40.0, 30.0, 30.0, 39.0]       => false

  // Exactly the fraction isn't below it.
  [40.0, 32.0, 30.0]             => false
  [40.0, 30.0, 32.0]             => false
  [40.0, 31.999_999, 31.999_999] => true
}

test "a slow slide is advised on, though no cleaning is poor" {
  var monitor = after_baselines([40.0])
  for baseline in [38.0, 36.5, 35.0, 33.5, 32.0, 31.0, 30.0] {
    expect not monitor.is_replacement_advised()
    clean_to(edit monitor, [baseline])
  }

  expect monitor.is_replacement_advised() and reports(monitor).all(report => not report.is_poor)
  monitor.acknowledge_cleaning()
  expect monitor.is_replacement_advised()
  learn(edit monitor, 33.0)
  expect not monitor.is_replacement_advised()
}

test "advice goes by the original that's now held" {
  var monitor = Monitor.new(with_fractions)
  monitor.enter_original_flow(50.0)
  learn(edit monitor, 40.0)
  clean_to(edit monitor, [39.0, 39.0])
  expect monitor.is_replacement_advised()
  for flow in [0.0, -1.0, F64.nan(), F64.infinity()] {
    expect monitor.enter_original_flow(flow) fails _
    expect monitor.is_replacement_advised()
  }

  monitor.enter_original_flow(48.0)
  expect not monitor.is_replacement_advised()
}

test "the first baseline isn't a report, however far it is below an entered original" {
  var monitor = after_baselines([30.0, 30.0])
  monitor.enter_original_flow(50.0)
  expect not monitor.is_replacement_advised()
}

test "advice neither raises a request nor holds one back, and a replacement withdraws it" {
  var monitor = after_baselines([40.0, 30.0, 30.0])
  expect monitor.is_replacement_advised() and not monitor.needs_cleaning
  expect monitor.observe(running(20.0)) == :low(20.0)
  expect monitor.observe(running(20.0)) == :cleaning_request(20.0)

  monitor.acknowledge_replacement()
  expect monitor.original_flow() is none and monitor.baseline_flow() is none
  expect reports(monitor).is_empty()
  expect not monitor.is_replacement_advised() and not monitor.needs_cleaning
  learn(edit monitor, 44.0)
  expect monitor.original_flow() == 44.0

  // The window is still running.
  for _ in 0..2 { expect monitor.observe(running(30.0)) == :low(30.0) }
  clean_to(edit monitor, [43.0])
  expect reports(monitor).map(report => (report.number, report.mark, report.is_poor, report.run))
    == [(1, 44.0, false, 2)]

  // The new membranes are held to the same fraction.
  clean_to(edit monitor, [35.0, 35.0])
  expect monitor.is_replacement_advised()
}

test "a replacement fraction has to be from 0 to 1" {
  bad = each(-0.1, 1.1, F64.nan(), F64.infinity())
  expect Monitor.new(Settings {
    ..with_fractions,
    replacement_fraction: bad,
  }) fails :replacement_fraction

  _ = Monitor.new(Settings { ..with_fractions, replacement_fraction: each(0.0, 1.0) })
}
