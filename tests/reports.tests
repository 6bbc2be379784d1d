// Each baseline after the first is reported on.

import skidflow { Monitor, Report, Sample, Settings }
import ../fixtures { running, with_fractions }
import ./steps { after_baselines, clean_to, give, learn, reports }

test "a report is made when the baseline after a cleaning is complete" {
  var monitor = after_baselines([40.0])
  expect monitor.original_flow() == 40.0 and reports(monitor).is_empty()
  give(edit monitor, [40.0, 28.0])
  expect monitor.observe(running(28.0)) == :cleaning_request(28.0)
  monitor.acknowledge_cleaning()
  expect monitor.observe(running(39.0)) == :learning(39.0) and reports(monitor).is_empty()
  expect monitor.observe(running(39.0)) == :learning(39.0)
  expect reports(monitor)
    == [Report { number: 1, baseline: 39.0, share: 0.975, mark: 40.0, is_poor: false, run: 3 }]
}

// Lists each report's mark, oldest first, with a ! if the cleaning was poor.
fn marks(baselines: [F64]) -> Text {
  oldest_first = reports(after_baselines(baselines)).reversed()
  oldest_first
    .map(report => if report.is_poor { "{report.mark}!" } else { "{report.mark}" })
    .join(" ")
}

test marks {
  // A mark stays for one more try after the first poor cleaning against it.
  [40.0, 34.0, 34.0, 34.0]             => "40! 40! 34"
  [40.0, 34.0, 39.0, 38.0]             => "40! 40 39"
  [40.0, 34.0, 30.0, 27.0, 27.0]       => "40! 40! 30! 30!"

  // A new mark gets its own second try, even if it's the same flow.
  [40.0, 34.0, 40.0, 34.0, 34.0, 34.0] => "40! 40 40! 40! 34"

  // Exactly the fraction isn't poor, and a mark can rise.
  [40.0, 38.0, 44.0, 41.0]             => "40 38 44!"
  [40.0, 37.999_999]                   => "40!"
}

test "the latest eight reports are kept, newest first" {
  monitor = after_baselines([40.0, 38.0, 36.5, 35.0, 33.5, 32.0, 31.0, 30.0, 33.0, 33.0])
  expect reports(monitor).map(report => report.number) == [9, 8, 7, 6, 5, 4, 3, 2]
  expect reports(monitor).map(report => report.baseline)
    == [33.0, 33.0, 30.0, 31.0, 32.0, 33.5, 35.0, 36.5]

  expect monitor.recent_report(each(-1, 8, Int.min_value(), Int.max_value())) is none
}

test "an entered original sets the shares, but not the first mark" {
  var monitor = Monitor.new(with_fractions)
  monitor.enter_original_flow(50.0)
  learn(edit monitor, 40.0)
  expect monitor.original_flow() == 50.0 and reports(monitor).is_empty()
  clean_to(edit monitor, [39.0, 39.0])
  expect reports(monitor).map(report => (report.mark, report.is_poor, report.share))
    == [(39.0, false, 0.78), (40.0, false, 0.78)]

  monitor.enter_original_flow(48.0)
  expect reports(monitor).map(report => report.share) == [0.8125, 0.8125]
}

test "unfinished baselines make no report, and only compared samples make a run" {
  var monitor = Monitor.new(with_fractions)
  _ = monitor.observe(running(20.0))
  clean_to(edit monitor, [40.0])
  expect monitor.original_flow() == 40.0 and reports(monitor).is_empty()

  for sample in [
    running(40.0),
    running(40.0),
    Sample { ..running(40.0), celsius: 50.0 },
    running(40.0),
  ] {
    _ = monitor.observe(sample)
  }

  for flow in [20.0, 0.05] {
    monitor.acknowledge_cleaning()
    _ = monitor.observe(running(flow))
  }

  learn(edit monitor, 39.0)
  expect reports(monitor)
    == [Report { number: 1, baseline: 39.0, share: 0.975, mark: 40.0, is_poor: false, run: 3 }]
}

test "a recovery fraction has to be from 0 to 1" {
  bad = each(-0.1, 1.1, F64.nan(), F64.infinity())
  expect Monitor.new(Settings { ..with_fractions, recovery_fraction: bad }) fails :recovery_fraction
  _ = Monitor.new(Settings { ..with_fractions, recovery_fraction: each(0.0, 1.0) })
}
