// A monitor that's restored from today's format carries on where it stopped.

import skidflow { Monitor, Report }
import ../../fixtures { gauged, required_only, running, with_greatests }
import ../steps { after_baselines, clean_to, give, overdue, restored }
import ./archive
import ./fresh { save_with_a_report, save_with_one_low }

test "a restart keeps the baseline, the low run and the window" {
  var monitor = after_baselines([40.0], required_only)
  for n in 1..=10 {
    monitor = restored(monitor.save())
    expect monitor.observe(running(20.0))
      == if n == 3 or n == 10 { :cleaning_request(20.0) } else { :low(20.0) }
  }
}

test "a restored monitor has its settings, baseline and low run" {
  var monitor = restored(save_with_one_low())
  expect monitor.observe(gauged(8.5, 7.0, 1.0, 19.0)) == :rejected(:below_least_driving_pressure)
  expect monitor.observe(running(28.0)) == :cleaning_request(28.0)
  monitor.acknowledge_cleaning()
  give(edit monitor, [0.05, 40.0, 40.0, 40.0, 40.0])
  expect monitor.baseline_flow() == 40.0
}

test "a restored monitor has its fractions, original, mark, run and reports" {
  var monitor = restored(save_with_a_report())
  _ = monitor.observe(running(30.0))
  expect monitor.recent_report(0)
    == Report { number: 2, baseline: 30.0, share: 0.75, mark: 40.0, is_poor: true, run: 3 }

  expect monitor.is_replacement_advised()
  clean_to(edit monitor, [30.0])
  expect monitor.recent_report(0)?.mark == 30.0
}

test "a restored monitor has its greatests, and its count toward being overdue" {
  var monitor = Monitor.new(with_greatests)
  expect overdue(edit monitor, [9.0; 3]) == "..."
  saved = each(monitor.save(), archive.greatests_format_nearly_overdue)
  monitor = restored(saved)
  wild = each(running(100.1), gauged(20.1, 12.0, 1.0, 40.0))
  expect monitor.observe(wild) == :rejected(:beyond_greatest)
  expect overdue(edit monitor, [9.0]) == "O"
}
