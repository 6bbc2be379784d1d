// A monitor that can't learn a baseline raises no request, so it has to say so.

import skidflow { AlarmSettings, Monitor, Sample, Settings }
import ../fixtures { running, starting_alarms, with_greatests }
import ./steps { after_baselines, overdue, reports, restored }

test "membranes that a cleaning ruins leave the baseline overdue, until there is one" {
  var monitor = after_baselines([40.0], with_greatests)
  monitor.acknowledge_cleaning()
  expect overdue(edit monitor, [9.0; 3]) == "..."
  expect monitor.observe(Sample { ..running(9.0), celsius: 50.0 }) is :rejected(_)
  expect not monitor.is_baseline_overdue()
  expect overdue(edit monitor, [9.0]) == "O" and not monitor.needs_cleaning

  monitor.adjust(AlarmSettings { ..starting_alarms, sustained_samples: 3 })
  expect not monitor.is_baseline_overdue()
  expect overdue(edit monitor, [40.0, 40.0]) == "O."
  expect monitor.baseline_flow() == 40.0 and reports(monitor).map(report => report.number) == [1]

  monitor.acknowledge_cleaning()
  expect overdue(edit monitor, [9.0]) == "."
}

test "a new monitor's baseline is overdue unless it's complete in time" {
  (flows, expected) = each(([9.0, 9.0, 40.0, 40.0], "...."), ([9.0, 9.0, 9.0, 40.0], "...O"))
  var monitor = Monitor.new(with_greatests)
  expect overdue(edit monitor, flows) == expected
}

test "a stuck acknowledgement leaves the baseline overdue" {
  var monitor = after_baselines([40.0], with_greatests), seen = ""
  is_replacement = each(false, true)
  for _ in 0..4 {
    if is_replacement { monitor.acknowledge_replacement() } else { monitor.acknowledge_cleaning() }
    seen.add(overdue(edit monitor, [20.0]))
  }

  expect seen == "...O"
  monitor.acknowledge_replacement()
  expect monitor.is_baseline_overdue()
}

test "it goes unnoticed while each baseline is completed" {
  var monitor = Monitor.new(Settings { ..with_greatests, baseline_samples: 1 })
  expect overdue(edit monitor, [40.0]) == "."
  for _ in 0..4 {
    monitor.acknowledge_cleaning()
    expect overdue(edit monitor, [20.0]) == "." and not monitor.needs_cleaning
  }

  expect reports(monitor).map(report => (report.number, report.mark, report.is_poor))
    == [(4, 20.0, false), (3, 20.0, false), (2, 40.0, true), (1, 40.0, true)]

  expect monitor.is_replacement_advised()
}

test "a lower sustained count makes it overdue at once, and a restart keeps it so" {
  var monitor = Monitor.new(Settings { ..with_greatests, sustained_samples: 5 })
  expect overdue(edit monitor, [9.0; 4]) == "...."
  monitor.adjust(AlarmSettings { ..monitor.alarm_settings(), sustained_samples: 2 })
  expect monitor.is_baseline_overdue()
  expect restored(monitor.save()).is_baseline_overdue()
}

test "the largest counts never make it overdue" {
  most = Int.max_value()
  (baseline_samples, sustained_samples) = each((most, 1), (2, most), (most, most))
  var monitor = Monitor.new(Settings { ..with_greatests, baseline_samples, sustained_samples })
  expect overdue(edit monitor, [9.0; 5]) == "....."
}
