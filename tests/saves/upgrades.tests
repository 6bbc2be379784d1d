// A save in each earlier format is restored, and can be adjusted. The oldest format is first.

import skidflow { AlarmSettings, Monitor, Report }
import ../../fixtures { gauged, running, starting_alarms, with_long_baseline }
import ../steps { after_baselines, clean_to, learn, outcomes, overdue, reports, restored }
import ./archive
import ./fresh { save_with_a_report }

// A save from before adjustments can't say that there's never been a request, so it's compared with
// today's once both have had one. This returns the save after some flows that end in it.
fn at_request(take monitor: Monitor, flows: [F64]) -> List<u8> {
  for flow in flows {
    expect not monitor.needs_cleaning
    _ = monitor.observe(running(flow))
  }

  expect monitor.needs_cleaning
  monitor.save()
}

// Returns how many low samples come before the next request, once the window is 100.
fn wait_for_request(take monitor: Monitor) -> Int? {
  monitor.adjust(AlarmSettings { ..starting_alarms, sustained_samples: 1, hysteresis_samples: 100 })
  outcomes(edit monitor, [20.0; 101]).find('!')
}

test "first format: a monitor carries on where it stopped" {
  var monitor = restored(archive.first_format_no_osmotic)
  expect monitor.baseline_flow() == 40.0 and monitor.needs_cleaning
  expect monitor.original_flow() == 40.0
  for _ in 0..5 {
    expect monitor.observe(gauged(12.0, 10.0, 1.0, 20.0)) == :low(20.0)
  }

  expect monitor.observe(gauged(12.0, 10.0, 1.0, 20.0)) == :cleaning_request(20.0)
}

test "first format: both leasts are 0" {
  var monitor = restored(archive.first_format_requested)
  expect monitor.baseline_flow() == 40.0 and monitor.needs_cleaning
  expect monitor.observe(gauged(8.5, 7.0, 1.0, 19.0)) is :normal(_)
  for _ in 0..2 { expect monitor.observe(running(28.0)) == :low(28.0) }
  monitor.acknowledge_cleaning()
  learn(edit monitor, 0.05, samples: 4)
}

test "first format: a monitor can be adjusted" {
  var monitor = restored(archive.first_format_requested)
  monitor.adjust(AlarmSettings { ..starting_alarms, hysteresis_samples: 2 })
  expect outcomes(edit monitor, [28.0; 3]) == "LL!"
}

test "checksum format: a monitor keeps its low run, and becomes the same as today's" {
  var monitor = restored(archive.checksum_format_one_low)

  // It still has its low sample, and no window to wait for.
  var declining = copy monitor
  expect declining.observe(running(28.0)) == :cleaning_request(28.0)

  // Its run starts at the restore. So once its low run ends, it's as if it never saw that sample.
  flows = [40.0, 28.0, 28.0]
  expect at_request(monitor, flows)
    == at_request(after_baselines([40.0], with_long_baseline), flows)
}

test "checksum format: the baseline counts as the first, and its run is from the restore" {
  var monitor = restored(archive.checksum_format_cleaned_to_34)
  expect monitor.original_flow() == 34.0 and reports(monitor).is_empty()
  _ = monitor.observe(running(34.0))
  clean_to(edit monitor, [17.0, 17.0])
  expect reports(monitor) == [
    Report { number: 2, baseline: 17.0, share: 0.5, mark: 17.0, is_poor: false, run: 0 },
    Report { number: 1, baseline: 17.0, share: 0.5, mark: 34.0, is_poor: false, run: 1 },
  ]

  expect not monitor.is_replacement_advised()
}

test "checksum format: with no baseline, the next that's completed is the first" {
  var monitor = restored(archive.checksum_format_half_learned)
  expect monitor.original_flow() is none
  expect monitor.observe(running(36.0)) == :learning(36.0) and monitor.original_flow() == 35.0
  expect reports(monitor).is_empty()
}

test "checksum format: a monitor can be given its two fractions" {
  var monitor = restored(archive.checksum_format_learned_40)
  expect monitor.alarm_settings()
    == AlarmSettings { ..starting_alarms, recovery_fraction: 0.0, replacement_fraction: 0.0 }

  monitor.adjust(starting_alarms)
  clean_to(edit monitor, [30.0, 30.0])
  expect reports(monitor).map(report => report.is_poor) == [true, true]
  expect monitor.is_replacement_advised()
}

test "reports format: a monitor becomes the same as today's" {
  monitor = restored(archive.reports_format_second_try)
  todays = restored(save_with_a_report())
  flows = [30.0, 20.0, 20.0]
  expect at_request(monitor, flows) == at_request(todays, flows)
}

test "reports format: the reports are kept, and advice can be withdrawn" {
  var monitor = restored(archive.reports_format_worn)
  expect reports(monitor) == reports(after_baselines([40.0, 30.0, 30.0]))
  expect monitor.alarm_settings() == starting_alarms and monitor.is_replacement_advised()
  monitor.adjust(AlarmSettings { ..starting_alarms, replacement_fraction: 0.7 })
  expect not monitor.is_replacement_advised()
}

test "reports format: the rest of the window has to be waited for" {
  var monitor = restored(archive.reports_format_in_window)
  for _ in 0..45 { expect monitor.observe(running(30.0)) == :low(30.0) }
  expect monitor.observe(running(30.0)) == :cleaning_request(30.0)
}

test "reports format: a longer window is measured from the latest request it could have had" {
  expect wait_for_request(restored(archive.reports_format_in_window)) == 100 - 3
  expect wait_for_request(restored(archive.reports_format_past_window)) == 100 - 48
  expect wait_for_request(restored(archive.reports_format_worn)) == 100 - 48
  expect wait_for_request(restored(archive.reports_format_one_low)) == 0

  // Its request came after most of the run that it holds.
  var monitor = restored(archive.reports_format_just_cleaned)
  learn(edit monitor, 40.0)
  expect wait_for_request(monitor) == 100 - 48 - 2
}

test "reports format: the low run is kept" {
  var monitor = restored(archive.reports_format_one_low)
  expect monitor.observe(running(35.0)) == :cleaning_request(35.0)
}

test "reports format: the low run outlasts any adjustment but a lower trip fraction" {
  (trip_fraction, expected) = each((0.95, "!"), (0.9, "!"), (0.85, "L"))
  var monitor = restored(archive.reports_format_one_low)
  monitor.adjust(AlarmSettings { ..starting_alarms, trip_fraction, hysteresis_samples: 2 })
  expect outcomes(edit monitor, [30.0]) == expected
}

test "adjustments format: a monitor is the same as today's" {
  var monitor = after_baselines([40.0, 30.0])
  expect outcomes(edit monitor, [20.0, 22.0, 21.0]) == "L!L"
  monitor.adjust(AlarmSettings { ..starting_alarms, trip_fraction: 0.8, hysteresis_samples: 24 })
  expect restored(archive.adjustments_format_adjusted).save() == monitor.save()
}

test "adjustments format: there are no greatests, and being overdue counts from the restore" {
  var monitor = restored(archive.adjustments_format_no_baseline)
  expect monitor.original_flow() == 40.0
  expect overdue(edit monitor, [9.0; 4]) == "...O"
  expect monitor.observe(running(65535.0)) == :learning(65535.0)
}

test "no earlier format limits a reading, or starts out overdue" {
  var monitor = restored(
    each(
      archive.first_format_requested, archive.checksum_format_learned_40,
      archive.checksum_format_half_learned, archive.reports_format_worn,
      archive.adjustments_format_adjusted,
    )
  )
  expect not monitor.is_baseline_overdue()
  expect monitor.observe(gauged(14.0, 12.0, -9999.0, 65535.0)) is not :rejected(_)
}
