// A damaged save mustn't be restored, and a sound one must.

import skidflow { AlarmSettings, Monitor, Report, greatest_save_size }
import ../fixtures { gauged, running, starting_alarms, with_greatests, with_long_baseline }
import ./saves/archive
import ./steps { after_baselines, clean_to, give, learn, outcomes, overdue, reports, restored }

fn save_with_one_low() -> List<u8> {
  var monitor = after_baselines([40.0], with_long_baseline)
  give(edit monitor, [28.0])
  monitor.save()
}

test "a restored monitor has its settings, baseline and low run" {
  var monitor = restored(save_with_one_low())
  expect monitor.observe(gauged(8.5, 7.0, 1.0, 19.0)) == :rejected(:below_least_driving_pressure)
  expect monitor.observe(running(28.0)) == :cleaning_request(28.0)
  monitor.acknowledge_cleaning()
  give(edit monitor, [0.05, 40.0, 40.0, 40.0, 40.0])
  expect monitor.baseline_flow() == 40.0
}

// It's partway through the baseline of a second try.
fn save_with_a_report() -> List<u8> {
  var monitor = after_baselines([40.0, 30.0])
  give(edit monitor, [30.0; 3])
  monitor.acknowledge_cleaning()
  _ = monitor.observe(running(30.0))
  monitor.save()
}

test "a restored monitor has its fractions, original, mark, run and reports" {
  var monitor = restored(save_with_a_report())
  _ = monitor.observe(running(30.0))
  expect monitor.recent_report(0)
    == Report { number: 2, baseline: 30.0, share: 0.75, mark: 40.0, is_poor: true, run: 3 }

  expect monitor.is_replacement_advised()
  clean_to(edit monitor, [30.0])
  expect monitor.recent_report(0)?.mark == 30.0
}

test "a save with any one byte changed to any other value is refused" {
  saved = each(save_with_one_low(), save_with_a_report())
  for at in 0..saved.size {
    for change in 1..=255 {
      var damaged = copy saved
      damaged[at] ^= u8(change)
      expect Monitor.restore(damaged) is none
    }
  }
}

test "a save that's cut short at either end is refused" {
  saved = each(save_with_one_low(), save_with_a_report())
  for size in 0..saved.size {
    expect Monitor.restore(saved.first_items(size)) is none
    expect Monitor.restore(saved.last_items(size)) is none
  }
}

test "a save with any byte added anywhere is refused" {
  saved = each(save_with_one_low(), save_with_a_report())
  for at in 0..=saved.size {
    for byte in 0..=255 {
      var damaged = copy saved
      damaged.insert(at, u8(byte))
      expect Monitor.restore(damaged) is none
    }
  }
}

test "a monitor that the first release saved carries on where it stopped" {
  var monitor = restored(archive.first_format_no_osmotic)
  expect monitor.baseline_flow() == 40.0 and monitor.needs_cleaning
  expect monitor.original_flow() == 40.0
  for _ in 0..5 {
    expect monitor.observe(gauged(12.0, 10.0, 1.0, 20.0)) == :low(20.0)
  }

  expect monitor.observe(gauged(12.0, 10.0, 1.0, 20.0)) == :cleaning_request(20.0)
}

test "a save from before the checksum is restored, with both leasts at 0" {
  var monitor = restored(archive.first_format_requested)
  expect monitor.baseline_flow() == 40.0 and monitor.needs_cleaning
  expect monitor.observe(gauged(8.5, 7.0, 1.0, 19.0)) is :normal(_)
  for _ in 0..2 { expect monitor.observe(running(28.0)) == :low(28.0) }
  monitor.acknowledge_cleaning()
  learn(edit monitor, 0.05, samples: 4)
}

test "a save that's written partway over an older one is refused" {
  (before, saved) = (archive.first_format_requested, save_with_one_low())
  for size in 1..before.size {
    expect Monitor.restore(concat([saved[..size], before[size..]])) is none
  }
}

// An earlier save can't say that there's never been a request, so it's compared with today's once
// both have had one. This returns the save after some flows that end in it.
fn at_request(take monitor: Monitor, flows: [F64]) -> List<u8> {
  for flow in flows {
    expect not monitor.needs_cleaning
    _ = monitor.observe(running(flow))
  }

  expect monitor.needs_cleaning
  monitor.save()
}

test "the first saves that had a checksum are still restored" {
  var monitor = restored(archive.checksum_format_one_low)

  // It still has its low sample, and no window to wait for.
  var declining = copy monitor
  expect declining.observe(running(28.0)) == :cleaning_request(28.0)

  // Its run starts at the restore. So once its low run ends, it's as if it never saw that sample.
  flows = [40.0, 28.0, 28.0]
  expect at_request(monitor, flows)
    == at_request(after_baselines([40.0], with_long_baseline), flows)
}

test "a save from before reports has its baseline as the first, and a run from the restore" {
  var monitor = restored(archive.checksum_format_cleaned_to_34)
  expect monitor.original_flow() == 34.0 and reports(monitor).is_empty()
  _ = monitor.observe(running(34.0))
  clean_to(edit monitor, [17.0, 17.0])
  expect reports(monitor) == [
    Report { number: 2, baseline: 17.0, share: 0.5, mark: 17.0, is_poor: false, run: 0 },
    Report { number: 1, baseline: 17.0, share: 0.5, mark: 34.0, is_poor: false, run: 1 },
  ]

  expect not monitor.is_replacement_advised()
}

test "if such a save has no baseline, the next that's completed is the first" {
  var monitor = restored(archive.checksum_format_half_learned)
  expect monitor.original_flow() is none
  expect monitor.observe(running(36.0)) == :learning(36.0) and monitor.original_flow() == 35.0
  expect reports(monitor).is_empty()
}

test "the first saves that had reports are still restored" {
  monitor = restored(archive.reports_format_second_try)
  todays = restored(save_with_a_report())
  flows = [30.0, 20.0, 20.0]
  expect at_request(monitor, flows) == at_request(todays, flows)
}

test "a save from before adjustments has the rest of its window to wait for" {
  var monitor = restored(archive.reports_format_in_window)
  for _ in 0..45 { expect monitor.observe(running(30.0)) == :low(30.0) }
  expect monitor.observe(running(30.0)) == :cleaning_request(30.0)
}

test "a save from before adjustments keeps its low run" {
  var monitor = restored(archive.reports_format_one_low)
  expect monitor.observe(running(35.0)) == :cleaning_request(35.0)
}

test "a save from before reports can be given its two fractions" {
  var monitor = restored(archive.checksum_format_learned_40)
  expect monitor.alarm_settings()
    == AlarmSettings { ..starting_alarms, recovery_fraction: 0.0, replacement_fraction: 0.0 }

  monitor.adjust(starting_alarms)
  clean_to(edit monitor, [30.0, 30.0])
  expect reports(monitor).map(report => report.is_poor) == [true, true]
  expect monitor.is_replacement_advised()
}

test "a save from before the checksum can be adjusted" {
  var monitor = restored(archive.first_format_requested)
  monitor.adjust(AlarmSettings { ..starting_alarms, hysteresis_samples: 2 })
  expect outcomes(edit monitor, [28.0; 3]) == "LL!"
}

test "a save from before adjustments has its reports, and advice that can be withdrawn" {
  var monitor = restored(archive.reports_format_worn)
  expect reports(monitor) == reports(after_baselines([40.0, 30.0, 30.0]))
  expect monitor.alarm_settings() == starting_alarms and monitor.is_replacement_advised()
  monitor.adjust(AlarmSettings { ..starting_alarms, replacement_fraction: 0.7 })
  expect not monitor.is_replacement_advised()
}

// Returns how many low samples come before the next request, once the window is 100.
fn wait_for_request(take monitor: Monitor) -> Int? {
  monitor.adjust(AlarmSettings { ..starting_alarms, sustained_samples: 1, hysteresis_samples: 100 })
  outcomes(edit monitor, [20.0; 101]).find('!')
}

test "a longer window is measured from the latest request that such a save could have had" {
  expect wait_for_request(restored(archive.reports_format_in_window)) == 100 - 3
  expect wait_for_request(restored(archive.reports_format_past_window)) == 100 - 48
  expect wait_for_request(restored(archive.reports_format_worn)) == 100 - 48
  expect wait_for_request(restored(archive.reports_format_one_low)) == 0

  // Its request came after most of the run that it holds.
  var monitor = restored(archive.reports_format_just_cleaned)
  learn(edit monitor, 40.0)
  expect wait_for_request(monitor) == 100 - 48 - 2
}

test "such a save's low run outlasts any adjustment but a lower trip fraction" {
  (trip_fraction, expected) = each((0.95, "!"), (0.9, "!"), (0.85, "L"))
  var monitor = restored(archive.reports_format_one_low)
  monitor.adjust(AlarmSettings { ..starting_alarms, trip_fraction, hysteresis_samples: 2 })
  expect outcomes(edit monitor, [30.0]) == expected
}

fn adjusted_monitor() -> Monitor {
  var monitor = after_baselines([40.0, 30.0])
  expect outcomes(edit monitor, [20.0, 22.0, 21.0]) == "L!L"
  monitor.adjust(AlarmSettings { ..starting_alarms, trip_fraction: 0.8, hysteresis_samples: 24 })
  monitor
}

test "the first saves that had adjustments are still restored" {
  expect restored(archive.adjustments_format_adjusted).save() == adjusted_monitor().save()
}

test "a save from before the greatests has none, and is overdue by a count from the restore" {
  var monitor = restored(archive.adjustments_format_no_baseline)
  expect monitor.original_flow() == 40.0
  expect overdue(edit monitor, [9.0; 4]) == "...O"
  expect monitor.observe(running(65535.0)) == :learning(65535.0)
}

test "nor does any earlier save limit a reading, or start out overdue" {
  var monitor = restored(
    each(
      archive.first_format_requested, archive.checksum_format_learned_40,
      archive.checksum_format_half_learned, archive.reports_format_worn,
      archive.adjustments_format_adjusted,
    )
  )
  expect not monitor.is_baseline_overdue()
  expect monitor.observe(gauged(14.0, 12.0, -9999.0, 65535.0)) is not :rejected(_)
}

test "a restored monitor has its greatests, and its count toward being overdue" {
  var monitor = Monitor.new(with_greatests)
  expect overdue(edit monitor, [9.0; 3]) == "..."
  saved = each(monitor.save(), archive.greatests_format_nearly_overdue)
  monitor = restored(saved)
  wild = each(running(100.1), gauged(20.1, 12.0, 1.0, 40.0))
  expect monitor.observe(wild) == :rejected(:beyond_greatest)
  expect overdue(edit monitor, [9.0]) == "O"
}

test "a save still fits its storage after many cleanings, and comes back from it" {
  var monitor = Monitor.new(with_greatests)
  expect monitor.save().size <= greatest_save_size
  learn(edit monitor, 40.0)
  for _ in 0..200 {
    clean_to(edit monitor, [39.0])
    _ = outcomes(edit monitor, [39.0; 200])
  }

  most = Int.max_value()
  monitor.adjust(AlarmSettings {
    ..starting_alarms,
    sustained_samples: most,
    hysteresis_samples: most,
  })

  expect monitor.save().size <= greatest_save_size

  monitor.adjust(starting_alarms)
  monitor.acknowledge_cleaning()
  expect overdue(edit monitor, [9.0; 3]) == "..."
  saved = monitor.save()
  var storage: [u8; greatest_save_size] = [0; greatest_save_size]
  for at, byte in saved { storage[at] = byte }
  expect Monitor.restore(storage) is none
  monitor = restored(storage[..saved.size])
  expect monitor.observe(running(100.1)) == :rejected(:beyond_greatest)
  expect overdue(edit monitor, [9.0]) == "O"
}

test "today's saves have a known size and checksum" {
  var monitor = Monitor.new(with_greatests)
  expect monitor.save().size == 220
  learn(edit monitor, 40.0)
  clean_to(edit monitor, [30.0])
  expect outcomes(edit monitor, [20.0, 20.0]) == "L!"
  saved = monitor.save()
  expect saved.size == 259 and saved.last_items(4) == [114, 57, 104, 131]
}
