// A damaged save mustn't be restored, and a sound one must.

import codec
import skidflow { AlarmSettings, Monitor, Report, greatest_save_size }
import ../fixtures { gauged, running, starting_alarms, with_greatests, with_long_baseline }
import ./steps { after_baselines, clean_to, give, learn, outcomes, overdue, reports, restored }

fn save_with_one_low() -> List<u8> {
  var monitor = after_baselines([40.0], with_long_baseline)
  give(edit monitor, [28.0])
  monitor.save()
}

fn from_hex(hex: Str) -> List<u8> { codec.from_hex(hex) else panic("it isn't hex") }

test "a restored monitor has its settings, baseline and low run" {
  var monitor = restored(save_with_one_low())
  expect monitor.observe(gauged(8.5, 7.0, 1.0, 19.0)) == :rejected(:below_least_driving_pressure)
  expect monitor.observe(running(28.0)) == :cleaning_request(28.0)
  monitor.acknowledge_cleaning()
  give(edit monitor, [0.05, 40.0, 40.0, 40.0, 40.0])
  expect monitor.baseline_flow() == 40.0
}

// It's partway through the baseline of a second try.
fn save_with_a_report() -> List<u8> {
  var monitor = after_baselines([40.0, 30.0])
  give(edit monitor, [30.0; 3])
  monitor.acknowledge_cleaning()
  _ = monitor.observe(running(30.0))
  monitor.save()
}

test "a restored monitor has its fractions, original, mark, run and reports" {
  var monitor = restored(save_with_a_report())
  _ = monitor.observe(running(30.0))
  expect monitor.recent_report(0)
    == Report { number: 2, baseline: 30.0, share: 0.75, mark: 40.0, is_poor: true, run: 3 }

  expect monitor.is_replacement_advised()
  clean_to(edit monitor, [30.0])
  expect monitor.recent_report(0)?.mark == 30.0
}

test "a save with any one byte changed to any other value is refused" {
  saved = each(save_with_one_low(), save_with_a_report())
  for at in 0..saved.size {
    for change in 1..=255 {
      var damaged = copy saved
      damaged[at] ^= u8(change)
      expect Monitor.restore(damaged) is none
    }
  }
}

test "a save that's cut short at either end is refused" {
  saved = each(save_with_one_low(), save_with_a_report())
  for size in 0..saved.size {
    expect Monitor.restore(saved.first_items(size)) is none
    expect Monitor.restore(saved.last_items(size)) is none
  }
}

test "a save with any byte added anywhere is refused" {
  saved = each(save_with_one_low(), save_with_a_report())
  for at in 0..=saved.size {
    for byte in 0..=255 {
      var damaged = copy saved
      damaged.insert(at, u8(byte))
      expect Monitor.restore(damaged) is none
    }
  }
}

// It had `with_long_baseline`, less the two leasts, and had seen flows of 40, 40, 40, 40, 28, 28.
const older = "851d05431e7e43ba75819ce2cdccccccccccec3f01848f2bf0359038148802021830183083f63b8ab7"
  + "d1c804e2000000000000444004830f752d8525a6e2000000000000f03fe20000000000000040e2000000000000"
  + "2440"

test "a save from before the checksum is restored, with both leasts at 0" {
  var monitor = restored(from_hex(older))
  expect monitor.baseline_flow() == 40.0 and monitor.needs_cleaning
  expect monitor.observe(gauged(8.5, 7.0, 1.0, 19.0)) is :normal(_)
  for _ in 0..2 { expect monitor.observe(running(28.0)) == :low(28.0) }
  monitor.acknowledge_cleaning()
  learn(edit monitor, 0.05, samples: 4)
}

test "a save that's written partway over an older one is refused" {
  (before, saved) = (from_hex(older), save_with_one_low())
  for size in 1..before.size {
    expect Monitor.restore(concat([saved[..size], before[size..]])) is none
  }
}

// An earlier save can't say that there's never been a request, so it's compared with today's once
// both have had one. This returns the save after some flows that end in it.
fn at_request(take monitor: Monitor, flows: [F64]) -> List<u8> {
  for flow in flows {
    expect not monitor.needs_cleaning
    _ = monitor.observe(running(flow))
  }

  expect monitor.needs_cleaning
  monitor.save()
}

// This is what save_with_one_low gave in the first release that had a checksum.
const first_with_checksum = "534b46327d00000000000000861d05431e7e43ba75819c17f7e2cdccccccccccec3f"
  + "00848f2bf03590381488010200183083f63b8ab7d1c804e20000000000004440048498480f752d8525a6e2000000"
  + "0000001440e2000000000000f03fe20000000000000040e20000000000002440e200000000000024404405614f"

test "the first saves that had a checksum are still restored" {
  var monitor = restored(from_hex(first_with_checksum))

  // It still has its low sample, and no window to wait for.
  var declining = copy monitor
  expect declining.observe(running(28.0)) == :cleaning_request(28.0)

  // Its run starts at the restore. So once its low run ends, it's as if it never saw that sample.
  flows = [40.0, 28.0, 28.0]
  expect at_request(monitor, flows)
    == at_request(after_baselines([40.0], with_long_baseline), flows)
}

// The release before reports wrote these two, with `with_fractions` less their fractions. This
// one had learned 40, been cleaned to 34, and seen three flows of 34.
const cleaned_to_34 = "534b46327d00000000000000861d05431e7e43ba75819c17f7e2cdccccccccccec3f00"
  + "848f2bf03590381488000200183083f63b8ab7d1c802e20000000000004140028498480f752d8525a6e2000000"
  + "0000001440e2000000000000f03fe20000000000000040e20000000000002440e200000000000024401c89198c"

// This one had learned 40, been cleaned, and seen one flow of 34.
const half_learned = "534b46327d00000000000000861d05431e7e43ba75819c17f7e2cdccccccccccec3f00"
  + "848f2bf03590381488000200183083f63b8ab7d1c802e20000000000004140018498480f752d8525a6e2000000"
  + "0000001440e2000000000000f03fe20000000000000040e20000000000002440e200000000000024402c5c1dea"

test "a save from before reports has its baseline as the first, and a run from the restore" {
  var monitor = restored(from_hex(cleaned_to_34))
  expect monitor.original_flow() == 34.0 and reports(monitor).is_empty()
  _ = monitor.observe(running(34.0))
  clean_to(edit monitor, [17.0, 17.0])
  expect reports(monitor) == [
    Report { number: 2, baseline: 17.0, share: 0.5, mark: 17.0, is_poor: false, run: 0 },
    Report { number: 1, baseline: 17.0, share: 0.5, mark: 34.0, is_poor: false, run: 1 },
  ]

  expect not monitor.is_replacement_advised()
}

test "if such a save has no baseline, the next that's completed is the first" {
  var monitor = restored(from_hex(half_learned))
  expect monitor.original_flow() is none
  expect monitor.observe(running(36.0)) == :learning(36.0) and monitor.original_flow() == 35.0
  expect reports(monitor).is_empty()
}

// This is what save_with_a_report gave in the first release that had reports.
const first_with_reports = "534b4632df000000000000008800001d05431e7e43ba75819c22c417f702e2cdcccccc"
  + "ccccec3f00848f2bf03590381488000200183083f63b8ab7d1c802e20000000000003e40018498480f752d8525a6"
  + "e20000000000001440e2000000000000f03fe20000000000000040e20000000000002440875922da2307645e6725"
  + "93099ccbb1e20000000000004440e2000000000000444003e2666666666666ee3fe29a9999999999e93f016885cd"
  + "01da230764766bba7501e200000000000044400001e20000000000003e40e0e0e0e0e0e0e0e20000000000002440"
  + "d2780610"

test "the first saves that had reports are still restored" {
  monitor = restored(from_hex(first_with_reports))
  todays = restored(save_with_a_report())
  flows = [30.0, 20.0, 20.0]
  expect at_request(monitor, flows) == at_request(todays, flows)
}

// The release before adjustments wrote these two, with `with_fractions`. This one had learned
// 40, and seen five flows of 30, so its request was three samples ago.
const in_window = "534b4632c1000000000000008800001d05431e7e43ba75819c22c417f702e2cdccccccccccec3f01"
  + "848f2bf035903814880202182d183083f63b8ab7d1c802e20000000000004440028498480f752d8525a6e200000000"
  + "00001440e2000000000000f03fe20000000000000040e20000000000002440875922da2307645e672593099ccbb1e2"
  + "0000000000004440e2000000000000444005e2666666666666ee3fe29a9999999999e93f0068e0e0e0e0e0e0e0e0e2"
  + "0000000000002440a6ef7d3e"

// This one had seen 100 flows of 40, and one of 35.
const quiet = "534b4632c1000000000000008800001d05431e7e43ba75819c22c417f702e2cdccccccccccec3f00848f"
  + "2bf03590381488010200183083f63b8ab7d1c802e20000000000004440028498480f752d8525a6e200000000000014"
  + "40e2000000000000f03fe20000000000000040e20000000000002440875922da2307645e672593099ccbb1e2000000"
  + "0000004440e200000000000044401863e2666666666666ee3fe29a9999999999e93f0068e0e0e0e0e0e0e0e0e20000"
  + "000000002440a84cd3d9"

test "a save from before adjustments has the rest of its window to wait for" {
  var monitor = restored(from_hex(in_window))
  for _ in 0..45 { expect monitor.observe(running(30.0)) == :low(30.0) }
  expect monitor.observe(running(30.0)) == :cleaning_request(30.0)
}

test "a save from before adjustments keeps its low run" {
  var monitor = restored(from_hex(quiet))
  expect monitor.observe(running(35.0)) == :cleaning_request(35.0)
}

// The release before reports wrote this, after learning 40.
const learned_40 = "534b46327d00000000000000861d05431e7e43ba75819c17f7e2cdccccccccccec3f00848f2bf0"
  + "3590381488000200183083f63b8ab7d1c802e20000000000004440028498480f752d8525a6e20000000000001440e2"
  + "000000000000f03fe20000000000000040e20000000000002440e20000000000002440e81218f6"

test "a save from before reports can be given its two fractions" {
  var monitor = restored(from_hex(learned_40))
  expect monitor.alarm_settings()
    == AlarmSettings { ..starting_alarms, recovery_fraction: 0.0, replacement_fraction: 0.0 }

  monitor.adjust(starting_alarms)
  clean_to(edit monitor, [30.0, 30.0])
  expect reports(monitor).map(report => report.is_poor) == [true, true]
  expect monitor.is_replacement_advised()
}

test "a save from before the checksum can be adjusted" {
  var monitor = restored(from_hex(older))
  monitor.adjust(AlarmSettings { ..starting_alarms, hysteresis_samples: 2 })
  expect outcomes(edit monitor, [28.0; 3]) == "LL!"
}

// The release before adjustments wrote these three. This one had learned 40, and been cleaned to 30
// twice.
const worn = "534b4632fe000000000000008800001d05431e7e43ba75819c22c417f702e2cdccccccccccec3f00848f"
  + "2bf03590381488000200183083f63b8ab7d1c802e20000000000003e40028498480f752d8525a6e200000000000014"
  + "40e2000000000000f03fe20000000000000040e20000000000002440875922da2307645e672593099ccbb1e2000000"
  + "0000004440e20000000000003e4000e2666666666666ee3fe29a9999999999e93f006885cd01da230764766bba7501"
  + "e200000000000044400002e20000000000003e4085cd01da230764766bba7501e200000000000044400001e2000000"
  + "0000003e40e0e0e0e0e0e0e2000000000000244003e3dc3a"

// This one had raised a request, and then seen 60 flows of 40.
const past_window = "534b4632c1000000000000008800001d05431e7e43ba75819c22c417f702e2cdccccccccccec3f"
  + "01848f2bf03590381488000200183083f63b8ab7d1c802e20000000000004440028498480f752d8525a6e200000000"
  + "00001440e2000000000000f03fe20000000000000040e20000000000002440875922da2307645e672593099ccbb1e2"
  + "0000000000004440e20000000000004440183ee2666666666666ee3fe29a9999999999e93f0068e0e0e0e0e0e0e0e0"
  + "e200000000000024405733c91a"

// This one had seen 100 flows of 40, raised a request, seen 48 more and been cleaned.
const just_cleaned = "534b4632c1000000000000008800001d05431e7e43ba75819c22c417f702e2cdccccccccccec"
  + "3f00848f2bf03590381488000200183083f63b8ab7d1c802e20000000000000000008498480f752d8525a6e2000000"
  + "0000001440e2000000000000f03fe20000000000000040e20000000000002440875922da2307645e672593099ccbb1"
  + "e20000000000004440e200000000000044401894e2666666666666ee3fe29a9999999999e93f0068e0e0e0e0e0e0e0"
  + "e0e20000000000002440b1d87171"

test "a save from before adjustments has its reports, and advice that can be withdrawn" {
  var monitor = restored(from_hex(worn))
  expect reports(monitor) == reports(after_baselines([40.0, 30.0, 30.0]))
  expect monitor.alarm_settings() == starting_alarms and monitor.is_replacement_advised()
  monitor.adjust(AlarmSettings { ..starting_alarms, replacement_fraction: 0.7 })
  expect not monitor.is_replacement_advised()
}

// Returns how many low samples come before the next request, once the window is 100.
fn wait_for_request(take monitor: Monitor) -> Int? {
  monitor.adjust(AlarmSettings { ..starting_alarms, sustained_samples: 1, hysteresis_samples: 100 })
  outcomes(edit monitor, [20.0; 101]).find('!')
}

test "a longer window is measured from the latest request that such a save could have had" {
  expect wait_for_request(restored(from_hex(in_window))) == 100 - 3
  expect wait_for_request(restored(from_hex(past_window))) == 100 - 48
  expect wait_for_request(restored(from_hex(worn))) == 100 - 48
  expect wait_for_request(restored(from_hex(quiet))) == 0

  // Its request came after most of the run that it holds.
  var monitor = restored(from_hex(just_cleaned))
  learn(edit monitor, 40.0)
  expect wait_for_request(monitor) == 100 - 48 - 2
}

test "such a save's low run outlasts any adjustment but a lower trip fraction" {
  (trip_fraction, expected) = each((0.95, "!"), (0.9, "!"), (0.85, "L"))
  var monitor = restored(from_hex(quiet))
  monitor.adjust(AlarmSettings { ..starting_alarms, trip_fraction, hysteresis_samples: 2 })
  expect outcomes(edit monitor, [30.0]) == expected
}

// This is what adjusted_monitor saved in the first release that had adjustments.
const first_with_adjustments = "534b4632ea000000000000008800001d05431e7e43ba75819c22c417f703e29a99"
  + "99999999e93f01858f2bf330f035a857148803e200000000000036400201181883f63b8ab7d1c802e2000000000000"
  + "3e40028498480f752d8525a6e20000000000001440e2000000000000f03fe20000000000000040e200000000000024"
  + "40875922da2307645e672593099ccbb1e20000000000004440e2000000000000444003e2666666666666ee3fe29a99"
  + "99999999e93f016885cd01da230764766bba7501e200000000000044400001e20000000000003e40e0e0e0e0e0e0e0"
  + "e20000000000002440aa4e04d9"

fn adjusted_monitor() -> Monitor {
  var monitor = after_baselines([40.0, 30.0])
  expect outcomes(edit monitor, [20.0, 22.0, 21.0]) == "L!L"
  monitor.adjust(AlarmSettings { ..starting_alarms, trip_fraction: 0.8, hysteresis_samples: 24 })
  monitor
}

test "the first saves that had adjustments are still restored" {
  expect restored(from_hex(first_with_adjustments)).save() == adjusted_monitor().save()
}

// The release before the greatests wrote this, with `with_fractions`. It had learned 40, been
// cleaned, and seen 50 flows of 9.
const ruined = "534b4632d3000000000000008800001d05431e7e43ba75819c22c417f703e2cdccccccccccec3f0085"
  + "8f2bf330f035a857148800e20000000000000000021fffffffffffffff7f183083f63b8ab7d1c802e2000000000000"
  + "0000008498480f752d8525a6e20000000000001440e2000000000000f03fe20000000000000040e200000000000024"
  + "40875922da2307645e672593099ccbb1e20000000000004440e2000000000000444000e2666666666666ee3fe29a99"
  + "99999999e93f0068e0e0e0e0e0e0e0e0e20000000000002440dec2eb86"

test "a save from before the greatests has none, and is overdue by a count from the restore" {
  var monitor = restored(from_hex(ruined))
  expect monitor.original_flow() == 40.0
  expect overdue(edit monitor, [9.0; 4]) == "...O"
  expect monitor.observe(running(65535.0)) == :learning(65535.0)
}

test "nor does any earlier save limit a reading, or start out overdue" {
  var monitor =
    restored(from_hex(each(older, learned_40, half_learned, worn, first_with_adjustments)))
  expect not monitor.is_baseline_overdue()
  expect monitor.observe(gauged(14.0, 12.0, -9999.0, 65535.0)) is not :rejected(_)
}

// This is what the monitor below saved in the first release that had the greatests.
const first_with_greatests = "534b4632dc000000000000008900001d05431e7e43bc67ba75819c22c417f703e2cd"
  + "ccccccccccec3f00858f2bf330f035a857148800e20000000000000000021fffffffffffffff7f18300383f63b8ab7"
  + "d1c802e200000000000000000086f21d98480f752d8525a6aac0e20000000000003440e20000000000001440e20000"
  + "00000000f03fe20000000000000040e20000000000002440e20000000000005940875922da2307645e672593099ccb"
  + "b1e0e000e2666666666666ee3fe29a9999999999e93f0068e0e0e0e0e0e0e0e0e20000000000002440ce7e8300"

test "a restored monitor has its greatests, and its count toward being overdue" {
  var monitor = Monitor.new(with_greatests)
  expect overdue(edit monitor, [9.0; 3]) == "..."
  saved = each(monitor.save(), from_hex(first_with_greatests))
  monitor = restored(saved)
  wild = each(running(100.1), gauged(20.1, 12.0, 1.0, 40.0))
  expect monitor.observe(wild) == :rejected(:beyond_greatest)
  expect overdue(edit monitor, [9.0]) == "O"
}

test "a save still fits its storage after many cleanings, and comes back from it" {
  var monitor = Monitor.new(with_greatests)
  expect monitor.save().size <= greatest_save_size
  learn(edit monitor, 40.0)
  for _ in 0..200 {
    clean_to(edit monitor, [39.0])
    _ = outcomes(edit monitor, [39.0; 200])
  }

  most = Int.max_value()
  monitor.adjust(AlarmSettings {
    ..starting_alarms,
    sustained_samples: most,
    hysteresis_samples: most,
  })

  expect monitor.save().size <= greatest_save_size

  monitor.adjust(starting_alarms)
  monitor.acknowledge_cleaning()
  expect overdue(edit monitor, [9.0; 3]) == "..."
  saved = monitor.save()
  var storage: [u8; greatest_save_size] = [0; greatest_save_size]
  for at, byte in saved { storage[at] = byte }
  expect Monitor.restore(storage) is none
  monitor = restored(storage[..saved.size])
  expect monitor.observe(running(100.1)) == :rejected(:beyond_greatest)
  expect overdue(edit monitor, [9.0]) == "O"
}

test "today's saves have a known size and checksum" {
  var monitor = Monitor.new(with_greatests)
  expect monitor.save().size == 220
  learn(edit monitor, 40.0)
  clean_to(edit monitor, [30.0])
  expect outcomes(edit monitor, [20.0, 20.0]) == "L!"
  saved = monitor.save()
  expect saved.size == 259 and saved.last_items(4) == [114, 57, 104, 131]
}
