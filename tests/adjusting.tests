// The five alarm settings can be read and adjusted while a monitor runs.

import skidflow { AlarmSettings, BadSetting, Monitor, Settings }
import ../fixtures { running, starting_alarms, with_fractions }
import ./steps { after_baselines, clean_to, learn, outcomes, reports, restored }

test "a new trip fraction applies from the next sample, to the same baseline" {
  var monitor = after_baselines([40.0])
  expect outcomes(edit monitor, [35.0, 40.0]) == "L."
  monitor.adjust(AlarmSettings { ..monitor.alarm_settings(), trip_fraction: 0.85 })
  expect monitor.alarm_settings() == AlarmSettings { ..starting_alarms, trip_fraction: 0.85 }
  expect monitor.baseline_flow() == 40.0
  expect outcomes(edit monitor, [35.0, 33.0, 33.0]) == ".L!"
}

test "the count and the window can be adjusted together" {
  var monitor = after_baselines([40.0])
  monitor.adjust(AlarmSettings { ..starting_alarms, sustained_samples: 3, hysteresis_samples: 2 })
  expect outcomes(edit monitor, [30.0; 6]) == "LL!LL!"
}

test "an adjustment doesn't clear a request" {
  var monitor = after_baselines([40.0])
  expect outcomes(edit monitor, [30.0, 30.0]) == "L!"
  monitor.adjust(AlarmSettings { ..starting_alarms, trip_fraction: 0.7 })
  expect outcomes(edit monitor, [30.0]) == "." and monitor.needs_cleaning
  monitor.acknowledge_cleaning()
  expect not monitor.needs_cleaning
}

test "verdicts stand, advice follows at once, and a cleaning is judged as it's completed" {
  var monitor = after_baselines([40.0, 34.0, 33.0])
  made = reports(monitor)
  expect made.map(report => report.is_poor) == [true, true] and not monitor.is_replacement_advised()
  monitor.adjust(AlarmSettings {
    ..starting_alarms,
    recovery_fraction: 0.8,
    replacement_fraction: 0.9,
  })

  expect reports(monitor) == made and monitor.is_replacement_advised()

  monitor.acknowledge_cleaning()
  expect monitor.observe(running(28.0)) == :learning(28.0)
  monitor.adjust(AlarmSettings { ..monitor.alarm_settings(), recovery_fraction: 0.85 })
  expect monitor.observe(running(28.0)) == :learning(28.0)
  expect monitor.recent_report(0) is some(report)
    and (report.number, report.baseline, report.mark, report.is_poor) == (3, 28.0, 33.0, true)

  expect monitor.is_replacement_advised()
  monitor.adjust(AlarmSettings { ..monitor.alarm_settings(), replacement_fraction: 0.8 })
  expect not monitor.is_replacement_advised()
}

fn expect_refused(chosen: AlarmSettings, name: BadSetting) {
  var monitor = after_baselines([40.0])
  before = monitor.save()
  var refused: BadSetting? = none
  monitor.adjust(chosen) catch reason { refused = reason }
  expect refused == name and monitor.save() == before
  expect monitor.alarm_settings() == starting_alarms and outcomes(edit monitor, [35.0]) == "L"
}

test "a bad value is refused by its name, and then none is taken" {
  for trip_fraction in [0.0, 1.1, F64.nan()] {
    expect_refused(AlarmSettings { ..starting_alarms, trip_fraction }, :trip_fraction)
  }

  expect_refused(AlarmSettings { ..starting_alarms, sustained_samples: 0 }, :sustained_samples)
  for trip_fraction in [0.9, 0.7] {
    chosen = AlarmSettings { ..starting_alarms, trip_fraction, hysteresis_samples: -1 }
    expect_refused(chosen, :hysteresis_samples)
  }

  for bad in [-0.1, 1.1, F64.nan()] {
    expect_refused(AlarmSettings { ..starting_alarms, recovery_fraction: bad }, :recovery_fraction)
    chosen = AlarmSettings { ..starting_alarms, replacement_fraction: bad }
    expect_refused(chosen, :replacement_fraction)
  }
}

test "if several values are bad, the first is named" {
  both = AlarmSettings { ..starting_alarms, trip_fraction: 0.0, sustained_samples: 0 }
  expect_refused(both, :trip_fraction)
  others = AlarmSettings { ..starting_alarms, hysteresis_samples: -1, recovery_fraction: 1.1 }
  expect_refused(others, :hysteresis_samples)
}

test "any mix of values is taken or refused just as for a new monitor" {
  chosen = AlarmSettings {
    trip_fraction: each(0.0, 1.0),
    sustained_samples: each(0, 1),
    hysteresis_samples: each(-1, 0),
    recovery_fraction: each(-0.1, 0.0, 1.0),
    replacement_fraction: each(-0.1, 0.0, 1.0),
  }

  fresh = Monitor.new(Settings {
    ..with_fractions,
    trip_fraction: chosen.trip_fraction,
    sustained_samples: chosen.sustained_samples,
    hysteresis_samples: chosen.hysteresis_samples,
    recovery_fraction: chosen.recovery_fraction,
    replacement_fraction: chosen.replacement_fraction,
  }) catch name {
    expect_refused(chosen, name)
    return
  }

  var monitor = Monitor.new(with_fractions)
  monitor.adjust(chosen)
  expect monitor.save() == fresh.save()
}

test "a panel may send the values in use before every sample" {
  var monitor = after_baselines([40.0])
  for expected in ["L", "!", "L"] {
    monitor.adjust(starting_alarms)
    expect outcomes(edit monitor, [30.0]) == expected
  }
}

test "adjusted values outlast a restart, a replacement and a cleaning" {
  chosen = AlarmSettings {
    trip_fraction: 0.8,
    sustained_samples: 3,
    hysteresis_samples: 24,
    recovery_fraction: 0.9,
    replacement_fraction: 0.7,
  }

  var monitor = after_baselines([40.0])
  monitor.adjust(chosen)
  monitor = restored(monitor.save())
  monitor.acknowledge_replacement()
  learn(edit monitor, 50.0)
  expect monitor.alarm_settings() == chosen
  expect outcomes(edit monitor, [41.0, 39.0, 39.0, 39.0]) == ".LL!"
  clean_to(edit monitor, [48.0])
  expect monitor.alarm_settings() == chosen
}
