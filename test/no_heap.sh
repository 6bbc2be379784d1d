#!/bin/sh
# The package's no-heap claims are only checked for its own build, so this proves them for a program
# that adds it too.
set -eu
. test/shared/importer.sh

cat > src/main.stet <<'END'
import plant/skidflow { AlarmSettings, Interval, Monitor, Sample, ScreenedInterval, Settings }

fn handle(
  edit monitor: Monitor,
  edit interval: Interval,
  edit screened: ScreenedInterval,
  reading: Sample,
  is_cleaned: Bool,
) {
  claim never allocates
  claim never frees
  claim never panics

  if is_cleaned { monitor.acknowledge_cleaning() }
  interval.add(reading)
  if interval.finish() is some(sample) { _ = monitor.observe(sample) }
  screened.add(reading)
  if screened.finish().sample is some(sample) { _ = monitor.observe(sample) }
}

fn is_worn(edit monitor: Monitor, original: F64, is_replaced: Bool) -> Bool {
  claim never allocates
  claim never frees
  claim never panics

  if is_replaced { monitor.acknowledge_replacement() }
  if monitor.original_flow() is none { monitor.enter_original_flow(original) catch _ {} }
  monitor.is_replacement_advised() or (monitor.recent_report(0)?.is_poor else false)
}

fn is_blind(monitor: Monitor) -> Bool {
  claim never allocates
  claim never frees
  claim never panics

  monitor.is_baseline_overdue()
}

fn tune(edit monitor: Monitor, trip_fraction: F64) {
  claim never allocates
  claim never frees
  claim never panics

  monitor.adjust(AlarmSettings { ..monitor.alarm_settings(), trip_fraction }) catch _ {}
}

fn main() {
  var interval = Interval.new()
  var monitor = Monitor.new(Settings {
    reference_pressure: 10.0,
    baseline_samples: 1,
    trip_fraction: 0.9,
    sustained_samples: 2,
    hysteresis_samples: 48,
  })

  var screened = monitor.screened_interval()
  for arg in Env.args() {
    reading = Sample {
      feed_pressure: 12.0,
      concentrate_pressure: 10.0,
      permeate_pressure: 1.0,
      permeate_flow: arg.to_float() else 0.0,
      celsius: 25.0,
    }

    tune(edit monitor, reading.permeate_flow)
    handle(edit monitor, edit interval, edit screened, reading, arg.size == 0)
    Console.print("{is_worn(edit monitor, reading.permeate_flow, arg.size == 1)}")
  }

  Console.print("{monitor.needs_cleaning} {is_blind(monitor)}")
}
END
stet prove
