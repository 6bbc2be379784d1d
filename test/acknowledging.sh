#!/bin/sh
# A controller that acknowledges as README.md does mustn't carry fouled readings into a fresh
# baseline.
set -eu
. test/shared/importer.sh

example=$(grep -l '^fn acknowledge(' "$(readme_examples)"/*.stet) || true
test -f "$example" || fail "README.md has to have exactly one example that defines acknowledge"
cp "$example" src/main.stet

# These tests use that example's function, and its imports.
cat > src/main.tests <<'END'
const settings = Settings {
  reference_pressure: 10.0,
  osmotic_pressure: 2.0,
  least_driving_pressure: 5.0,
  greatest_flow: 100.0,
  greatest_pressure: 20.0,
  baseline_samples: 2,
  least_baseline_flow: 10.0,
  trip_fraction: 0.9,
  sustained_samples: 2,
  hysteresis_samples: 48,
  recovery_fraction: 0.95,
  replacement_fraction: 0.8,
}

fn running(permeate_flow: F64) -> Sample {
  Sample {
    feed_pressure: 14.0,
    concentrate_pressure: 12.0,
    permeate_pressure: 1.0,
    permeate_flow,
    celsius: 25.0,
  }
}

// Learns 40, is acknowledged while these flows are in the open interval, and then runs at 40.
fn after_acknowledging(earlier: [F64], is_replacement: Bool) -> Monitor {
  var monitor = Monitor.new(settings), interval = monitor.screened_interval()
  for _ in 0..2 { _ = monitor.observe(running(40.0)) }
  for flow in earlier { interval.add(running(flow)) }
  acknowledge(edit monitor, edit interval, is_replacement)
  for readings in [10, 60] {
    for _ in 0..readings { interval.add(running(40.0)) }
    _ = monitor.observe(interval.finish().sample else panic("it kept readings"))
  }

  monitor
}

test "a perfect cleaning isn't called poor" {
  var monitor = after_acknowledging([28.0; 50], is_replacement: false)
  expect monitor.baseline_flow() == 40.0 and monitor.recent_report(0)?.is_poor == false
  expect monitor.observe(running(32.0)) == :low(32.0)
}

expect after_acknowledging([28.0; 50], is_replacement: true).original_flow() == 40.0

test "nothing that was read before an acknowledgement affects the monitor after it" (
  flows: List<u8>,
  is_replacement: Bool,
) {
  expect after_acknowledging(flows.map(flow => F64(flow)), is_replacement).save()
    == after_acknowledging([], is_replacement).save()
}
END
stet test
