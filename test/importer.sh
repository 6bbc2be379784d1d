#!/bin/sh
# Adds the package to a new program, as a user would. The package's own no-heap claims are only
# checked for its own build, so this checks them in the program's too, and runs README.md's examples.
set -eu

package=$PWD
work=$(mktemp -d)
trap 'rm -rf "$work"' EXIT
cd "$work"

stet new . tool empty
stet add "$package" plant/skidflow > added.txt 2>&1
cat added.txt
grep -q 'added to deps' added.txt
if grep -q -i -E 'unproved|panic' added.txt; then exit 1; fi

# Prints README.md's Nth block in a language.
block() {
  awk -v fence='```'"$1" -v n="$2" '/^```/ { on = $0 == fence && ++seen == n; next } on' \
    "$package/README.md"
}

block stet 1 > src/main.stet
stet build src/main.stet --dev -o example
test "$(./example)" = 'clean the membranes: flow is down to 34'

block stet 2 > src/main.stet
stet build src/main.stet --dev -o example
test "$(./example)" = "$(block text 1)"

block stet 3 > src/main.stet
stet build src/main.stet --dev -o example
test "$(./example)" = "$(block text 2)"

block stet 4 > src/main.stet
stet build src/main.stet --dev -o example
test "$(./example)" = "$(block text 3)"

# Prints the lines that end README.md's first example, which acknowledge a cleaning.
acknowledging() { block stet 1 | sed -n '/acknowledge_cleaning/,$p' | grep -v -e '^}' -e 'saved = '; }

# A controller that copies those lines mustn't carry fouled readings into a fresh baseline.
cat > src/main.stet <<END
import plant/skidflow { Monitor, ScreenedInterval }

pub fn acknowledge(edit monitor: Monitor, edit interval: ScreenedInterval, is_replacement: Bool) {
  if is_replacement {
$(acknowledging | sed s/acknowledge_cleaning/acknowledge_replacement/)
  } else {
$(acknowledging)
  }
}

fn main() {}
END
cat > src/main.tests <<'END'
import plant/skidflow { Sample, Settings }

const settings = Settings {
  reference_pressure: 10.0,
  osmotic_pressure: 2.0,
  least_driving_pressure: 5.0,
  greatest_flow: 100.0,
  greatest_pressure: 20.0,
  baseline_samples: 2,
  least_baseline_flow: 10.0,
  trip_fraction: 0.9,
  sustained_samples: 2,
  hysteresis_samples: 48,
  recovery_fraction: 0.95,
  replacement_fraction: 0.8,
}

fn running(permeate_flow: F64) -> Sample {
  Sample {
    feed_pressure: 14.0,
    concentrate_pressure: 12.0,
    permeate_pressure: 1.0,
    permeate_flow,
    celsius: 25.0,
  }
}

// Learns 40, is acknowledged while these flows are in the open interval, and then runs at 40.
fn after_acknowledging(earlier: [F64], is_replacement: Bool) -> Monitor {
  var monitor = Monitor.new(settings), interval = monitor.screened_interval()
  for _ in 0..2 { _ = monitor.observe(running(40.0)) }
  for flow in earlier { interval.add(running(flow)) }
  acknowledge(edit monitor, edit interval, is_replacement)
  for readings in [10, 60] {
    for _ in 0..readings { interval.add(running(40.0)) }
    _ = monitor.observe(interval.finish().sample else panic("it kept readings"))
  }

  monitor
}

test "a perfect cleaning isn't called poor" {
  var monitor = after_acknowledging([28.0; 50], is_replacement: false)
  expect monitor.baseline_flow() == 40.0 and monitor.recent_report(0)?.is_poor == false
  expect monitor.observe(running(32.0)) == :low(32.0)
}

expect after_acknowledging([28.0; 50], is_replacement: true).original_flow() == 40.0

test "nothing that was read before an acknowledgement affects the monitor after it" (
  flows: List<u8>,
  is_replacement: Bool,
) {
  expect after_acknowledging(flows.map(flow => F64(flow)), is_replacement).save()
    == after_acknowledging([], is_replacement).save()
}
END
stet test --fix
rm src/main.tests

# A controller can't write a save that has no checksum.
cat > src/main.stet <<'END'
import bytes
import plant/skidflow { Monitor }

pub fn unchecked(monitor: Monitor) -> List<u8> { bytes.encode(monitor) }
fn main() {}
END
if stet check > refused.txt 2>&1; then exit 1; fi
grep -q 'private to its module' refused.txt

cat > src/main.stet <<'END'
import plant/skidflow { AlarmSettings, Interval, Monitor, Sample, ScreenedInterval, Settings }

fn handle(
  edit monitor: Monitor,
  edit interval: Interval,
  edit screened: ScreenedInterval,
  reading: Sample,
  is_cleaned: Bool,
) {
  claim never allocates
  claim never frees
  claim never panics

  if is_cleaned { monitor.acknowledge_cleaning() }
  interval.add(reading)
  if interval.finish() is some(sample) { _ = monitor.observe(sample) }
  screened.add(reading)
  if screened.finish().sample is some(sample) { _ = monitor.observe(sample) }
}

fn is_worn(edit monitor: Monitor, original: F64, is_replaced: Bool) -> Bool {
  claim never allocates
  claim never frees
  claim never panics

  if is_replaced { monitor.acknowledge_replacement() }
  if monitor.original_flow() is none { monitor.enter_original_flow(original) catch _ {} }
  monitor.is_replacement_advised() or (monitor.recent_report(0)?.is_poor else false)
}

fn is_blind(monitor: Monitor) -> Bool {
  claim never allocates
  claim never frees
  claim never panics

  monitor.is_baseline_overdue()
}

fn tune(edit monitor: Monitor, trip_fraction: F64) {
  claim never allocates
  claim never frees
  claim never panics

  monitor.adjust(AlarmSettings { ..monitor.alarm_settings(), trip_fraction }) catch _ {}
}

fn main() {
  var interval = Interval.new()
  var monitor = Monitor.new(Settings {
    reference_pressure: 10.0,
    baseline_samples: 1,
    trip_fraction: 0.9,
    sustained_samples: 2,
    hysteresis_samples: 48,
  })

  var screened = monitor.screened_interval()
  for arg in Env.args() {
    reading = Sample {
      feed_pressure: 12.0,
      concentrate_pressure: 10.0,
      permeate_pressure: 1.0,
      permeate_flow: arg.to_float() else 0.0,
      celsius: 25.0,
    }

    tune(edit monitor, reading.permeate_flow)
    handle(edit monitor, edit interval, edit screened, reading, arg.size == 0)
    Console.print("{is_worn(edit monitor, reading.permeate_flow, arg.size == 1)}")
  }

  Console.print("{monitor.needs_cleaning} {is_blind(monitor)}")
}
END
stet prove
