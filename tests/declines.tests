// An adjustment may come partway through a run of low samples, or through a window.

import skidflow { AlarmSettings, Monitor }
import ../fixtures { starting_alarms }
import ./steps { after_baselines, learn, outcomes, restored }

// With a baseline of 40, a flow is low below 40 times the fraction.
fn tuned(trip_fraction: F64, sustained_samples: Int, hysteresis_samples: Int) -> AlarmSettings {
  AlarmSettings { ..starting_alarms, trip_fraction, sustained_samples, hysteresis_samples }
}

// Returns the outcomes before and after an adjustment, with a space between them.
fn across(first: AlarmSettings, earlier: [F64], second: AlarmSettings, later: [F64]) -> Text {
  var monitor = after_baselines([40.0])
  monitor.adjust(first)
  before = outcomes(edit monitor, earlier)
  monitor.adjust(second)
  expect monitor.needs_cleaning == before.contains("!")
  if each(false, true) { monitor = restored(monitor.save()) }

  "{before} {outcomes(edit monitor, later)}"
}

test "a new window is measured from the last request" {
  expect across(tuned(0.9, 2, 48), [30.0; 3], tuned(0.9, 2, 2), [30.0; 5]) == "L!L L!LL!"
  expect across(tuned(0.9, 2, 48), [30.0; 6], tuned(0.9, 2, 2), [30.0; 2]) == "L!LLLL !L"
  expect across(tuned(0.9, 2, 2), [30.0; 3], tuned(0.9, 2, 4), [30.0; 4]) == "L!L LLL!"
}

test "a longer window holds requests back again after the shorter one has run out" {
  earlier = [30.0, 30.0, 40.0, 40.0, 40.0]
  expect across(tuned(0.9, 2, each(0, 1)), earlier, tuned(0.9, 2, 6), [30.0; 4]) == "L!... LLL!"
}

test "no window holds back the first request" {
  longest = tuned(0.9, 2, Int.max_value())
  expect across(tuned(0.9, 2, 0), [40.0], longest, [30.0; 3]) == ". L!L"
}

test "a longer window is measured from a request on the membranes before" {
  var monitor = after_baselines([40.0])
  monitor.adjust(tuned(0.9, 1, 0))
  expect outcomes(edit monitor, [30.0]) == "!"
  monitor.acknowledge_replacement()
  learn(edit monitor, 40.0)
  monitor.adjust(tuned(0.9, 1, 4))
  expect outcomes(edit monitor, [30.0; 3]) == "LL!"
}

test "a new count is compared with the whole run so far" {
  expect across(tuned(0.9, 5, 0), [30.0; 4], tuned(0.9, 2, 0), [30.0]) == "LLLL !"
  expect across(tuned(0.9, 5, 0), [30.0; 4], tuned(0.9, 2, 0), [40.0, 30.0]) == "LLLL .L"
  expect across(tuned(0.9, 2, 48), [30.0; 4], tuned(0.9, 6, 0), [30.0; 2]) == "L!LL L!"
}

test "a run goes on under a new trip fraction if all its flows are still low" {
  second = tuned(each(0.8, 0.95), 3, 0)
  expect across(tuned(0.9, 3, 0), [30.0, 31.0], second, [30.0]) == "LL !"
}

test "flows that a new trip fraction allows don't help to raise a request" {
  earlier = each([35.0, 35.0], [30.0, 35.0], [32.0, 32.0], [35.0, 30.0])
  expect across(tuned(0.9, 3, 0), earlier, tuned(0.8, 3, 0), [30.0; 3]) == "LL LL!"
}

test "a higher trip fraction doesn't make earlier samples low" {
  expect across(tuned(0.8, 2, 0), [35.0], tuned(0.9, 2, 0), [35.0; 2]) == ". L!"
}

test "an adjustment that's undone before the next sample leaves no trace" {
  var monitor = after_baselines([40.0])
  expect outcomes(edit monitor, [35.0; 4]) == "L!LL"
  before = monitor.save()
  monitor.adjust(tuned(0.5, 1, 0))
  monitor.adjust(starting_alarms)
  expect monitor.save() == before
}

test "a panel whose values waver doesn't hide a decline" {
  var monitor = after_baselines([40.0]), seen = ""
  for n in 0..12 {
    monitor.adjust(if n % 2 == 0 { tuned(0.9, 4, 5) } else { tuned(0.89, 5, 4) })
    seen.add(outcomes(edit monitor, [30.0]))
  }

  expect seen == "LLLL!LLLL!LL"
}
