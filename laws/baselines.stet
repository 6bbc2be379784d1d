// When a baseline is learned, what it's learned from, and when it's overdue.

part of proved

fn has_least_flow(start: Monitor, event: Event) -> Bool {
  event is :sample(sample) and sample.permeate_flow >= start.least_baseline_flow
}

// There's a baseline as soon as enough accepted samples have shown the least flow since the last
// cleaning, and not before.
pub fn baseline_is_learned_on_time(start: Monitor, events: [Event]) -> Bool {
  claim succeeds and result

  needed = start.baseline.needed
  var monitor = start, flowing = i128(start.baseline.learned)
  for event in events {
    invariant monitor.baseline.needed == needed
    invariant monitor.least_baseline_flow == start.least_baseline_flow
    invariant monitor.baseline.learned == flowing

    if event is :cleaning | :replacement { flowing = 0 }
    match apply(edit monitor, event) {
      none | some(:rejected(_)) => {}
      some(:learning(flow)) => if flow > 0.0 and has_least_flow(start, event) { flowing += 1 }
      else => if flowing != needed { return false }
    }

    has_baseline = monitor.baseline_flow() is not none
    if has_baseline != (flowing == needed) { return false }
  }

  true
}

// The baseline is overdue exactly while there's none, and the samples accepted since there last was
// one have reached the baseline's count plus the sustained count in use. So a monitor that keeps
// accepting samples is never silently without one for long, however often it's acknowledged.
pub fn baseline_is_overdue_on_time(start: Monitor, events: [Event]) -> Bool {
  claim succeeds and result

  var monitor = start, waited = i128(start.waited)
  for event in events {
    invariant monitor.baseline.needed == start.baseline.needed and monitor.waited == waited

    outcome = apply(edit monitor, event)
    if monitor.baseline_flow() is not none {
      waited = 0
    } else if accepted_flow(outcome) is not none {
      waited = min(waited + 1, Int.max_value())
    }

    allowed = i128(start.baseline.needed) + monitor.alarm_settings().sustained_samples
    is_due = monitor.baseline_flow() is none and waited >= allowed
    if monitor.is_baseline_overdue() != is_due { return false }
  }

  true
}

// A baseline is never below or above all the flows that it was learned from, so neither a trickle
// nor anything from before the last cleaning can drag it down. A restored monitor's mean stands for
// the flows it had seen.
pub fn baseline_lies_among_its_flows(start: Monitor, events: [Event]) -> Bool {
  claim succeeds and result

  var monitor = start, range: (F64, F64)? = none
  if start.baseline.learned > 0 { range = (start.baseline.mean, start.baseline.mean) }
  for event in events {
    invariant monitor.least_baseline_flow == start.least_baseline_flow
    invariant if range is some((least, greatest)) {
      monitor.baseline.learned > 0 and least <= monitor.baseline.mean <= greatest
    } else {
      monitor.baseline.learned == 0
    }

    if event is :cleaning | :replacement { range = none }
    if apply(edit monitor, event) is some(:learning(flow))
        and flow > 0.0
        and has_least_flow(start, event) {
      (least, greatest) = range else (flow, flow)
      range = (min(least, flow), max(greatest, flow))
    }

    baseline = monitor.baseline_flow() else continue
    if not (range is some((least, greatest)) and least <= baseline <= greatest) { return false }
  }

  true
}
