// The rules that span many calls. Each function drives a real Monitor, with any settings and any
// history, keeps its own count of what it sees, and returns false if its rule is broken.

import ./skidflow { Monitor, Outcome, Sample, Settings }

pub type Event = sample(Sample) | cleaning

// Returns none for a cleaning.
fn apply(edit monitor: Monitor, event: Event) -> Outcome? {
  match event {
    :sample(sample) => monitor.observe(sample)
    :cleaning => {
      monitor.acknowledge_cleaning()
      none
    }
  }
}

// A whole window of accepted samples lies between any two requests.
pub fn requests_are_a_window_apart(settings: Settings, events: [Event]) -> Bool {
  claim if succeeds { result }

  var monitor = Monitor.new(settings), since_request: Int? = none
  for event in events {
    invariant if since_request is some(n) {
      n + monitor.trip.window_left >= settings.hysteresis_samples
    }

    match apply(edit monitor, event) else continue {
      :rejected(_) => {}
      :learning(_) | :normal(_) | :low(_) => since_request = since_request.map(n => n + 1)
      :cleaning_request(_) => {
        if since_request is some(n) and n < settings.hysteresis_samples { return false }
        since_request = 0
      }
    }
  }

  true
}

// A request comes only after the sustained count of low samples in a row, all since the last
// cleaning. Such a run raises one at once, unless there was one in the last window. So whatever
// came before it, a decline that lasts for that count and a window leaves `needs_cleaning` set.
pub fn requests_follow_sustained_declines(settings: Settings, events: [Event]) -> Bool {
  claim if succeeds { result }

  var monitor = Monitor.new(settings), low_run = 0, since_request: Int? = none
  for event in events {
    invariant monitor.trip.low_run == min(low_run, settings.sustained_samples)
    invariant monitor.trip.window_left
      == if since_request is some(n) { max(settings.hysteresis_samples - n, 0) } else { 0 }
    invariant monitor.needs_cleaning
      or low_run < settings.sustained_samples
      or low_run + monitor.trip.window_left
        < settings.sustained_samples + settings.hysteresis_samples

    baseline = monitor.baseline_flow()
    outcome = apply(edit monitor, event) else {
      low_run = 0
      continue
    }

    flow = match outcome {
      :rejected(_) => continue
      :learning(flow) | :normal(flow) | :low(flow) | :cleaning_request(flow) => flow
    }

    is_low = baseline is some(clean) and (flow < settings.trip_fraction * clean or flow <= 0.0)
    low_run = if is_low { low_run + 1 } else { 0 }
    is_in_window = since_request is some(n) and n < settings.hysteresis_samples
    is_due = low_run >= settings.sustained_samples and not is_in_window
    if is_due != (outcome is :cleaning_request(_)) { return false }
    since_request = if is_due { 0 } else { since_request.map(n => n + 1) }

    is_long_decline = low_run - settings.sustained_samples >= settings.hysteresis_samples
    if is_long_decline and not monitor.needs_cleaning { return false }
  }

  true
}

// There's a baseline as soon as enough accepted samples have shown flow since the last cleaning,
// and not before.
pub fn baseline_is_learned_on_time(settings: Settings, events: [Event]) -> Bool {
  claim if succeeds { result }

  var monitor = Monitor.new(settings), flowing = 0
  for event in events {
    invariant monitor.baseline.needed == settings.baseline_samples
    invariant monitor.baseline.learned == flowing

    match apply(edit monitor, event) {
      none => flowing = 0
      some(:rejected(_)) => {}
      some(:learning(flow)) => if flow > 0.0 { flowing += 1 }
      else => if flowing != settings.baseline_samples { return false }
    }

    has_baseline = monitor.baseline_flow() is not none
    if has_baseline != (flowing == settings.baseline_samples) { return false }
  }

  true
}

// Whatever came before it, a sample without driving pressure or outside the table is rejected, and
// one that a real skid could give is accepted.
pub fn only_bad_samples_are_rejected(
  settings: Settings,
  events: [Event],
  sample: Sample,
) -> Outcome {
  spec pressure = (sample.feed_pressure + sample.concentrate_pressure) / 2.0
    - sample.permeate_pressure
    - settings.osmotic_pressure
  spec is_in_table = 0.0 <= sample.celsius <= 45.0
  spec is_realistic = sample.feed_pressure.abs() <= 1e12
    and sample.concentrate_pressure.abs() <= 1e12
    and sample.permeate_pressure.abs() <= 1e12
    and sample.permeate_flow.abs() <= 1e12
    and settings.osmotic_pressure <= 1e12
    and settings.reference_pressure <= 1e12

  claim if succeeds and not (pressure > 0.0 and is_in_table) { result is :rejected(_) }
  claim if succeeds and pressure >= 1e-12 and is_in_table and is_realistic {
    result is not :rejected(_)
  }

  var monitor = Monitor.new(settings)
  for event in events {
    invariant identical(monitor.normalizer.reference_pressure, settings.reference_pressure)
    invariant identical(monitor.normalizer.osmotic_pressure, settings.osmotic_pressure)

    _ = apply(edit monitor, event)
  }

  monitor.observe(sample)
}
