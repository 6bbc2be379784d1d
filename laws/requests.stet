// When a cleaning request is raised and how long it stands, however the settings are adjusted.

part of proved

// The alarm settings are the last that were taken, whatever has happened since. So the other rules
// can ask the monitor which are in use.
pub fn only_an_adjustment_changes_the_alarms(start: Monitor, events: [Event]) -> ProofOnly<Bool> {
  claim succeeds and result

  var monitor = start, in_use = start.alarm_settings()
  for event in events {
    invariant identical(monitor.alarm_settings(), in_use)

    if event is :adjustment(chosen) {
      monitor.adjust(chosen) catch _ { continue }
      in_use = chosen
    } else {
      _ = apply(edit monitor, event)
    }
  }

  proof_only(identical(monitor.alarm_settings(), in_use))
}

// A whole window of accepted samples lies between any two requests, by the window that's in use at
// the second.
pub fn requests_are_a_window_apart(start: Monitor, events: [Event]) -> Bool {
  claim succeeds and result

  var monitor = start, since_request = i128(start.trip.since_request)
  for event in events {
    invariant since_request >= monitor.trip.since_request

    match apply(edit monitor, event) else continue {
      :rejected(_) => {}
      :learning(_) | :normal(_) | :low(_) => since_request += 1
      :cleaning_request(_) => {
        if since_request < monitor.alarm_settings().hysteresis_samples { return false }
        since_request = 0
      }
    }
  }

  true
}

// A request comes only after the sustained count of low samples in a row, all since the last
// cleaning. Such a run raises one at once, unless there was one in the last window. A run starts
// again if the trip fraction has come to allow one of its flows.
pub fn requests_follow_sustained_declines(start: Monitor, events: [Event]) -> Bool {
  claim succeeds and result

  var monitor = start, low_run = i128(start.trip.low_run), highest = start.trip.highest_low
  var since_request = i128(start.trip.since_request)
  for event in events {
    invariant monitor.trip.low_run == min(low_run, Int.max_value())
    invariant identical(monitor.trip.highest_low, highest)
    invariant monitor.trip.since_request == min(since_request, Int.max_value())

    if event is :cleaning | :replacement {
      low_run = 0
      highest = 0.0
    }

    (baseline, in_use) = (monitor.baseline_flow(), monitor.alarm_settings())
    outcome = apply(edit monitor, event)
    flow = accepted_flow(outcome) else continue
    is_low = baseline is some(clean) and (flow < in_use.trip_fraction * clean or flow <= 0.0)
    is_run_low =
      baseline is some(clean) and (highest < in_use.trip_fraction * clean or highest <= 0.0)
    if not (is_low and is_run_low) {
      low_run = 0
      highest = 0.0
    }

    if is_low {
      low_run += 1
      if flow > highest { highest = flow }
    }

    is_due = low_run >= in_use.sustained_samples and since_request >= in_use.hysteresis_samples
    if is_due != (outcome is some(:cleaning_request(_))) { return false }
    since_request = if is_due { 0 } else { since_request + 1 }
  }

  true
}

// However the settings got to where they are, nobody is asked to clean unless flow has stayed below
// the limit that's now in use for the count that's now in use. `limit` stands for any such limit.
pub fn no_request_rests_on_old_settings(start: Monitor, events: [Event], limit: F64) -> Bool {
  claim succeeds and result

  var monitor = start, below = i128(0)
  if start.trip.highest_low < limit or start.trip.highest_low <= 0.0 { below = start.trip.low_run }
  for event in events {
    invariant below >= 0
    invariant if monitor.trip.highest_low < limit or monitor.trip.highest_low <= 0.0 {
      below >= monitor.trip.low_run
    }

    if event is :cleaning | :replacement { below = 0 }
    outcome = apply(edit monitor, event) else continue
    below = match outcome {
      :rejected(_) => continue
      :learning(_) => 0
      :normal(flow) | :low(flow) | :cleaning_request(flow) => if flow < limit or flow <= 0.0 {
        below + 1
      } else {
        0
      }
    }

    if outcome is :cleaning_request(_) {
      (clean, in_use) = (monitor.baseline_flow() else return false, monitor.alarm_settings())
      if limit == in_use.trip_fraction * clean and below < in_use.sustained_samples { return false }
    }
  }

  true
}

// Whatever state the monitor started in, a decline that lasts for the sustained count and a window,
// while those and the trip fraction stay the same, leaves `needs_cleaning` set. A skid that passes
// no water is in decline, whatever its baseline.
pub fn lasting_declines_are_never_missed(start: Monitor, events: [Event]) -> Bool {
  claim succeeds and result

  var monitor = start, low_run = i128(0)
  for event in events {
    invariant monitor.trip.low_run >= min(low_run, monitor.trip.sustained_samples)
    invariant if low_run > 0 {
      monitor.baseline_flow() is some(clean)
        and (monitor.trip.highest_low < monitor.trip_fraction * clean
          or monitor.trip.highest_low <= 0.0)
    }

    invariant monitor.needs_cleaning
      or low_run - monitor.trip.sustained_samples
        < min(monitor.trip.hysteresis_samples, monitor.trip.since_request)

    (baseline, in_use) = (monitor.baseline_flow(), monitor.alarm_settings())
    (sustained, window) = (in_use.sustained_samples, in_use.hysteresis_samples)
    outcome = apply(edit monitor, event)
    after = monitor.alarm_settings()
    is_retuned = after.trip_fraction != in_use.trip_fraction
      or after.sustained_samples != sustained
      or after.hysteresis_samples != window
    if is_retuned or event is :cleaning | :replacement { low_run = 0 }
    flow = accepted_flow(outcome) else continue
    is_dry = event is :sample(sample) and sample.permeate_flow <= 0.0
    is_low = baseline is some(clean) and (flow < in_use.trip_fraction * clean or is_dry)
    low_run = if is_low { low_run + 1 } else { 0 }
    if low_run - sustained >= window and not monitor.needs_cleaning { return false }
  }

  true
}

// Nor can adjusting the settings hide a decline, however often it's done. Say that flow stays at or
// below `ceiling`, which is low by each trip fraction in use, and that no count in use is above
// `count`, or window above `window`. Then two such counts and a window leave `needs_cleaning` set.
pub fn adjustments_never_hide_a_decline(
  start: Monitor,
  events: [Event],
  ceiling: F64,
  count: Int,
  window: Int,
) -> Bool {
  claim succeeds and result

  if count < 1 or window < 0 { return true }
  first_part = i128(count) + window
  var monitor = start, lasted = i128(0)
  for event in events {
    invariant monitor.needs_cleaning or monitor.trip.since_request >= min(lasted, window)

    // The run can start again once, for a flow from before the decline.
    spec is_unbroken = monitor.trip.low_run >= min(lasted, count) and lasted < first_part
    spec is_restarted = (monitor.trip.highest_low <= ceiling or monitor.trip.highest_low <= 0.0)
      and monitor.trip.low_run > lasted - first_part
      and lasted < first_part + count - 1

    invariant monitor.needs_cleaning or is_unbroken or is_restarted

    if event is :cleaning | :replacement { lasted = 0 }
    (baseline, in_use) = (monitor.baseline_flow(), monitor.alarm_settings())
    flow = accepted_flow(apply(edit monitor, event)) else continue
    is_in_decline = baseline is some(clean)
      and flow <= ceiling
      and (ceiling < in_use.trip_fraction * clean or ceiling <= 0.0)
      and in_use.sustained_samples <= count
      and in_use.hysteresis_samples <= window
    lasted = if is_in_decline { lasted + 1 } else { 0 }
    if lasted >= first_part + count and not monitor.needs_cleaning { return false }
  }

  true
}

// `needs_cleaning` is true from a request until the next acknowledgement, and at no other time.
pub fn a_request_stands_until_acknowledged(start: Monitor, events: [Event]) -> Bool {
  claim succeeds and result

  var monitor = start, is_requested = start.needs_cleaning
  for event in events {
    invariant monitor.needs_cleaning == is_requested

    if apply(edit monitor, event) is some(:cleaning_request(_)) { is_requested = true }
    if event is :cleaning | :replacement { is_requested = false }
    if monitor.needs_cleaning != is_requested { return false }
  }

  true
}
