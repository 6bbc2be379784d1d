// The original flow, the reports on cleanings, and the advice to replace.

part of proved

// Once there's an original, only entering another or a replacement changes it. Until then, it
// becomes the first baseline that's completed.
pub fn the_original_stays_put(start: Monitor, events: [Event]) -> Bool {
  claim succeeds and result

  var monitor = start, original = start.original_flow()
  for event in events {
    invariant monitor.original_flow() == original

    _ = apply(edit monitor, event)
    original = match event {
      :entered_original(flow) if 0.0 < flow < F64.infinity() => flow
      :replacement => none
      else => original else monitor.baseline_flow()
    }

    if monitor.original_flow() != original { return false }
  }

  true
}

// The newest report is on the latest baseline, unless that's the first. It has the next number, the
// mark that was due, and the count of the samples that were compared with the baseline before.
pub fn each_later_baseline_is_reported(start: Monitor, events: [Event]) -> Bool {
  claim succeeds and result

  var monitor = start, mark: F64? = start.wear.mark, was_poor = start.wear.is_second_try
  var made = i128(start.recent_report(0)?.number else 0), compared = i128(start.wear.run)
  for event in events {
    invariant identical(monitor.wear.mark, mark) and monitor.wear.is_second_try == was_poor
    invariant (monitor.recent_report(0)?.number else 0) == min(made, Int.max_value())
    invariant monitor.wear.run == min(compared, Int.max_value())

    outcome = apply(edit monitor, event)
    if event is :replacement {
      mark = none
      was_poor = false
      made = 0
      compared = 0
    }

    if outcome is some(:normal(_) | :low(_) | :cleaning_request(_)) { compared += 1 }
    if outcome is some(:learning(_)) and monitor.baseline_flow() is some(baseline) {
      if mark is some(due) {
        made += 1
        report = monitor.recent_report(0) else return false
        is_right = report.baseline == baseline
          and report.mark == due
          and report.is_poor == (baseline < monitor.alarm_settings().recovery_fraction * due)
          and report.run == min(compared, Int.max_value())
        if not is_right { return false }

        // The first poor cleaning against a mark leaves it as it is.
        if was_poor or not report.is_poor { mark = baseline }
        was_poor = report.is_poor and not was_poor
      } else {
        mark = baseline
      }

      compared = 0
    }

    if (monitor.recent_report(0)?.number else 0) != min(made, Int.max_value()) { return false }
  }

  true
}

// A report stays as it was made, but for its share, until it's the ninth or there's a replacement.
// This is about one event, which may come after any others.
pub fn reports_are_kept(start: Monitor, event: Event, age: Int) -> Bool {
  claim succeeds and result

  if not (0 <= age < 8) { return start.recent_report(age) is none }
  var monitor = start
  outcome = apply(edit monitor, event)
  if event is :replacement { return monitor.recent_report(age) is none }
  is_completed = outcome is some(:learning(_)) and monitor.baseline_flow() is not none
  new_age = if is_completed and start.wear.mark is not none { age + 1 } else { age }
  match (start.recent_report(age), monitor.recent_report(new_age)) {
    (some(before), some(after)) => after == Report { ..before, share: after.share }
    (some(_), none) => new_age == 8
    (none, after) => after is none
  }
}

// Replacement is advised exactly when the last two baselines since a replacement, not counting the
// first, are both below the replacement fraction now in use, of the original.
pub fn advice_follows_the_last_two_cleanings(start: Monitor, events: [Event]) -> Bool {
  claim succeeds and result

  var monitor = start, has_first = start.wear.mark is not none
  var latest = start.recent_report(0)?.baseline, previous = start.recent_report(1)?.baseline
  for event in events {
    invariant has_first == (monitor.wear.mark is not none)
    invariant monitor.recent_report(0)?.baseline == latest
    invariant monitor.recent_report(1)?.baseline == previous

    was_learning = monitor.baseline_flow() is none
    _ = apply(edit monitor, event)
    if event is :replacement {
      has_first = false
      latest = none
      previous = none
    } else if was_learning and monitor.baseline_flow() is some(completed) {
      if has_first { previous = replace(edit latest, completed) }
      has_first = true
    }

    fraction = monitor.alarm_settings().replacement_fraction
    is_due = (monitor.original_flow(), latest, previous) is (some(original), some(a), some(b))
      and a < fraction * original
      and b < fraction * original
    if monitor.is_replacement_advised() != is_due { return false }
  }

  true
}
