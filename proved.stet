// The rules that span many calls. Each function drives a real Monitor through any history, keeps
// its own count of what it sees, and returns false if its rule is broken. It starts from any
// monitor, so it covers a new one and whatever can be restored from bytes. The counts are i128s, so
// that no setting can overflow them and escape a rule.

import ./envelope
import ./normalizer { Normalizer }
import ./skidflow { AlarmSettings, Interval, Monitor, Outcome, Report, Sample, Settings }

pub type Event =
  | sample(Sample)
  | cleaning
  | replacement
  | entered_original(F64)
  | adjustment(AlarmSettings)
  | restart

pub type NotRestored {}

// Only a sample has an outcome.
fn apply(edit monitor: Monitor, event: Event) -> Outcome? fails NotRestored {
  match event {
    :sample(sample) => return monitor.observe(sample)
    :cleaning => monitor.acknowledge_cleaning()
    :replacement => monitor.acknowledge_replacement()
    :entered_original(flow) => monitor.enter_original_flow(flow) catch _ {}
    :adjustment(chosen) => monitor.adjust(chosen) catch _ {}
    :restart => monitor = restored(monitor) else fail NotRestored {}
  }

  none
}

// Returns none unless the event was a sample, and that was accepted.
fn accepted_flow(outcome: Outcome?) -> F64? {
  match try outcome {
    :rejected(_) => none
    :learning(flow) | :normal(flow) | :low(flow) | :cleaning_request(flow) => flow
  }
}

// A saved monitor always reads back, and is just as it was.
pub fn restored(monitor: Monitor) -> Monitor? {
  claim result is some(again) and identical(again, monitor)
  claim never panics

  Monitor.restore(monitor.save())
}

// A save never comes back with one byte changed, whether as a save of today's or as an older one.
pub fn a_changed_save_is_refused(monitor: Monitor, at: Int, byte: u8) -> Bool {
  claim result

  var saved = monitor.save()
  if not (0 <= at < saved.size) or saved[at] == byte { return true }
  proof envelope.a_changed_byte_shows(saved, at, byte)
  saved[at] = byte
  Monitor.restore(saved) is none
}

// Nor does it come back if it's cut short, or has bytes added at its end.
pub fn a_resized_save_is_refused(monitor: Monitor, other: [u8]) -> Bool {
  claim result

  saved = monitor.save()
  is_cut = other.size < saved.size and saved.starts_with(other)
  is_extended = other.size > saved.size and other.starts_with(saved)
  if is_cut or is_extended { Monitor.restore(other) is none } else { true }
}

// The alarm settings are the last that were taken, whatever has happened since. So the rules below
// can ask the monitor which are in use.
pub fn only_an_adjustment_changes_the_alarms(start: Monitor, events: [Event]) -> ProofOnly<Bool> {
  claim succeeds and result

  var monitor = start, in_use = start.alarm_settings()
  for event in events {
    invariant identical(monitor.alarm_settings(), in_use)

    if event is :adjustment(chosen) {
      monitor.adjust(chosen) catch _ { continue }
      in_use = chosen
    } else {
      _ = apply(edit monitor, event)
    }
  }

  proof_only(identical(monitor.alarm_settings(), in_use))
}

// A whole window of accepted samples lies between any two requests, by the window that's in use at
// the second.
pub fn requests_are_a_window_apart(start: Monitor, events: [Event]) -> Bool {
  claim succeeds and result

  var monitor = start, since_request = i128(start.trip.since_request)
  for event in events {
    invariant since_request >= monitor.trip.since_request

    match apply(edit monitor, event) else continue {
      :rejected(_) => {}
      :learning(_) | :normal(_) | :low(_) => since_request += 1
      :cleaning_request(_) => {
        if since_request < monitor.alarm_settings().hysteresis_samples { return false }
        since_request = 0
      }
    }
  }

  true
}

// A request comes only after the sustained count of low samples in a row, all since the last
// cleaning. Such a run raises one at once, unless there was one in the last window. A run starts
// again if the trip fraction has come to allow one of its flows.
pub fn requests_follow_sustained_declines(start: Monitor, events: [Event]) -> Bool {
  claim succeeds and result

  var monitor = start, low_run = i128(start.trip.low_run), highest = start.trip.highest_low
  var since_request = i128(start.trip.since_request)
  for event in events {
    invariant monitor.trip.low_run == min(low_run, Int.max_value())
    invariant identical(monitor.trip.highest_low, highest)
    invariant monitor.trip.since_request == min(since_request, Int.max_value())

    if event is :cleaning | :replacement {
      low_run = 0
      highest = 0.0
    }

    (baseline, in_use) = (monitor.baseline_flow(), monitor.alarm_settings())
    outcome = apply(edit monitor, event)
    flow = accepted_flow(outcome) else continue
    is_low = baseline is some(clean) and (flow < in_use.trip_fraction * clean or flow <= 0.0)
    is_run_low =
      baseline is some(clean) and (highest < in_use.trip_fraction * clean or highest <= 0.0)
    if not (is_low and is_run_low) {
      low_run = 0
      highest = 0.0
    }

    if is_low {
      low_run += 1
      if flow > highest { highest = flow }
    }

    is_due = low_run >= in_use.sustained_samples and since_request >= in_use.hysteresis_samples
    if is_due != (outcome is some(:cleaning_request(_))) { return false }
    since_request = if is_due { 0 } else { since_request + 1 }
  }

  true
}

// However the settings got to where they are, nobody is asked to clean unless flow has stayed below
// the limit that's now in use for the count that's now in use. `limit` stands for any such limit.
pub fn no_request_rests_on_old_settings(start: Monitor, events: [Event], limit: F64) -> Bool {
  claim succeeds and result

  var monitor = start, below = i128(0)
  if start.trip.highest_low < limit or start.trip.highest_low <= 0.0 { below = start.trip.low_run }
  for event in events {
    invariant below >= 0
    invariant if monitor.trip.highest_low < limit or monitor.trip.highest_low <= 0.0 {
      below >= monitor.trip.low_run
    }

    if event is :cleaning | :replacement { below = 0 }
    outcome = apply(edit monitor, event) else continue
    below = match outcome {
      :rejected(_) => continue
      :learning(_) => 0
      :normal(flow) | :low(flow) | :cleaning_request(flow) => if flow < limit or flow <= 0.0 {
        below + 1
      } else {
        0
      }
    }

    if outcome is :cleaning_request(_) {
      (clean, in_use) = (monitor.baseline_flow() else return false, monitor.alarm_settings())
      if limit == in_use.trip_fraction * clean and below < in_use.sustained_samples { return false }
    }
  }

  true
}

// Whatever state the monitor started in, a decline that lasts for the sustained count and a window,
// while those and the trip fraction stay the same, leaves `needs_cleaning` set. A skid that passes
// no water is in decline, whatever its baseline.
pub fn lasting_declines_are_never_missed(start: Monitor, events: [Event]) -> Bool {
  claim succeeds and result

  var monitor = start, low_run = i128(0)
  for event in events {
    invariant monitor.trip.low_run >= min(low_run, monitor.trip.sustained_samples)
    invariant if low_run > 0 {
      monitor.baseline_flow() is some(clean)
        and (monitor.trip.highest_low < monitor.trip_fraction * clean
          or monitor.trip.highest_low <= 0.0)
    }

    invariant monitor.needs_cleaning
      or low_run - monitor.trip.sustained_samples
        < min(monitor.trip.hysteresis_samples, monitor.trip.since_request)

    (baseline, in_use) = (monitor.baseline_flow(), monitor.alarm_settings())
    (sustained, window) = (in_use.sustained_samples, in_use.hysteresis_samples)
    outcome = apply(edit monitor, event)
    after = monitor.alarm_settings()
    is_retuned = after.trip_fraction != in_use.trip_fraction
      or after.sustained_samples != sustained
      or after.hysteresis_samples != window
    if is_retuned or event is :cleaning | :replacement { low_run = 0 }
    flow = accepted_flow(outcome) else continue
    is_dry = event is :sample(sample) and sample.permeate_flow <= 0.0
    is_low = baseline is some(clean) and (flow < in_use.trip_fraction * clean or is_dry)
    low_run = if is_low { low_run + 1 } else { 0 }
    if low_run - sustained >= window and not monitor.needs_cleaning { return false }
  }

  true
}

// Nor can adjusting the settings hide a decline, however often it's done. Say that flow stays at or
// below `ceiling`, which is low by each trip fraction in use, and that no count in use is above
// `count`, or window above `window`. Then two such counts and a window leave `needs_cleaning` set.
pub fn adjustments_never_hide_a_decline(
  start: Monitor,
  events: [Event],
  ceiling: F64,
  count: Int,
  window: Int,
) -> Bool {
  claim succeeds and result

  if count < 1 or window < 0 { return true }
  first_part = i128(count) + window
  var monitor = start, lasted = i128(0)
  for event in events {
    invariant monitor.needs_cleaning or monitor.trip.since_request >= min(lasted, window)

    // The run can start again once, for a flow from before the decline.
    spec is_unbroken = monitor.trip.low_run >= min(lasted, count) and lasted < first_part
    spec is_restarted = (monitor.trip.highest_low <= ceiling or monitor.trip.highest_low <= 0.0)
      and monitor.trip.low_run > lasted - first_part
      and lasted < first_part + count - 1

    invariant monitor.needs_cleaning or is_unbroken or is_restarted

    if event is :cleaning | :replacement { lasted = 0 }
    (baseline, in_use) = (monitor.baseline_flow(), monitor.alarm_settings())
    flow = accepted_flow(apply(edit monitor, event)) else continue
    is_in_decline = baseline is some(clean)
      and flow <= ceiling
      and (ceiling < in_use.trip_fraction * clean or ceiling <= 0.0)
      and in_use.sustained_samples <= count
      and in_use.hysteresis_samples <= window
    lasted = if is_in_decline { lasted + 1 } else { 0 }
    if lasted >= first_part + count and not monitor.needs_cleaning { return false }
  }

  true
}

// `needs_cleaning` is true from a request until the next acknowledgement, and at no other time.
pub fn a_request_stands_until_acknowledged(start: Monitor, events: [Event]) -> Bool {
  claim succeeds and result

  var monitor = start, is_requested = start.needs_cleaning
  for event in events {
    invariant monitor.needs_cleaning == is_requested

    if apply(edit monitor, event) is some(:cleaning_request(_)) { is_requested = true }
    if event is :cleaning | :replacement { is_requested = false }
    if monitor.needs_cleaning != is_requested { return false }
  }

  true
}

fn has_least_flow(start: Monitor, event: Event) -> Bool {
  event is :sample(sample) and sample.permeate_flow >= start.least_baseline_flow
}

// There's a baseline as soon as enough accepted samples have shown the least flow since the last
// cleaning, and not before.
pub fn baseline_is_learned_on_time(start: Monitor, events: [Event]) -> Bool {
  claim succeeds and result

  needed = start.baseline.needed
  var monitor = start, flowing = i128(start.baseline.learned)
  for event in events {
    invariant monitor.baseline.needed == needed
    invariant monitor.least_baseline_flow == start.least_baseline_flow
    invariant monitor.baseline.learned == flowing

    if event is :cleaning | :replacement { flowing = 0 }
    match apply(edit monitor, event) {
      none | some(:rejected(_)) => {}
      some(:learning(flow)) => if flow > 0.0 and has_least_flow(start, event) { flowing += 1 }
      else => if flowing != needed { return false }
    }

    has_baseline = monitor.baseline_flow() is not none
    if has_baseline != (flowing == needed) { return false }
  }

  true
}

// The baseline is overdue exactly while there's none, and the samples accepted since there last was
// one have reached the baseline's count plus the sustained count in use. So a monitor that keeps
// accepting samples is never silently without one for long, however often it's acknowledged.
pub fn baseline_is_overdue_on_time(start: Monitor, events: [Event]) -> Bool {
  claim succeeds and result

  var monitor = start, waited = i128(start.waited)
  for event in events {
    invariant monitor.baseline.needed == start.baseline.needed and monitor.waited == waited

    outcome = apply(edit monitor, event)
    if monitor.baseline_flow() is not none {
      waited = 0
    } else if accepted_flow(outcome) is not none {
      waited = min(waited + 1, Int.max_value())
    }

    allowed = i128(start.baseline.needed) + monitor.alarm_settings().sustained_samples
    is_due = monitor.baseline_flow() is none and waited >= allowed
    if monitor.is_baseline_overdue() != is_due { return false }
  }

  true
}

// A baseline is never below or above all the flows that it was learned from, so neither a trickle
// nor anything from before the last cleaning can drag it down. A restored monitor's mean stands for
// the flows it had seen.
pub fn baseline_lies_among_its_flows(start: Monitor, events: [Event]) -> Bool {
  claim succeeds and result

  var monitor = start, range: (F64, F64)? = none
  if start.baseline.learned > 0 { range = (start.baseline.mean, start.baseline.mean) }
  for event in events {
    invariant monitor.least_baseline_flow == start.least_baseline_flow
    invariant if range is some((least, greatest)) {
      monitor.baseline.learned > 0 and least <= monitor.baseline.mean <= greatest
    } else {
      monitor.baseline.learned == 0
    }

    if event is :cleaning | :replacement { range = none }
    if apply(edit monitor, event) is some(:learning(flow))
        and flow > 0.0
        and has_least_flow(start, event) {
      (least, greatest) = range else (flow, flow)
      range = (min(least, flow), max(greatest, flow))
    }

    baseline = monitor.baseline_flow() else continue
    if not (range is some((least, greatest)) and least <= baseline <= greatest) { return false }
  }

  true
}

// Once there's an original, only entering another or a replacement changes it. Until then, it
// becomes the first baseline that's completed.
pub fn the_original_stays_put(start: Monitor, events: [Event]) -> Bool {
  claim succeeds and result

  var monitor = start, original = start.original_flow()
  for event in events {
    invariant monitor.original_flow() == original

    _ = apply(edit monitor, event)
    original = match event {
      :entered_original(flow) if 0.0 < flow < F64.infinity() => flow
      :replacement => none
      else => original else monitor.baseline_flow()
    }

    if monitor.original_flow() != original { return false }
  }

  true
}

// The newest report is on the latest baseline, unless that's the first. It has the next number, the
// mark that was due, and the count of the samples that were compared with the baseline before.
pub fn each_later_baseline_is_reported(start: Monitor, events: [Event]) -> Bool {
  claim succeeds and result

  var monitor = start, mark: F64? = start.wear.mark, was_poor = start.wear.is_second_try
  var made = i128(start.recent_report(0)?.number else 0), compared = i128(start.wear.run)
  for event in events {
    invariant identical(monitor.wear.mark, mark) and monitor.wear.is_second_try == was_poor
    invariant (monitor.recent_report(0)?.number else 0) == min(made, Int.max_value())
    invariant monitor.wear.run == min(compared, Int.max_value())

    outcome = apply(edit monitor, event)
    if event is :replacement {
      mark = none
      was_poor = false
      made = 0
      compared = 0
    }

    if outcome is some(:normal(_) | :low(_) | :cleaning_request(_)) { compared += 1 }
    if outcome is some(:learning(_)) and monitor.baseline_flow() is some(baseline) {
      if mark is some(due) {
        made += 1
        report = monitor.recent_report(0) else return false
        is_right = report.baseline == baseline
          and report.mark == due
          and report.is_poor == (baseline < monitor.alarm_settings().recovery_fraction * due)
          and report.run == min(compared, Int.max_value())
        if not is_right { return false }

        // The first poor cleaning against a mark leaves it as it is.
        if was_poor or not report.is_poor { mark = baseline }
        was_poor = report.is_poor and not was_poor
      } else {
        mark = baseline
      }

      compared = 0
    }

    if (monitor.recent_report(0)?.number else 0) != min(made, Int.max_value()) { return false }
  }

  true
}

// A report stays as it was made, but for its share, until it's the ninth or there's a replacement.
// This is about one event, which may come after any others.
pub fn reports_are_kept(start: Monitor, event: Event, age: Int) -> Bool {
  claim succeeds and result

  if not (0 <= age < 8) { return start.recent_report(age) is none }
  var monitor = start
  outcome = apply(edit monitor, event)
  if event is :replacement { return monitor.recent_report(age) is none }
  is_completed = outcome is some(:learning(_)) and monitor.baseline_flow() is not none
  new_age = if is_completed and start.wear.mark is not none { age + 1 } else { age }
  match (start.recent_report(age), monitor.recent_report(new_age)) {
    (some(before), some(after)) => after == Report { ..before, share: after.share }
    (some(_), none) => new_age == 8
    (none, after) => after is none
  }
}

// Replacement is advised exactly when the last two baselines since a replacement, not counting the
// first, are both below the replacement fraction now in use, of the original.
pub fn advice_follows_the_last_two_cleanings(start: Monitor, events: [Event]) -> Bool {
  claim succeeds and result

  var monitor = start, has_first = start.wear.mark is not none
  var latest = start.recent_report(0)?.baseline, previous = start.recent_report(1)?.baseline
  for event in events {
    invariant has_first == (monitor.wear.mark is not none)
    invariant monitor.recent_report(0)?.baseline == latest
    invariant monitor.recent_report(1)?.baseline == previous

    was_learning = monitor.baseline_flow() is none
    _ = apply(edit monitor, event)
    if event is :replacement {
      has_first = false
      latest = none
      previous = none
    } else if was_learning and monitor.baseline_flow() is some(completed) {
      if has_first { previous = replace(edit latest, completed) }
      has_first = true
    }

    fraction = monitor.alarm_settings().replacement_fraction
    is_due = (monitor.original_flow(), latest, previous) is (some(original), some(a), some(b))
      and a < fraction * original
      and b < fraction * original
    if monitor.is_replacement_advised() != is_due { return false }
  }

  true
}

// Whatever came before it, a sample that's beyond a greatest, without enough driving pressure or
// outside the table is rejected. Any other that a real skid could give is accepted, however little
// its flow, and normalized by the same settings.
pub fn only_bad_samples_are_rejected(start: Monitor, events: [Event], sample: Sample) -> Outcome {
  spec pressure = start.normalizer.net_pressure(sample)
  spec is_enough = pressure >= start.normalizer.least_driving_pressure
  spec is_in_table = 0.0 <= sample.celsius <= 45.0
  spec is_good = is_enough and is_in_table and start.normalizer.is_within_greatests(sample)
  spec is_realistic = sample.feed_pressure.abs() <= 1e12
    and sample.concentrate_pressure.abs() <= 1e12
    and sample.permeate_pressure.abs() <= 1e12
    and sample.permeate_flow.abs() <= 1e12
    and start.normalizer.osmotic_pressure <= 1e12
    and start.normalizer.reference_pressure <= 1e12

  // Any nearer to zero, and it can't be told from rounding.
  spec is_clear_of_zero = pressure >= 1e-12
    and pressure > 1e-6 * sample.feed_pressure.abs()
    and pressure > 1e-6 * sample.concentrate_pressure.abs()
    and pressure > 1e-6 * sample.permeate_pressure.abs()
    and pressure > 1e-6 * min(start.normalizer.reference_pressure, 1e5)

  claim succeeds
  claim if succeeds and not (pressure > 0.0 and is_good) { result is :rejected(_) }

  claim if succeeds and is_clear_of_zero and is_good and is_realistic { result is not :rejected(_) }

  claim if succeeds
      and result is :learning(flow) | :normal(flow) | :low(flow) | :cleaning_request(flow) {
    start.normalizer.normalizes(sample, flow)
  }

  var monitor = start
  for event in events {
    invariant identical(monitor.normalizer, start.normalizer)

    _ = apply(edit monitor, event)
  }

  monitor.observe(sample)
}

spec fn no_farther_than(greatest: F64, value: F64) -> F64 {
  if greatest < value < F64.infinity() { return greatest }
  if -F64.infinity() < value < -greatest { -greatest } else { value }
}

// The sample that's due from readings with this plain mean. A field that's finite but beyond its
// greatest is at the greatest instead. If the pressures are then below the least, they're the last
// reading's.
spec fn screened_sample(limits: Normalizer, plain: Sample, last: Sample) -> Sample {
  mean = Sample {
    feed_pressure: no_farther_than(limits.greatest_pressure, plain.feed_pressure),
    concentrate_pressure: no_farther_than(limits.greatest_pressure, plain.concentrate_pressure),
    permeate_pressure: no_farther_than(limits.greatest_pressure, plain.permeate_pressure),
    permeate_flow: no_farther_than(limits.greatest_flow, plain.permeate_flow),
    celsius: plain.celsius,
  }

  if not (limits.net_pressure(mean) < limits.least_driving_pressure) { return mean }
  Sample { ..last, permeate_flow: mean.permeate_flow, celsius: mean.celsius }
}

// Gives each reading both to a monitor and to its screened interval, whose sample is then made only
// from those that the monitor accepted, and which has counted the others.
pub fn only_accepted_readings_are_averaged(start: Monitor, events: [Event]) -> ProofOnly<Bool> {
  claim succeeds and result

  var monitor = start, screened = start.screened_interval()
  var accepted = Interval.new(), last: Sample? = none, rejected = 0
  for at, event in events {
    invariant identical(monitor.normalizer, start.normalizer)
    invariant identical(screened.kept, accepted) and screened.left_out == rejected <= at
    invariant identical(screened.latest_kept, last) and (last is none) == (accepted.count == 0)

    outcome = apply(edit monitor, event)
    :sample(reading) = event else continue
    screened.add(reading)
    if outcome is some(:rejected(_)) {
      rejected += 1
    } else {
      accepted.add(reading)
      last = reading
    }
  }

  (average, plain) = (screened.finish(), accepted.finish())
  proof_only(
    average.left_out == rejected and match (plain, last) {
      (some(mean), some(reading)) =>
        identical(average.sample, some(screened_sample(start.normalizer, mean, reading)))
      else => identical(average.sample, plain)
    }
  )
}

// Whatever came before it, a reading beyond a greatest that was chosen leaves the monitor just as
// it was, and a screened interval's sample too. So it can't affect a baseline or a request.
pub fn wild_readings_change_nothing(
  chosen: Settings,
  events: [Event],
  reading: Sample,
) -> ProofOnly<Bool> {
  claim succeeds and result

  is_wild = reading.permeate_flow.abs() > chosen.greatest_flow
    or reading.feed_pressure.abs() > chosen.greatest_pressure
    or reading.concentrate_pressure.abs() > chosen.greatest_pressure
    or reading.permeate_pressure.abs() > chosen.greatest_pressure
  if not is_wild { return proof_only(true) }

  var monitor = Monitor.new(chosen) catch _ { return proof_only(true) }
  var screened = monitor.screened_interval()
  for event in events {
    invariant monitor.normalizer.follows(chosen) and screened.normalizer.follows(chosen)

    _ = apply(edit monitor, event)
    if event is :sample(earlier) { screened.add(earlier) }
  }

  var given = copy monitor, added_to = copy screened
  outcome = given.observe(reading)
  added_to.add(reading)
  (with_it, without_it) = (added_to.finish().sample, screened.finish().sample)
  proof_only(
    outcome is :rejected(_) and identical(given, monitor) and identical(with_it, without_it)
  )
}

// What the gauges show, in millionths of their unit, so that the sums are exact. The range is 100
// bar in pascals.
pub type Millionths = Int where -10_000_000_000_000 <= it <= 10_000_000_000_000

pub data Gauges {
  feed: Millionths,
  concentrate: Millionths,
  permeate: Millionths,
  osmotic: Millionths,
}

// The F64 that's nearest to what a gauge shows is well within this.
spec fn stands_for(pressure: F64, shown: Millionths) -> Bool {
  (pressure - F64(shown) / 1e6).abs() <= 1e-8
}

// If the gauges show no driving pressure, rounding never makes it seem that there's some.
pub fn rounding_makes_no_pressure(start: Monitor, gauges: Gauges, sample: Sample) -> Outcome {
  spec is_stopped = gauges.feed + gauges.concentrate <= 2 * (gauges.permeate + gauges.osmotic)
  spec is_as_shown = stands_for(sample.feed_pressure, gauges.feed)
    and stands_for(sample.concentrate_pressure, gauges.concentrate)
    and stands_for(sample.permeate_pressure, gauges.permeate)
    and stands_for(start.normalizer.osmotic_pressure, gauges.osmotic)

  claim if is_stopped and is_as_shown and start.normalizer.reference_pressure >= 0.1 {
    result is :rejected(_)
  }

  prove if is_stopped and is_as_shown { start.normalizer.net_pressure(sample) <= 9e-8 }
  var monitor = start
  monitor.observe(sample)
}
