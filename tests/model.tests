// Compares the package with a plain version, which keeps the whole history and rereads it for each
// sample. It's written from SPEC.md, README.md and NOTES.md, and calls none of the package's code.

import random
import skidflow { AlarmSettings, Monitor, Outcome, Report, Sample, Settings }
import ../fixtures { required_only, running }
import ./steps { reports, restored }

// An accepted sample's flow, and the settings that were in use for it.
data Flow { measured: F64, normalized: F64, settings: Settings }

// A complete baseline, the fraction in use as it was completed, and how many samples were compared
// with it.
data Spell { baseline: F64, recovery_fraction: F64, compared: Int }

type Model {
  settings: Settings,
  flows_since_cleaning: List<Flow> = [],

  // Whether each accepted sample raised a request.
  requests: List<Bool> = [],

  // Whether each accepted sample left the monitor with a baseline.
  had_baseline: List<Bool> = [],

  // These two are since the last replacement.
  ended_spells: List<Spell> = [],
  entered_original: F64? = none,
}

fn factor_to_25(celsius: F64) -> F64 {
  kelvin = 273.0 + (celsius * 10.0).round() / 10.0
  slope = if kelvin > 298.0 { 2640.0 } else { 3020.0 }
  1.0 / (slope * (1.0 / 298.0 - 1.0 / kelvin)).exp()
}

// Returns the baseline and the flows that came after it.
fn Model.baseline_and_rest(self) -> (F64, List<Flow>)? {
  for end in 0..=@flows_since_cleaning.size {
    flowing = @flows_since_cleaning[..end].filter(
      flow => flow.normalized > 0.0 and flow.measured >= @settings.least_baseline_flow
    )
    if flowing.size == @settings.baseline_samples {
      mean = flowing.sum(flow => flow.normalized) / F64(flowing.size)
      return (mean, copy @flows_since_cleaning[end..])
    }
  }

  none
}

fn Model.observe(edit self, sample: Sample) -> Outcome {
  gauges = [sample.feed_pressure, sample.concentrate_pressure, sample.permeate_pressure]
  is_wild = sample.permeate_flow.abs() > @settings.greatest_flow
    or gauges.any(gauge => gauge.abs() > @settings.greatest_pressure)
  if is_wild { return :rejected(:beyond_greatest) }

  pressure = 0.5 * sample.feed_pressure
    + 0.5 * sample.concentrate_pressure
    - (sample.permeate_pressure + @settings.osmotic_pressure)

  if pressure <= 0.0 { return :rejected(:no_driving_pressure) }
  if pressure < @settings.least_driving_pressure { return :rejected(:below_least_driving_pressure) }
  if sample.celsius < 0.0 or sample.celsius > 45.0 { return :rejected(:temperature_outside_table) }
  flow_at_25 = sample.permeate_flow * factor_to_25(sample.celsius)
  flow =
    flow_at_25 / factor_to_25(@settings.reference_celsius) * @settings.reference_pressure / pressure

  @flows_since_cleaning.push(Flow {
    measured: sample.permeate_flow,
    normalized: flow,
    settings: @settings,
  })

  outcome = @judge(flow)
  @requests.push(outcome is :cleaning_request(_))
  @had_baseline.push(@baseline_and_rest() is not none)
  outcome
}

fn Model.judge(self, flow: F64) -> Outcome {
  (baseline, rest) = @baseline_and_rest() else return :learning(flow)
  if rest.is_empty() { return :learning(flow) }
  limit = baseline * @settings.trip_fraction
  if flow >= limit { return :normal(flow) }

  // Each sample ends the run before it, unless that's all low by its own fraction.
  var run = List<F64>()
  for later in rest {
    its_limit = baseline * later.settings.trip_fraction
    if run.any(earlier => earlier >= its_limit) { run.clear() }
    if later.normalized < its_limit { run.push(later.normalized) } else { run.clear() }
  }

  is_in_window = @requests.last_items(@settings.hysteresis_samples).has(true)
  if run.size >= @settings.sustained_samples and not is_in_window {
    :cleaning_request(flow)
  } else {
    :low(flow)
  }
}

fn Model.is_baseline_overdue(self) -> Bool {
  latest = @had_baseline.reversed()
  since_baseline = latest.find(true) else latest.size
  @baseline_and_rest() is none
    and since_baseline >= @settings.baseline_samples + @settings.sustained_samples
}

fn Model.spells(self) -> List<Spell> {
  var spells = copy @ended_spells
  if @baseline_and_rest() is some((baseline, rest)) {
    last_learned = @flows_since_cleaning[@flows_since_cleaning.size - rest.size - 1]
    recovery_fraction = last_learned.settings.recovery_fraction
    spells.push(Spell { baseline, recovery_fraction, compared: rest.size })
  }

  spells
}

fn Model.clean(edit self) {
  @ended_spells = @spells()
  @flows_since_cleaning.clear()
}

fn Model.adjust(edit self, chosen: AlarmSettings) {
  @settings.trip_fraction = chosen.trip_fraction
  @settings.sustained_samples = chosen.sustained_samples
  @settings.hysteresis_samples = chosen.hysteresis_samples
  @settings.recovery_fraction = chosen.recovery_fraction
  @settings.replacement_fraction = chosen.replacement_fraction
}

fn Model.original(self) -> F64? { @entered_original else @spells().first()?.baseline }

// Returns every report since the last replacement, oldest first.
fn Model.reports(self) -> List<Report> {
  spells = @spells()
  original = @original() else return []
  var made = List<Report>(), mark_from = 0
  for number in 1..spells.size {
    (baseline, mark) = (spells[number].baseline, spells[mark_from].baseline)
    is_poor = baseline < spells[number].recovery_fraction * mark
    run = spells[number - 1].compared
    made.push(Report { number, baseline, share: baseline / original, mark, is_poor, run })
    poor_against_mark = made[mark_from..].count(report => report.is_poor)
    if not (is_poor and poor_against_mark == 1) { mark_from = number }
  }

  made
}

fn Model.is_replacement_advised(self) -> Bool {
  @reports().last_items(2).count(report => report.share < @settings.replacement_fraction) == 2
}

fn expect_same_wear(monitor: Monitor, model: Model) {
  expect match (monitor.original_flow(), model.original()) {
    (some(found), some(original)) => found.is_near(original, 1e-9)
    (none, none) => true
    else => false
  }

  expect monitor.is_replacement_advised() == model.is_replacement_advised()
  (held, latest) = (reports(monitor), model.reports().last_items(8).reversed())
  expect held.size == latest.size
  for age, found in held {
    Report { number, baseline, share, mark, is_poor, run } = latest[age]
    expect found.number == number and found.is_poor == is_poor and found.run == run
    expect found.baseline.is_near(baseline, 1e-9) and found.mark.is_near(mark, 1e-9)
    expect found.share.is_near(share, 1e-9)
  }
}

fn agree(a: Outcome, b: Outcome) -> Bool {
  match (a, b) {
    (:learning(x), :learning(y)) | (:normal(x), :normal(y)) => x.is_near(y, 1e-9)
    (:low(x), :low(y)) | (:cleaning_request(x), :cleaning_request(y)) => x.is_near(y, 1e-9)
    else => a == b
  }
}

// At least one in five is rejected, and a few have no flow or a reversed one.
fn random_sample(edit rng: random.Rng) -> Sample {
  Sample {
    feed_pressure: F64(10 + rng.below(6)),
    concentrate_pressure: F64(8 + rng.below(4)),
    permeate_pressure: F64(if rng.below(6) == 0 { 8 + rng.below(6) } else { rng.below(2) }),
    permeate_flow: if rng.below(20) == 0 { 0.0 } else { rng.float() * 50.0 - 2.0 },
    celsius: rng.float() * 49.0 - 2.0,
  }
}

// Each value has an even chance of staying as it is.
fn random_adjustment(edit rng: random.Rng, in_use: AlarmSettings) -> AlarmSettings {
  var chosen = in_use
  if rng.below(2) == 0 { chosen.trip_fraction = 0.5 + rng.float() / 2.0 }
  if rng.below(2) == 0 { chosen.sustained_samples = 1 + rng.below(4) }
  if rng.below(2) == 0 { chosen.hysteresis_samples = rng.below(12) }
  if rng.below(2) == 0 { chosen.recovery_fraction = rng.float() }
  if rng.below(2) == 0 { chosen.replacement_fraction = rng.float() }
  chosen
}

test "the monitor agrees with a plain version over a long history" (seed: u32) {
  var rng = random.new(seed)
  (greatest_flow, greatest_pressure) =
    each((F64.infinity(), F64.infinity()), (30.0 + rng.float() * 20.0, F64(12 + rng.below(4))))
  settings = Settings {
    reference_pressure: 5.0 + rng.float() * 10.0,
    reference_celsius: rng.float() * 45.0,
    osmotic_pressure: F64(rng.below(3)),
    least_driving_pressure: each(0.0, F64(1 + rng.below(8))),
    greatest_flow,
    greatest_pressure,
    baseline_samples: 1 + rng.below(4),
    least_baseline_flow: each(0.0, rng.float() * 30.0),
    trip_fraction: 0.5 + rng.float() / 2.0,
    sustained_samples: 1 + rng.below(4),
    hysteresis_samples: rng.below(12),
    recovery_fraction: rng.float(),
    replacement_fraction: rng.float(),
  }

  // Frequent cleanings make more reports than are kept, and cut baselines short.
  cleaning_odds = each(30, 8)
  is_adjusted = each(false, true)

  var monitor = Monitor.new(settings), model = Model { settings }
  for _ in 0..300 {
    // The plain version knows nothing of restarts.
    if rng.below(10) == 0 { monitor = restored(monitor.save()) }

    if rng.below(150) == 0 {
      original = 1.0 + rng.float() * 80.0
      monitor.enter_original_flow(original)
      model.entered_original = original
    }

    if is_adjusted and rng.below(3) == 0 {
      chosen = random_adjustment(edit rng, monitor.alarm_settings())
      monitor.adjust(chosen)
      model.adjust(chosen)
    }

    if rng.below(200) == 0 {
      monitor.acknowledge_replacement()
      model = Model {
        settings: model.settings,
        requests: model.requests,
        had_baseline: model.had_baseline,
      }
    } else if rng.below(cleaning_odds) == 0 {
      monitor.acknowledge_cleaning()
      model.clean()
    } else {
      sample = random_sample(edit rng)
      expect agree(monitor.observe(sample), model.observe(sample))
    }

    expect monitor.needs_cleaning
      == model.requests.last_items(model.flows_since_cleaning.size).has(true)

    expect match (monitor.baseline_flow(), model.baseline_and_rest()) {
      (some(found), some((mean, _))) => found.is_near(mean, 1e-9)
      (none, none) => true
      else => false
    }

    expect monitor.is_baseline_overdue() == model.is_baseline_overdue()
    expect_same_wear(monitor, model)
  }
}

test "the monitor agrees with the plain version at each tenth of a degree" {
  for tenths in 0..=450 {
    var monitor = Monitor.new(required_only), model = Model { settings: required_only }
    sample = Sample { ..running(40.0), celsius: F64(tenths) / 10.0 }
    expect agree(monitor.observe(sample), model.observe(sample))
  }
}
