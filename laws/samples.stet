// Which samples are rejected, and what a screened interval makes of its readings. The spec
// functions here restate code in screened.stet, and have to stay apart from it.

part of proved

// Whatever came before it, a sample that's beyond a greatest, without enough driving pressure or
// outside the table is rejected. Any other that a real skid could give is accepted, however little
// its flow, and normalized by the same settings.
pub fn only_bad_samples_are_rejected(start: Monitor, events: [Event], sample: Sample) -> Outcome {
  spec pressure = start.normalizer.net_pressure(sample)
  spec is_enough = pressure >= start.normalizer.least_driving_pressure
  spec is_in_table = 0.0 <= sample.celsius <= 45.0
  spec is_good = is_enough and is_in_table and start.normalizer.is_within_greatests(sample)
  spec is_realistic = sample.feed_pressure.abs() <= 1e12
    and sample.concentrate_pressure.abs() <= 1e12
    and sample.permeate_pressure.abs() <= 1e12
    and sample.permeate_flow.abs() <= 1e12
    and start.normalizer.osmotic_pressure <= 1e12
    and start.normalizer.reference_pressure <= 1e12

  // Any nearer to zero, and it can't be told from rounding.
  spec is_clear_of_zero = pressure >= 1e-12
    and pressure > 1e-6 * sample.feed_pressure.abs()
    and pressure > 1e-6 * sample.concentrate_pressure.abs()
    and pressure > 1e-6 * sample.permeate_pressure.abs()
    and pressure > 1e-6 * min(start.normalizer.reference_pressure, 1e5)

  claim succeeds
  claim if succeeds and not (pressure > 0.0 and is_good) { result is :rejected(_) }

  claim if succeeds and is_clear_of_zero and is_good and is_realistic { result is not :rejected(_) }

  claim if succeeds
      and result is :learning(flow) | :normal(flow) | :low(flow) | :cleaning_request(flow) {
    start.normalizer.normalizes(sample, flow)
  }

  var monitor = start
  for event in events {
    invariant identical(monitor.normalizer, start.normalizer)

    _ = apply(edit monitor, event)
  }

  monitor.observe(sample)
}

// What the gauges show, in millionths of their unit, so that the sums are exact. The range is 100
// bar in pascals.
pub type Millionths = Int where -10_000_000_000_000 <= it <= 10_000_000_000_000

pub data Gauges {
  feed: Millionths,
  concentrate: Millionths,
  permeate: Millionths,
  osmotic: Millionths,
}

// The F64 that's nearest to what a gauge shows is well within this.
spec fn stands_for(pressure: F64, shown: Millionths) -> Bool {
  (pressure - F64(shown) / 1e6).abs() <= 1e-8
}

// If the gauges show no driving pressure, rounding never makes it seem that there's some.
pub fn rounding_makes_no_pressure(start: Monitor, gauges: Gauges, sample: Sample) -> Outcome {
  spec is_stopped = gauges.feed + gauges.concentrate <= 2 * (gauges.permeate + gauges.osmotic)
  spec is_as_shown = stands_for(sample.feed_pressure, gauges.feed)
    and stands_for(sample.concentrate_pressure, gauges.concentrate)
    and stands_for(sample.permeate_pressure, gauges.permeate)
    and stands_for(start.normalizer.osmotic_pressure, gauges.osmotic)

  claim if is_stopped and is_as_shown and start.normalizer.reference_pressure >= 0.1 {
    result is :rejected(_)
  }

  prove if is_stopped and is_as_shown { start.normalizer.net_pressure(sample) <= 9e-8 }
  var monitor = start
  monitor.observe(sample)
}

spec fn no_farther_than(greatest: F64, value: F64) -> F64 {
  if greatest < value < F64.infinity() { return greatest }
  if -F64.infinity() < value < -greatest { -greatest } else { value }
}

// The sample that's due from readings with this plain mean. A field that's finite but beyond its
// greatest is at the greatest instead. If the pressures are then below the least, they're the last
// reading's.
spec fn screened_sample(limits: Normalizer, plain: Sample, last: Sample) -> Sample {
  mean = Sample {
    feed_pressure: no_farther_than(limits.greatest_pressure, plain.feed_pressure),
    concentrate_pressure: no_farther_than(limits.greatest_pressure, plain.concentrate_pressure),
    permeate_pressure: no_farther_than(limits.greatest_pressure, plain.permeate_pressure),
    permeate_flow: no_farther_than(limits.greatest_flow, plain.permeate_flow),
    celsius: plain.celsius,
  }

  if not (limits.net_pressure(mean) < limits.least_driving_pressure) { return mean }
  Sample { ..last, permeate_flow: mean.permeate_flow, celsius: mean.celsius }
}

// Gives each reading both to a monitor and to its screened interval, whose sample is then made only
// from those that the monitor accepted, and which has counted the others.
pub fn only_accepted_readings_are_averaged(start: Monitor, events: [Event]) -> ProofOnly<Bool> {
  claim succeeds and result

  var monitor = start, screened = start.screened_interval()
  var accepted = Interval.new(), last: Sample? = none, rejected = 0
  for at, event in events {
    invariant identical(monitor.normalizer, start.normalizer)
    invariant identical(screened.kept, accepted) and screened.left_out == rejected <= at
    invariant identical(screened.latest_kept, last) and (last is none) == (accepted.count == 0)

    outcome = apply(edit monitor, event)
    :sample(reading) = event else continue
    screened.add(reading)
    if outcome is some(:rejected(_)) {
      rejected += 1
    } else {
      accepted.add(reading)
      last = reading
    }
  }

  (average, plain) = (screened.finish(), accepted.finish())
  proof_only(
    average.left_out == rejected and match (plain, last) {
      (some(mean), some(reading)) =>
        identical(average.sample, some(screened_sample(start.normalizer, mean, reading)))
      else => identical(average.sample, plain)
    }
  )
}

// Whatever came before it, a reading beyond a greatest that was chosen leaves the monitor just as
// it was, and a screened interval's sample too. So it can't affect a baseline or a request.
pub fn wild_readings_change_nothing(
  chosen: Settings,
  events: [Event],
  reading: Sample,
) -> ProofOnly<Bool> {
  claim succeeds and result

  is_wild = reading.permeate_flow.abs() > chosen.greatest_flow
    or reading.feed_pressure.abs() > chosen.greatest_pressure
    or reading.concentrate_pressure.abs() > chosen.greatest_pressure
    or reading.permeate_pressure.abs() > chosen.greatest_pressure
  if not is_wild { return proof_only(true) }

  var monitor = Monitor.new(chosen) catch _ { return proof_only(true) }
  var screened = monitor.screened_interval()
  for event in events {
    invariant monitor.normalizer.follows(chosen) and screened.normalizer.follows(chosen)

    _ = apply(edit monitor, event)
    if event is :sample(earlier) { screened.add(earlier) }
  }

  var given = copy monitor, added_to = copy screened
  outcome = given.observe(reading)
  added_to.add(reading)
  (with_it, without_it) = (added_to.finish().sample, screened.finish().sample)
  proof_only(
    outcome is :rejected(_) and identical(given, monitor) and identical(with_it, without_it)
  )
}
