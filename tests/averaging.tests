// Readings that mean nothing mustn't get into an interval's sample.

import random
import skidflow { Average, Monitor, Outcome, Sample }
import ../fixtures { drained, gauged, running, with_greatests, with_leasts }
import ./steps { after_baselines }

const good = running(40.0)

fn average(readings: [Sample]) -> Average {
  var interval = Monitor.new(with_leasts).screened_interval()
  for reading in readings { interval.add(reading) }
  interval.finish()
}

test "a skid that ran for part of the interval shows the flow that it ran at" {
  expect average(List.filled(11, good) + List.filled(49, drained))
    == Average { sample: good, left_out: 49 }
}

test "one faulty reading doesn't spoil the rest" {
  faulty = each(Sample { ..good, celsius: 850.0 }, running(F64.nan()))
  expect average(List.filled(59, good) + [faulty]) == Average { sample: good, left_out: 1 }
}

test "readings from a start are left out, like those from a stop" {
  readings = [gauged(3.2, 3.0, 1.0, 2.0), gauged(8.5, 7.0, 1.0, 19.0), good]
  expect average(readings) == Average { sample: good, left_out: 2 }
}

test "with none kept there's no sample, and the next interval starts afresh" {
  var interval = Monitor.new(with_leasts).screened_interval()
  for _ in 0..60 { interval.add(drained) }
  expect interval.finish() == Average { sample: none, left_out: 60 }

  // Low flow alone leaves nothing out.
  for flow in [40.0, 0.0] { interval.add(running(flow)) }
  expect interval.finish() == Average { sample: running(20.0), left_out: 0 }
  expect interval.finish() == Average { sample: none, left_out: 0 }
}

test "a sample counts in full, even if only one reading was kept" {
  var monitor = after_baselines([40.0], with_greatests), interval = monitor.screened_interval()
  for expected in [Outcome.low(20.0), :cleaning_request(20.0)] {
    for _ in 0..59 { interval.add(drained) }
    interval.add(running(20.0))
    expect interval.finish() is Average { sample: some(sample), left_out: 59 }
      and monitor.observe(sample) == expected
  }
}

// Each reading has a driving pressure of exactly 5, but their plain mean's rounds to just under it.
test "a skid that loses its flow at exactly the least driving pressure isn't missed" {
  var monitor = after_baselines([40.0], with_leasts)
  dry = gauged(8.4, 7.6, 1.0, 0.0)
  sample = average(List.filled(60, dry)).sample else panic("it kept readings")
  expect monitor.observe(sample) == :low(0.0)
  expect monitor.observe(sample) == :cleaning_request(0.0)
}

// Their gauges all show a driving pressure of 5, and their temperatures are at the table's ends.
test "readings that are only just accepted make a sample that's accepted, with their mean flow" (
  seed: u32,
) {
  var rng = random.new(seed), monitor = Monitor.new(with_leasts)
  var interval = monitor.screened_interval(), flows = List<F64>()
  celsius = each(0.0, 45.0)
  for _ in 0..1 + rng.below(60) {
    (permeate, drop, flow) = (rng.below(20), rng.below(20), F64(rng.below(40)))
    (feed, concentrate) = (70 + permeate + drop, 70 + permeate - drop)
    reading = Sample {
      ..gauged(F64(feed) / 10.0, F64(concentrate) / 10.0, F64(permeate) / 10.0, flow),
      celsius,
    }

    interval.add(reading)
    if monitor.observe(reading) is not :rejected(_) { flows.push(flow) }
  }

  // A tie in decimals can round either way, but this one is always kept.
  interval.add(Sample { ..gauged(9.0, 7.0, 1.0, 20.0), celsius })
  flows.push(20.0)
  sample = interval.finish().sample else panic("it kept a reading")
  expect sample.permeate_flow == flows.sum() / F64(flows.size) and sample.celsius == celsius
  expect monitor.observe(sample) is not :rejected(_)
}
