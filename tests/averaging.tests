// Readings that mean nothing mustn't get into an interval's sample.

import skidflow { Average, Monitor, Sample }
import ../fixtures { brackish, gauged, running }

const good = running(40.0)
const stopped = gauged(0.0, 0.0, 0.0, 0.0)

fn average(readings: [Sample]) -> Average {
  var interval = Monitor.new(brackish).screened_interval()
  for reading in readings { interval.add(reading) }
  interval.finish()
}

test "a skid that ran for part of the interval shows the flow that it ran at" {
  expect average(List.filled(11, good) + List.filled(49, stopped))
    == Average { sample: good, left_out: 49 }
}

test "one faulty reading doesn't spoil the rest" {
  faulty = each(Sample { ..good, celsius: 850.0 }, running(F64.nan()))
  expect average(List.filled(59, good) + [faulty]) == Average { sample: good, left_out: 1 }
}

test "readings from a start are left out, like those from a stop" {
  readings = [gauged(3.2, 3.0, 1.0, 2.0), gauged(8.5, 7.0, 1.0, 19.0), good]
  expect average(readings) == Average { sample: good, left_out: 2 }
}

test "with none kept there's no sample, and the next interval starts afresh" {
  var interval = Monitor.new(brackish).screened_interval()
  for _ in 0..60 { interval.add(stopped) }
  expect interval.finish() == Average { sample: none, left_out: 60 }

  // Low flow alone leaves nothing out.
  for flow in [40.0, 0.0] { interval.add(running(flow)) }
  expect interval.finish() == Average { sample: running(20.0), left_out: 0 }
  expect interval.finish() == Average { sample: none, left_out: 0 }
}

// Each reading has a driving pressure of exactly 5, but their plain mean's rounds to just under it.
test "a skid that loses its flow at exactly the least driving pressure isn't missed" {
  var monitor = Monitor.new(brackish)
  for _ in 0..4 { _ = monitor.observe(good) }
  dry = gauged(8.4, 7.6, 1.0, 0.0)
  sample = average(List.filled(60, dry)).sample else panic("it kept readings")
  expect monitor.observe(sample) == :low(0.0)
  expect monitor.observe(sample) == :cleaning_request(0.0)
}
