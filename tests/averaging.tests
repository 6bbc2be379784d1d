// Readings that mean nothing mustn't get into an interval's sample.

import skidflow { Average, Monitor, Sample }
import ../fixtures { brackish, gauged, running }

const good = running(40.0)
const stopped = gauged(0.0, 0.0, 0.0, 0.0)

fn average(readings: [Sample]) -> Average {
  var interval = Monitor.new(brackish).screened_interval()
  for reading in readings { interval.add(reading) }
  interval.finish()
}

test "a skid that ran for part of the interval shows the flow that it ran at" {
  expect average(List.filled(11, good) + List.filled(49, stopped))
    == Average { sample: good, left_out: 49 }
}

test "one faulty reading doesn't spoil the rest" {
  faulty = each(Sample { ..good, celsius: 850.0 }, running(F64.nan()))
  expect average(List.filled(59, good) + [faulty]) == Average { sample: good, left_out: 1 }
}
