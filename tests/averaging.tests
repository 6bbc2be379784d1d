// Readings that mean nothing mustn't get into an interval's sample.

import skidflow { Interval, Sample }
import ../fixtures { gauged, running }

const good = running(40.0)
const stopped = gauged(0.0, 0.0, 0.0, 0.0)

fn average(readings: [Sample]) -> Sample? {
  var interval = Interval.new()
  for reading in readings { interval.add(reading) }
  interval.finish()
}

test "a skid that ran for part of the interval shows the flow that it ran at" {
  expect average(List.filled(11, good) + List.filled(49, stopped)) == good
}

test "one faulty reading doesn't spoil the rest" {
  faulty = each(Sample { ..good, celsius: 850.0 }, running(F64.nan()))
  expect average(List.filled(59, good) + [faulty]) == good
}
