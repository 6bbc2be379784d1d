const first = Sample {
  feed_pressure: 14.0,
  concentrate_pressure: 12.0,
  permeate_pressure: 1.0,
  permeate_flow: 40.0,
  celsius: 20.0,
}

const second = Sample {
  feed_pressure: 16.0,
  concentrate_pressure: 13.0,
  permeate_pressure: 0.5,
  permeate_flow: 50.0,
  celsius: 23.0,
}

test "each field is averaged by itself" {
  var interval = Interval.new()
  interval.add(first)
  interval.add(second)
  expect interval.finish() == Sample {
    feed_pressure: 15.0,
    concentrate_pressure: 12.5,
    permeate_pressure: 0.75,
    permeate_flow: 45.0,
    celsius: 21.5,
  }
}

test "an interval with no readings has no sample" {
  var interval = Interval.new()
  expect interval.finish() is none
}

test "a broken reading spoils its own interval, and not the next" {
  var interval = Interval.new()
  interval.add(Sample { ..first, permeate_flow: F64.nan() })
  interval.add(first)
  expect interval.finish() is some(mean) and mean.permeate_flow.is_nan()
  interval.add(second)
  expect interval.finish() == second
}

test "the largest count doesn't overflow, or hide a broken reading" {
  var interval = Interval { sum: first * F64(Int.max_value()), count: Int.max_value() }
  var broken = copy interval
  interval.add(first)
  expect interval.finish() == first
  broken.add(Sample { ..first, celsius: F64.nan() })
  expect broken.finish() is some(mean) and mean.celsius.is_nan()
}

test "the mean matches one that's added up in integers" (flows: List<i16>) {
  var interval = Interval.new(), total = 0
  for flow in flows {
    interval.add(Sample { ..first, permeate_flow: F64(flow) })
    total += flow
  }

  expected: Sample? = if flows.is_empty() {
    none
  } else {
    Sample { ..first, permeate_flow: F64(total) / F64(flows.size) }
  }

  expect interval.finish() == expected
}
