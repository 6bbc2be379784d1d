// A skid's readings, and their average over an interval.

import ./count { Count, one_more }

// The three pressures share one unit, such as bar or psi, and the flow may be in any.
pub data Sample {
  feed_pressure: F64,
  concentrate_pressure: F64,
  permeate_pressure: F64,
  permeate_flow: F64,
  celsius: F64,
}

pub Sample is vector

pub fn Sample.is_finite(self) -> Bool {
  @feed_pressure.is_finite()
    and @concentrate_pressure.is_finite()
    and @permeate_pressure.is_finite()
    and @permeate_flow.is_finite()
    and @celsius.is_finite()
}

const zero = Sample {
  feed_pressure: 0.0,
  concentrate_pressure: 0.0,
  permeate_pressure: 0.0,
  permeate_flow: 0.0,
  celsius: 0.0,
}

// Averages readings into one sample, for a controller that reads its sensors several times in an
// interval.
pub type Interval { sum: Sample, internal readonly count: Count }

pub fn Interval.new() -> Interval {
  claim never panics
  claim result.count == 0
  claim result.sum == Sample {
    feed_pressure: 0.0,
    concentrate_pressure: 0.0,
    permeate_pressure: 0.0,
    permeate_flow: 0.0,
    celsius: 0.0,
  }

  Interval { sum: zero, count: 0 }
}

// A reading that's NaN or infinite carries through to the mean, so that it doesn't go unnoticed.
pub fn Interval.add(edit self, reading: Sample) {
  claim never allocates
  claim never frees
  claim never panics
  claim terminates
  claim identical(@sum, old @sum + reading) and @count == min(old @count + 1, Int.max_value())

  @sum += reading

  // By the time that the count stops, one more is far too little to change it as an F64.
  @count = one_more(@count)
}

// Returns the mean of each field, or none if there were no readings, and starts the next interval.
pub fn Interval.finish(edit self) -> Sample? {
  claim never allocates
  claim never frees
  claim never panics
  claim terminates
  claim (result is none) == (old @count == 0)
  claim if result is some(mean) { identical(mean, old @sum / F64(old @count)) }
  claim identical(self, Interval.new())

  ended = replace(edit self, Interval.new())
  if ended.count == 0 { none } else { ended.sum / F64(ended.count) }
}
