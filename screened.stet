// Averages only those of an interval's readings that a monitor would accept as samples.

import ./normalizer { Normalizer }
import ./sample { Interval, Sample }

pub data Average {
  sample: Sample?,  // It's none if no reading was kept.
  left_out: Int,    // How many of the interval's readings the monitor would have rejected.
}

pub type ScreenedInterval {
  // The rules in proved.stet read these.
  internal readonly normalizer: Normalizer,
  internal readonly kept: Interval,
  internal readonly left_out: Int,
} where left_out >= 0

internal fn ScreenedInterval.new(normalizer: Normalizer) -> ScreenedInterval {
  ScreenedInterval { normalizer, kept: Interval.new(), left_out: 0 }
}

pub fn ScreenedInterval.add(edit self, reading: Sample) {
  claim never allocates
  claim never frees
  claim never panics
  claim terminates

  _ = @normalizer.flow(reading) catch _ {
    // Like an Interval's count, this stops rather than overflow.
    if @left_out < Int.max_value() { @left_out += 1 }
    return
  }

  @kept.add(reading)
}

// Returns this interval's average, and starts the next.
pub fn ScreenedInterval.finish(edit self) -> Average {
  claim never allocates
  claim never frees
  claim never panics
  claim terminates
  claim identical(self, ScreenedInterval.new(old @normalizer))

  // Readings that each have enough driving pressure never make a sample that has too little.
  claim if result.sample is some(sample) {
    not (@normalizer.net_pressure(sample) < @normalizer.least_driving_pressure)
  }

  var ended = replace(edit self, ScreenedInterval.new(@normalizer))
  Average { sample: ended.kept.finish(), left_out: ended.left_out }
}
