// Averages only those of an interval's readings that a monitor would accept as samples.

import ./count { Count, one_more }
import ./normalizer { Normalizer }
import ./sample { Interval, Sample }

pub data Average {
  sample: Sample?,  // It's none if no reading was kept.
  left_out: Int,    // How many of the interval's readings the monitor would have rejected.
}

pub type ScreenedInterval {
  // The rules in proved.stet read these.
  internal readonly normalizer: Normalizer,
  internal readonly kept: Interval,
  internal readonly latest_kept: Sample?,
  internal readonly left_out: Count,
}
  claim if @latest_kept is some(reading) {
    not (@normalizer.net_pressure(reading) < @normalizer.least_driving_pressure)
      and @normalizer.is_within_greatests(reading)
  }

internal fn ScreenedInterval.new(normalizer: Normalizer) -> ScreenedInterval {
  ScreenedInterval { normalizer, kept: Interval.new(), latest_kept: none, left_out: 0 }
}

pub fn ScreenedInterval.add(edit self, reading: Sample) {
  claim never allocates
  claim never frees
  claim never panics
  claim terminates

  _ = @normalizer.flow(reading) catch _ {
    @left_out = one_more(@left_out)
    return
  }

  @kept.add(reading)
  @latest_kept = reading
}

// Returns this interval's average, and starts the next.
pub fn ScreenedInterval.finish(edit self) -> Average {
  claim never allocates
  claim never frees
  claim never panics
  claim terminates
  claim identical(self, ScreenedInterval.new(old @normalizer))

  // Readings that each have enough driving pressure never make a sample that has too little.
  claim if result.sample is some(sample) {
    not (@normalizer.net_pressure(sample) < @normalizer.least_driving_pressure)
  }

  // Nor do readings within the greatests make one that's rejected for being beyond them.
  claim if result.sample is some(sample) { @normalizer.flow(sample) never fails :beyond_greatest }

  var ended = replace(edit self, ScreenedInterval.new(@normalizer))
  left_out = ended.left_out
  (some(mean), some(latest)) = (ended.kept.finish(), ended.latest_kept)
    else return Average { sample: none, left_out }

  // Rounding can take a mean past a limit that all of its readings kept to.
  Average { sample: @with_least_pressure(@within_greatests(mean), latest), left_out }
}

// If the readings are all at a greatest, their mean can round to just beyond it.
fn ScreenedInterval.within_greatests(self, mean: Sample) -> Sample {
  Sample {
    feed_pressure: held_within(mean.feed_pressure, @normalizer.greatest_pressure),
    concentrate_pressure: held_within(mean.concentrate_pressure, @normalizer.greatest_pressure),
    permeate_pressure: held_within(mean.permeate_pressure, @normalizer.greatest_pressure),
    permeate_flow: held_within(mean.permeate_flow, @normalizer.greatest_flow),
    celsius: mean.celsius,
  }
}

// A mean whose sum overflowed says nothing of its readings, so it's left for the monitor to reject.
fn held_within(mean: F64, greatest: F64) -> F64 {
  if mean.is_finite() { mean.clamp(-greatest, greatest) } else { mean }
}

// If the readings are all at the least driving pressure, their mean can round to just below it, and
// the monitor would never see this skid. Any one of them then has the right pressures.
fn ScreenedInterval.with_least_pressure(self, mean: Sample, reading: Sample) -> Sample {
  if @normalizer.driving_pressure(mean) < @normalizer.least_driving_pressure {
    Sample { ..reading, permeate_flow: mean.permeate_flow, celsius: mean.celsius }
  } else {
    mean
  }
}
