// Learns the normalized flow of clean membranes, as the mean of the first samples after a cleaning.

import bytes { Bytes }

pub type Baseline { pub readonly needed: Int, pub readonly learned: Int, pub readonly mean: F64 }
  where needed >= 1, 0 <= learned <= needed
  // Nothing is low beside a baseline of zero or NaN, so fouling would go unseen. A saved baseline
  // that breaks this is refused when it's read.
  claim if @learned == 0 { @mean == 0.0 } else { 0.0 < @mean < F64.infinity() }

pub Baseline is Bytes

pub fn Baseline.new(needed: Int) -> Baseline {
  require needed >= 1

  Baseline { needed, learned: 0, mean: 0.0 }
}

// Returns none until enough samples have been learned.
pub fn Baseline.flow(self) -> F64? {
  if @learned == @needed { @mean } else { none }
}

pub fn Baseline.learn(edit self, flow: F64) {
  require @learned < @needed
  proved require flow.is_finite()
  claim if flow <= 0.0 {
    identical(self, old self)
  } else if old @learned == 0 {
    @mean == flow
  } else {
    old @mean <= @mean <= flow or flow <= @mean <= old @mean
  }

  // A skid may be pressurized before its permeate valve opens. A baseline that took in those
  // samples would be too low, and would hide fouling until the next cleaning.
  if flow <= 0.0 { return }

  // Unlike a sum, a running mean can't overflow.
  @learned += 1
  mean = @mean + (flow - @mean) / F64(@learned)

  // The new mean already lies between the old one and the flow. The clamp lets the prover see that
  // for the largest and smallest floats, whose rounding it can't follow.
  @mean = mean.clamp(min(@mean, flow), max(@mean, flow))
}
