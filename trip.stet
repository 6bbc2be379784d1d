// Decides which samples are low, and when a run of them raises a cleaning request. It only sees
// accepted samples.

import bytes { Bytes }
import ./count { Count, one_more }

pub type Verdict = normal | low | request

// What it remembers of the samples doesn't depend on its settings, so those can change at any time.
pub type Trip {
  pub readonly sustained_samples: Int,
  pub readonly hysteresis_samples: Int,

  // How many samples in a row have been low.
  pub readonly low_run: Count,

  // The highest of their flows, or 0 if none is above that.
  pub readonly highest_low: F64,

  // How many samples have passed since the last request. Before the first, it's the largest Int,
  // which no window exceeds.
  pub readonly since_request: Count,
} where sustained_samples >= 1, hysteresis_samples >= 0, 0.0 <= highest_low < F64.infinity()

pub Trip is Bytes

pub fn Trip.new(sustained_samples: Int, hysteresis_samples: Int) -> Trip {
  require sustained_samples >= 1, hysteresis_samples >= 0

  Trip {
    sustained_samples,
    hysteresis_samples,
    low_run: 0,
    highest_low: 0.0,
    since_request: Int.max_value(),
  }
}

// Carries on from what an earlier format of save remembered.
pub fn Trip.resume(edit self, low_run: Count, highest_low: F64, since_request: Count) {
  require 0.0 <= highest_low < F64.infinity()

  @low_run = low_run
  @highest_low = highest_low
  @since_request = since_request
}

pub fn Trip.adjust(edit self, sustained_samples: Int, hysteresis_samples: Int) {
  require sustained_samples >= 1, hysteresis_samples >= 0

  @sustained_samples = sustained_samples
  @hysteresis_samples = hysteresis_samples
}

// Compares a sample's flow with the limit that's now in use, and counts it.
pub fn Trip.judge(edit self, flow: F64, limit: F64) -> Verdict {
  proved require flow.is_finite()
  spec earlier_run = if is_low(old @highest_low, limit) { old @low_run } else { 0 }

  claim (result is :request)
    == (is_low(flow, limit)
      and earlier_run + 1 >= @sustained_samples
      and old @since_request >= @hysteresis_samples)

  if not is_low(flow, limit) {
    @count_not_low()
    return :normal
  }

  // The limit may have been lowered since the last sample. Flows that it now allows mustn't help to
  // raise a request.
  if not is_low(@highest_low, limit) { @forget_low_run() }

  @low_run = one_more(@low_run)
  @highest_low = if flow > @highest_low { flow } else { @highest_low }
  is_due = @low_run >= @sustained_samples and @since_request >= @hysteresis_samples
  @since_request = if is_due { 0 } else { one_more(@since_request) }
  if is_due { :request } else { :low }
}

// A tiny fraction of a tiny baseline rounds to zero, and no flow at all still has to be low.
fn is_low(flow: F64, limit: F64) -> Bool { flow < limit or flow <= 0.0 }

// Counts a sample that's normal, or has no baseline to be compared with. It uses up the window.
pub fn Trip.count_not_low(edit self) {
  @forget_low_run()
  @since_request = one_more(@since_request)
}

// The window keeps running, so that a cleaning can't bring two requests closer together.
pub fn Trip.forget_low_run(edit self) {
  @low_run = 0
  @highest_low = 0.0
}
