// Decides when a run of low samples raises a cleaning request. It only sees accepted samples.

import bytes { Bytes }

pub type Trip {
  pub readonly sustained_samples: Int,
  pub readonly hysteresis_samples: Int,

  // How many samples in a row have been low. It stops at sustained_samples, so it can't overflow.
  pub readonly low_run: Int,

  // How many more samples have to pass before there can be another request.
  pub readonly window_left: Int,
}
  where sustained_samples >= 1,
    0 <= low_run <= sustained_samples,
    0 <= window_left <= hysteresis_samples

pub Trip is Bytes

pub fn Trip.new(sustained_samples: Int, hysteresis_samples: Int) -> Trip {
  require sustained_samples >= 1, hysteresis_samples >= 0

  Trip { sustained_samples, hysteresis_samples, low_run: 0, window_left: 0 }
}

// Counts a sample, and returns whether it raises a request.
pub fn Trip.count(edit self, is_low: Bool) -> Bool {
  claim result == (is_low and old @low_run + 1 >= @sustained_samples and old @window_left == 0)

  if not is_low { @low_run = 0 } else if @low_run < @sustained_samples { @low_run += 1 }

  if @window_left > 0 {
    @window_left -= 1
    return false
  }

  if @low_run < @sustained_samples { return false }
  @window_left = @hysteresis_samples
  true
}

// The window keeps running, so that a cleaning can't bring two requests closer together.
pub fn Trip.forget_low_run(edit self) { @low_run = 0 }
