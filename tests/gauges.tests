// Draws what a skid's gauges show, in whole steps, so that the true net driving pressure is known
// exactly. The package gets those pressures as floats, averaged by an Interval.

import random
import skidflow { Interval, Monitor, Sample, Settings }
import ../fixtures { required_only, running }

// A controller often gets its readings as F32s.
fn pressure(steps: Int, step_size: F64, is_f32: Bool) -> F64 {
  value = F64(steps) * step_size
  if is_f32 { F64(F32(value)) } else { value }
}

test "an interval is accepted exactly when its gauges show driving pressure" (seed: u32) {
  var rng = random.new(seed), interval = Interval.new()
  step_size = each(0.001, 0.01, 0.1, 6894.757)
  is_f32 = each(false, true)
  net = each(-1, 0, 1)

  // A level of 0 is a skid that's drained, whose gauges wander on both sides of zero.
  level = each(0, 1 + rng.below(8000))
  osmotic = rng.below(level + 1)
  drop = rng.below(level / 10 + 1)

  // Each gauge's noise adds up to nothing over the interval.
  var noise = [List<Int>(), List<Int>(), List<Int>()]
  for _ in 0..1 + rng.below(40) {
    for edit gauge in noise {
      (up, more) = (rng.below(4), rng.below(4))
      gauge.extend([up, more, -up - more])
    }
  }

  for at in 0..noise[0].size {
    interval.add(Sample {
      ..running(40.0),
      feed_pressure: pressure(level + drop + noise[0][at], step_size, is_f32),
      concentrate_pressure: pressure(level - drop + noise[1][at], step_size, is_f32),
      permeate_pressure: pressure(level - osmotic - net + noise[2][at], step_size, is_f32),
    })
  }

  var monitor = Monitor.new(Settings {
    ..required_only,
    reference_pressure: pressure(100 + rng.below(2000), step_size, is_f32),
    osmotic_pressure: pressure(osmotic, step_size, is_f32),
  })

  outcome = monitor.observe(interval.finish() else panic("it has readings"))
  expect if net > 0 { outcome is :learning(_) } else { outcome == :rejected(:no_driving_pressure) }
}
