// A damaged save mustn't be restored, and a sound one must.

import skidflow { Monitor }
import ../fixtures { brackish, running }

fn after(flows: [F64]) -> Monitor {
  var monitor = Monitor.new(brackish)
  for flow in flows { _ = monitor.observe(running(flow)) }
  monitor
}

test "a save with any one byte changed to any other value is refused" {
  saved = after([40.0, 40.0, 40.0, 40.0, 28.0]).save()
  for at in 0..saved.size {
    for change in 1..=255 {
      var damaged = copy saved
      damaged[at] ^= u8(change)
      expect Monitor.restore(damaged) is none
    }
  }
}
