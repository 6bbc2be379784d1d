// Saves that today's release writes, for the tests beside this file.

import ../../fixtures { running, with_long_baseline }
import ../steps { after_baselines, give }

pub fn save_with_one_low() -> List<u8> {
  var monitor = after_baselines([40.0], with_long_baseline)
  give(edit monitor, [28.0])
  monitor.save()
}

// It's partway through the baseline of a second try.
pub fn save_with_a_report() -> List<u8> {
  var monitor = after_baselines([40.0, 30.0])
  give(edit monitor, [30.0; 3])
  monitor.acknowledge_cleaning()
  _ = monitor.observe(running(30.0))
  monitor.save()
}
