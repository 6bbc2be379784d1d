// A save has to fit the storage that's set aside for it. formats.tests has the largest one.

import skidflow { AlarmSettings, Monitor, greatest_save_size }
import ../../fixtures { running, starting_alarms, with_greatests }
import ../steps { clean_to, learn, outcomes, overdue, restored }

test "today's saves have a known size and checksum" {
  var monitor = Monitor.new(with_greatests)
  expect monitor.save().size == 220
  learn(edit monitor, 40.0)
  clean_to(edit monitor, [30.0])
  expect outcomes(edit monitor, [20.0, 20.0]) == "L!"
  saved = monitor.save()
  expect saved.size == 259 and saved.last_items(4) == [114, 57, 104, 131]
}

test "a save still fits its storage after many cleanings, and comes back from it" {
  var monitor = Monitor.new(with_greatests)
  expect monitor.save().size <= greatest_save_size
  learn(edit monitor, 40.0)
  for _ in 0..200 {
    clean_to(edit monitor, [39.0])
    _ = outcomes(edit monitor, [39.0; 200])
  }

  most = Int.max_value()
  monitor.adjust(AlarmSettings {
    ..starting_alarms,
    sustained_samples: most,
    hysteresis_samples: most,
  })

  expect monitor.save().size <= greatest_save_size

  monitor.adjust(starting_alarms)
  monitor.acknowledge_cleaning()
  expect overdue(edit monitor, [9.0; 3]) == "..."
  saved = monitor.save()
  var storage: [u8; greatest_save_size] = [0; greatest_save_size]
  for at, byte in saved { storage[at] = byte }
  expect Monitor.restore(storage) is none
  monitor = restored(storage[..saved.size])
  expect monitor.observe(running(100.1)) == :rejected(:beyond_greatest)
  expect overdue(edit monitor, [9.0]) == "O"
}
