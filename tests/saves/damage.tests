// A damaged save mustn't be restored.

import skidflow { Monitor }
import ./archive
import ./fresh { save_with_a_report, save_with_one_low }

test "a save with any one byte changed to any other value is refused" {
  saved = each(save_with_one_low(), save_with_a_report())
  for at in 0..saved.size {
    for change in 1..=255 {
      var damaged = copy saved
      damaged[at] ^= u8(change)
      expect Monitor.restore(damaged) is none
    }
  }
}

test "a save that's cut short at either end is refused" {
  saved = each(save_with_one_low(), save_with_a_report())
  for size in 0..saved.size {
    expect Monitor.restore(saved.first_items(size)) is none
    expect Monitor.restore(saved.last_items(size)) is none
  }
}

test "a save with any byte added anywhere is refused" {
  saved = each(save_with_one_low(), save_with_a_report())
  for at in 0..=saved.size {
    for byte in 0..=255 {
      var damaged = copy saved
      damaged.insert(at, u8(byte))
      expect Monitor.restore(damaged) is none
    }
  }
}

test "a save that's written partway over one in the first format is refused" {
  (before, saved) = (archive.first_format_requested, save_with_one_low())
  for size in 1..before.size {
    expect Monitor.restore(concat([saved[..size], before[size..]])) is none
  }
}
