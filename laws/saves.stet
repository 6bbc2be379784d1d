// A save comes back exactly, and a damaged one doesn't come back.

part of proved

// A saved monitor always reads back, and is just as it was.
pub fn restored(monitor: Monitor) -> Monitor? {
  claim result is some(again) and identical(again, monitor)
  claim never panics

  Monitor.restore(monitor.save())
}

// A save never comes back with one byte changed, whether in today's format or an earlier one.
pub fn a_changed_save_is_refused(monitor: Monitor, at: Int, byte: u8) -> Bool {
  claim result

  var saved = monitor.save()
  if not (0 <= at < saved.size) or saved[at] == byte { return true }
  proof envelope.a_changed_byte_shows(saved, at, byte)
  saved[at] = byte
  Monitor.restore(saved) is none
}

// Nor does it come back if it's cut short, or has bytes added at its end.
pub fn a_resized_save_is_refused(monitor: Monitor, other: [u8]) -> Bool {
  claim result

  saved = monitor.save()
  is_cut = other.size < saved.size and saved.starts_with(other)
  is_extended = other.size > saved.size and other.starts_with(saved)
  if is_cut or is_extended { Monitor.restore(other) is none } else { true }
}
