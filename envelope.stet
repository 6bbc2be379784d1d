// Wraps a saved monitor's bytes, so that damage to them is noticed. A save is the marker, its own
// size in 8 bytes, the contents, and the CRC-32 of all that in 4 bytes. Numbers are little-endian.

import crc

// A save in the first format (formats.stet) is bare contents, which always start with these bytes.
// The marker differs in each of them, so that damage doesn't turn a save into one that has no
// checksum to test.
const first_format_start: [u8; 4] = [0x85, 0x1d, 0x05, 0x43]
const marker: [u8; 4] = ['S', 'K', 'F', '2']

const header_size = marker.size + 8
const checksum_size = 4

pub fn wrap(contents: [u8]) -> List<u8> {
  claim is_intact(result) and result[header_size..result.size - checksum_size] == contents

  var saved = List<u8>()
  saved.extend(marker)
  saved.put_le64(u64(header_size + contents.size + checksum_size))
  saved.extend(contents)
  saved.put_le32(crc.crc32(0, saved))
  saved
}

// Returns none if the save is damaged. One in the first format is its own contents.
pub fn unwrap(saved: [u8]) -> [u8]? {
  if saved.starts_with(first_format_start) { return saved }
  if not is_intact(saved) { return none }
  saved[header_size..saved.size - checksum_size]
}

pub fn is_intact(saved: [u8]) -> Bool {
  end = saved.size - checksum_size
  end >= header_size
    and saved.starts_with(marker)
    and saved.le64(marker.size) == u64(saved.size)
    and saved.le32(end) == crc.crc32(0, saved[..end])
}

pub proof fn a_changed_byte_shows(saved: [u8], at: Int, byte: u8) {
  require is_intact(saved), 0 <= at < saved.size, byte != saved[at]
  claim unwrap(saved.with_item_at(at, byte)) is none

  damaged = saved.with_item_at(at, byte)
  end = saved.size - checksum_size

  // The marker keeps it from passing for the first format, and the CRC from passing for any other.
  prove not damaged.starts_with(first_format_start)
  if at < end { crc.crc32_shows_change(0, saved[..end], at, byte) }
}
