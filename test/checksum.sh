#!/bin/sh
# A controller can't write a save that has no checksum.
set -eu
. test/shared/importer.sh

cat > src/main.stet <<'END'
import bytes
import plant/skidflow { Monitor }

pub fn unchecked(monitor: Monitor) -> List<u8> { bytes.encode(monitor) }
fn main() {}
END
if stet check > refused.txt 2>&1; then exit 1; fi
grep -q 'private to its module' refused.txt
