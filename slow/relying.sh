#!/bin/sh
# A program's own claims can rely on the package's. It then proves those again, without the
# package's saved proofs and with less taken for granted, so that they pass here isn't enough.
. test/support/importer.sh

cat > src/hours.stet <<'END'
import local/guardbits { PackedInts }

pub fn delayed(hours: PackedInts, delays: PackedInts) -> PackedInts {
  require hours.size == delays.size

  claim every at, hour in result.values() {
    hour == min(hours.values()[at] + delays.values()[at], 23)
  }

  hours.saturating_add(delays, cap: 23)
}
END

# Between them, these rely on every call.
sed 's|^import ./guardbits|import local/guardbits|' "$package/proved.stet" > src/harms.stet

stet prove --thorough
