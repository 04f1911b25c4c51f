#!/bin/sh
# A program's own claims can rely on the package's. It then proves those again, without the
# package's saved proofs and with less taken for granted, so that they pass here isn't enough.
#
# This has the two claims that importers have been unable to prove before. slow/every_claim.sh relies
# on every call.
. test/support/importer.sh

cat > src/hours.stet <<'END'
import local/guardbits { PackedInts, Selection }

pub fn delayed(hours: PackedInts, delays: PackedInts) -> PackedInts {
  require hours.size == delays.size

  claim every at, hour in result.values() {
    hour == min(hours.values()[at] + delays.values()[at], 23)
  }

  hours.saturating_add(delays, cap: 23)
}

pub fn is_restored(selected: Selection) -> Bool {
  claim result

  restored = selected.complement().complement()
  proof restored.equality(selected)
  restored == selected
}
END

stet prove --thorough
