#!/bin/sh
# A program that imports the package is released without proving the package's claims again. One
# `proved require` on a `pub fn` would undo that, and cost each importer minutes.
. test/support/importer.sh

cat > src/main.stet <<'END'
import local/guardbits { PackedInts }

fn main() {
  var hours = PackedInts.of([8, 23, 9])
  hours.push(100)
  hours.set(3, 17)
  later = hours.saturating_add(PackedInts.of([2, 2, 0, 9]), cap: 23)
  chosen = hours.above(9).union(later.matching(hours)).intersection(later.at_least(10))
  Console.print("{later.to_list()} {chosen.positions()} {hours.total_at(chosen)} {hours.total()}")

  ranked = [hours.least(chosen), hours.greatest(), hours.value_at_rank(1), hours.percentile(3, 4)]
  totals = hours.breakdown(later).map(entry => (entry.key, entry.total))
  ends = hours.top(1).union(hours.bottom(1, within: chosen))
  Console.print("{ranked.filter_map(value => value)} {ends.positions()} {totals}")

  hours.set_at(chosen, 200)
  Console.print("{hours.to_list()}")
}
END

stet release > release.log 2>&1 || { cat release.log; exit 1; }
if grep '^Proved' release.log; then
  echo "the importer's release had to prove some of the package's claims"
  exit 1
fi

test "$(out/main)" = "[10, 23, 9, 23] [1, 3] 40 57
[17, 23, 9, 17] [1, 3] [(9, 9), (10, 8), (23, 40)]
[8, 200, 9, 200]"
