#!/bin/sh
# Code that's under `must not panic` can make the calls that claim never to panic, whatever else the
# program calls. That line doesn't go by the claim: each guard has to be proved in the function that
# holds it, from type claims that all the program's other calls have to keep.
. test/support/importer.sh
. "$package/test/support/every_call.sh"

cat > src/careful.stet <<'END'
must not panic

import local/guardbits { PackedInts, Selection }

pub fn value_at(packed: PackedInts, position: Int) -> Int? { packed.get(position) }

pub fn count_of(selected: Selection) -> Int { selected.count() }

pub fn is_in_just_one(selected: Selection, positions: [Int], position: Int) -> Bool {
  require positions.all(each => 0 <= each < selected.size)

  listed = Selection.of(selected.size, positions)
  in_both = selected.intersection(listed)
  selected.union(listed).intersection(in_both.complement()).has(position)
}
END

cat > src/main.stet <<'END'
import local/guardbits { PackedInts }
import ./careful
import ./every_call

fn main() {
  every_call.run()
  packed = PackedInts.of([8, 3])
  high = packed.above(5)
  Console.print("{careful.value_at(packed, 0) else -1} {careful.count_of(high)}")
  Console.print("{careful.is_in_just_one(high, [], 0)}")
}
END

# A call that gains the claim has to be added above.
calls=$(awk -F '[.(]' '/^pub fn/ { name = $2 } /^  claim never panics/ { print name }' \
  "$package/guardbits.stet" "$package/reports.stet" "$package/core/selection.stet")
test -n "$calls"
for call in $calls; do
  grep -qF ".$call(" src/careful.stet || { echo "this test doesn't call $call"; exit 1; }
done

stet prove --thorough
