# Gives an importing program the module careful, which is under `must not panic` and makes each call
# that claims never to panic. That line doesn't go by the claim: each guard has to be proved in the
# function that holds it, from type claims that all the program's other calls have to keep.
cat > src/careful.stet <<'END'
must not panic

import local/guardbits { PackedInts, Selection }

pub fn run(packed: PackedInts, selected: Selection, position: Int) -> (Int?, Int, Bool) {
  (packed.get(position), selected.count(), is_in_just_one(selected, [], position))
}

pub fn is_in_just_one(selected: Selection, positions: [Int], position: Int) -> Bool {
  require positions.all(each => 0 <= each < selected.size)

  listed = Selection.of(selected.size, positions)
  in_both = selected.intersection(listed)
  selected.union(listed).intersection(in_both.complement()).has(position)
}
END

# A call that gains the claim has to be added above.
calls=$(public_source |
  awk -F '[.(]' '/^pub fn/ { name = $2 } /^  claim never panics/ { print name }')
test -n "$calls"
for call in $calls; do
  grep -qF ".$call(" src/careful.stet || { echo "this test doesn't call $call"; exit 1; }
done
