# Gives an importing program the module every_call, whose `run` makes each of the package's calls.
# It prints `$every_call_prints`.
cat > src/every_call.stet <<'END'
import local/guardbits { PackedInts, Selection }

pub fn run() {
  var hours = PackedInts.new()
  hours.extend([8, 23, 9])
  hours.push(100)
  hours.set(3, 17)
  Console.print("{hours.get(3) else -1} {hours.width()} {hours.byte_size()}")

  later = hours.saturating_add(PackedInts.of([2, 2, 0, 9]), cap: 23)
  chosen = hours.above(9).union(later.matching(hours)).intersection(later.at_least(10))
  Console.print("{later.to_list()} {chosen.positions()} {hours.total_at(chosen)} {hours.total()}")

  early = hours.below(9).union(hours.equal_to(9)).intersection(hours.at_most(17))
  by_hand = Selection.of(hours.size, [0]).complement().intersection(hours.between(9, 17))
  Console.print("{hours.total_at(early)} {by_hand.count()} {by_hand.has(2)} {hours == later}")

  ranked = [hours.least(chosen), hours.greatest(), hours.value_at_rank(1), hours.percentile(3, 4)]
  totals = hours.breakdown(later).map(entry => (entry.key, entry.total))
  ends = hours.top(1).union(hours.bottom(1, within: chosen))
  Console.print("{ranked.filter_map(value => value)} {ends.positions()} {totals}")

  hours.set_at(chosen, 200)
  Console.print("{hours.to_list()}")
}
END

every_call_prints="17 7 512
[10, 23, 9, 23] [1, 3] 40 57
17 2 true false
[17, 23, 9, 17] [1, 3] [(9, 9), (10, 8), (23, 40)]
[8, 200, 9, 200]"

# A new call has to be added above.
calls=$(public_source | awk -F '[.(]' '/^pub fn (PackedInts|Selection)\./ { print $2 }')
test -n "$calls"
for call in $calls; do
  grep -qF ".$call(" src/every_call.stet || { echo "every_call doesn't call $call"; exit 1; }
done
