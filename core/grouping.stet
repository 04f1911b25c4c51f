// Summarizes a segment's selected values by key.
part proofs/grouping

import masks
import cpu/simd512
import ../guardbits { KeySummary }
import ./bitmap { Bitmap }
import ./extreme
import ./storage { Row, columns }
import ./summary { KeyValue, is_breakdown, is_summary }
import ./word { Layout, Value }

// One segment of an array, with the layout that it's read in.
pub data SegmentView { layout: Layout, rows: [Row] }

// The key and the value of each selected position below `end`, in order.
pub spec fn pairs_below(
  keys: SegmentView,
  values: SegmentView,
  selected: Bitmap,
  end: Int,
) -> [KeyValue] {
  decreases end
  claim every pair in result { 0 <= pair.1 <= Int.max_value() }

  if end <= 0 { return [] }
  earlier = pairs_below(keys, values, selected, end - 1)
  if selected.contains(end - 1) {
    earlier + [(keys.at(end - 1), values.at(end - 1))]
  } else {
    earlier
  }
}

pub spec fn SegmentView.at(self, position: Int) -> Int { storage.stored(@layout, @rows, position) }

// Returns a summary for each selected key, in rising order.
pub fn summarize(keys: SegmentView, values: SegmentView, selected: Bitmap) -> List<KeySummary> {
  claim is_breakdown(result, pairs_below(keys, values, selected, selected.size))

  lowest = extreme.find(keys.layout, keys.rows, selected, :least) else return []
  highest = extreme.find(keys.layout, keys.rows, selected, :greatest) else return []

  // A table is quickest, but is only used if it needs no more slots than there are values.
  if highest - lowest < selected.count {
    by_table(keys, values, selected, lowest, highest)
  } else {
    by_sorting(keys, values, selected)
  }
}

// Takes in keys and values, one pair at a time.
trait Collector {
  add(edit self, key: Int, value: Value)
  added(self) -> ProofOnly<List<KeyValue>>
}

// A summary for each key from `lowest` on.
type Table { lowest: Int, slots: List<KeySummary>, pairs: ProofOnly<List<KeyValue>> }
  claim is_table(@slots, @lowest, @pairs)

Table is Collector {
  inline fn add(edit self, key: Int, value: Value) {
    summary.add(edit @slots[key - @lowest], value)
    proof tabling(old @slots, @slots, @lowest, @pairs, (key, value))
    @pairs = proof_only(@pairs + [(key, value)])
  }

  fn added(self) -> ProofOnly<List<KeyValue>> { @pairs }
}

// Pairs that are waiting to be sorted.
type Pile { pairs: List<KeyValue> }

Pile is Collector {
  inline fn add(edit self, key: Int, value: Value) { @pairs.push((key, value)) }

  fn added(self) -> ProofOnly<List<KeyValue>> { proof_only(@pairs) }
}

simd fn by_table(
  keys: SegmentView,
  values: SegmentView,
  selected: Bitmap,
  lowest: Int,
  highest: Int,
) -> List<KeySummary> {
  spec pairs = pairs_below(keys, values, selected, selected.size)
  claim is_breakdown(result, pairs)

  simd512.enable()
  slots = List.filled_by(highest - lowest + 1, i => summary.empty(lowest + i))
  var table = Table { lowest, slots, pairs: proof_only([]) }
  collect(keys, values, selected, edit table)
  proof dropping_unused(table.slots, lowest, pairs)
  table.slots.filter(slot => slot.count > 0)
}

simd fn by_sorting(keys: SegmentView, values: SegmentView, selected: Bitmap) -> List<KeySummary> {
  spec unsorted = pairs_below(keys, values, selected, selected.size)
  claim is_breakdown(result, unsorted)

  simd512.enable()
  var pile = Pile { pairs: [] }
  pile.pairs.reserve_exact(selected.count)
  collect(keys, values, selected, edit pile)
  var pairs = take pile.pairs
  pairs.sort_by_int(((key, _)) => key)

  summaries = of_runs(pairs)
  proof summary.reordering(summaries, unsorted, pairs)
  summaries
}

// Summarizes each run of pairs that have the same key.
fn of_runs(pairs: [KeyValue]) -> List<KeySummary> {
  spec are_sound = every j, pair in pairs {
    pair.1 >= 0 and every i in 0..j { pairs[i].0 <= pair.0 }
  }

  claim if are_sound { is_breakdown(result, pairs) }

  var summaries = List<KeySummary>()
  for _done, (key, value) in pairs {
    // The summaries are always complete for the pairs so far.
    invariant if are_sound { is_breakdown(summaries, pairs[.._done]) }

    spec before = summaries
    if summaries.last()?.key != key { summaries.push(summary.empty(key)) }
    spec opened = summaries
    summary.add(edit summaries[summaries.size - 1], value)
    proof if are_sound {
      extending_run(before, opened, summaries, pairs[.._done], (key, value))
    }
  }

  summaries
}

// Adds each selected position's key and value, in order. They're unpacked a group at a time.
inline fn collect(
  keys: SegmentView,
  values: SegmentView,
  selected: Bitmap,
  edit collector: any Collector,
) {
  spec before = (old collector).added()
  claim collector.added() == before + pairs_below(keys, values, selected, selected.size)

  for group in 0..selected.size.ceil_div(columns) {
    invariant collector.added() == before + pairs_below(keys, values, selected, group * columns)

    spec first = group * columns
    var bits = selected.group_bits(group)
    proof skipping(keys, values, selected, first, first + columns)
    if bits == 0 { continue }

    group_keys = storage.group_at(keys.layout, keys.rows, group)
    group_values = storage.group_at(values.layout, values.rows, group)
    spec var next = 0
    while bits != 0 {
      invariant 0 <= next <= columns
        and collector.added() == before + pairs_below(keys, values, selected, first + next)
      invariant every k in 0..64 {
        has_bit(bits, k) == (next <= k < columns and selected.contains(first + k))
      }

      k = masks.first_set_bit(bits)
      proof skipping(keys, values, selected, first + next, first + k)
      collector.add(group_keys[k], group_values[k])
      spec next = k + 1
      bits = masks.clear_first_set_bit(bits)
    }

    proof skipping(keys, values, selected, first + next, first + columns)
  }

  proof skipping(keys, values, selected, selected.size, selected.size.ceil_div(columns) * columns)
}
