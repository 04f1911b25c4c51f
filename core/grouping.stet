// Summarizes a segment's selected values by key.
import masks
import cpu/simd512
import ./bitmap { Bitmap }
import ./extreme
import ./storage { Row, columns }
import ./summary { KeySummary }
import ./word { Layout }

// One segment of an array.
pub data Lanes { layout: Layout, rows: [Row] }

// Returns a summary for each selected key, in rising order.
pub fn summarize(keys: Lanes, values: Lanes, selected: Bitmap) -> List<KeySummary> {
  lowest = extreme.find(keys.layout, keys.rows, selected, :least) else return []
  highest = extreme.find(keys.layout, keys.rows, selected, :greatest) else return []

  // A table is quickest, but is only used if it needs no more slots than there are values.
  if highest - lowest < selected.count {
    by_table(keys, values, selected, lowest, highest)
  } else {
    by_sorting(keys, values, selected)
  }
}

simd fn by_table(
  keys: Lanes,
  values: Lanes,
  selected: Bitmap,
  lowest: Int,
  highest: Int,
) -> List<KeySummary> {
  simd512.enable()
  var slots = List.filled_by(highest - lowest + 1, i => summary.empty(lowest + i))
  each_selected(
    keys,
    values,
    selected,
    (key, value) => summary.add(edit slots[key - lowest], value),
  )
  slots.retain(slot => slot.count > 0)
  slots
}

simd fn by_sorting(keys: Lanes, values: Lanes, selected: Bitmap) -> List<KeySummary> {
  simd512.enable()
  var pairs = List<(Int, Int)>()
  pairs.reserve_exact(selected.count)
  each_selected(keys, values, selected, (key, value) => pairs.push((key, value)))
  pairs.sort_by_int(((key, _)) => key)

  var summaries = List<KeySummary>()
  for (key, value) in pairs {
    if summaries.last()?.key != key { summaries.push(summary.empty(key)) }
    summary.add(edit summaries[summaries.size - 1], value)
  }

  summaries
}

// Visits each selected position's key and value, in order. They're unpacked a group at a time.
inline fn each_selected(keys: Lanes, values: Lanes, selected: Bitmap, visit: fn(Int, Int)) {
  for group in 0..selected.size.ceil_div(columns) {
    var bits = selected.group_bits(group)
    if bits == 0 { continue }

    group_keys = storage.group_at(keys.layout, keys.rows, group)
    group_values = storage.group_at(values.layout, values.rows, group)
    while bits != 0 {
      k = masks.first_set_bit(bits)
      visit(group_keys[k], group_values[k])
      bits = masks.clear_first_set_bit(bits)
    }
  }
}
