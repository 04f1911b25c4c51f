// Adds up a segment's lanes, a word at a time.
//
// A lane has no room for a long sum, so neighbors are first added in pairs. That leaves each pair a
// *field* of two lanes, in which a run of many rows can be summed. The fields are only taken apart
// at the end of each run.
import ./bitmap { Bitmap }
import ./storage { Row, columns, zero_row }
import ./word { Layout }

// Longer runs would save next to nothing, and tests couldn't afford to reach their ends.
const max_run_rows = 1024

pub simd fn of_all(layout: Layout, rows: [Row]) -> i128 {
  sum_runs(layout, rows, _ => zero_row, (packed, _) => packed)
}

pub simd fn of_selected(layout: Layout, rows: [Row], selected: Bitmap) -> i128 {
  groups = storage.groups_per_block(layout)
  ones = layout.ones()
  sum_runs(
    layout,
    rows,
    block => selected.bits_from(block * groups),
    (packed, bits) => packed & layout.mask_of(bits & ones),
  )
}

// `bits_of(block)` gives a bit for each of a block's values. `keep(packed, bits)` clears the lanes
// of a word that shouldn't count, and finds each lane's bit at that lane's shift.
inline fn sum_runs(
  layout: Layout,
  rows: [Row],
  bits_of: fn(Int) -> Row,
  keep: fn(u64, u64) -> u64,
) -> i128 {
  stride = layout.stride()
  even_lanes = layout.even_lanes()
  split = field_width(layout)
  low_mask = (u64(1) << split) - 1
  block_count = rows.size / stride
  run_blocks = rows_per_run(layout) / stride

  var total = i128(0)
  for run_start in 0..block_count by run_blocks {
    // A word's top field may be cut short. Summing the lowest apart lets the rest move down.
    var lows = zero_row, highs = zero_row
    for block in run_start..min(run_start + run_blocks, block_count) {
      var bits = bits_of(block)
      for row in rows[block * stride..(block + 1) * stride] {
        for k in 0..columns {
          pairs = layout.pair_sums(keep(row[k], bits[k]), even_lanes)
          lows[k] +%= pairs & low_mask
          highs[k] +%= pairs >> split
          bits[k] >>= 1
        }
      }
    }

    total += run_total(layout, lows, highs)
  }

  total
}

// A word of one or two lanes has a single pair, which is summed as two halves in place of fields.
inline fn is_halved(layout: Layout) -> Bool { 3 * layout.stride() > 64 }

inline fn field_width(layout: Layout) -> Int {
  if is_halved(layout) { 32 } else { 2 * layout.stride() }
}

// How many rows can be summed before a field could carry into the next.
fn rows_per_run(layout: Layout) -> Int {
  if is_halved(layout) { return max_run_rows }
  largest_field = (1 << field_width(layout)) - 1
  min(largest_field / (2 * layout.largest()), max_run_rows)
}

inline fn run_total(layout: Layout, lows: Row, highs: Row) -> i128 {
  if is_halved(layout) { return i128(lows.sum()) + i128(highs.sum()) * (1 << 32) }

  width = field_width(layout)
  mask = (u64(1) << width) - 1
  var sums = lows
  for shift in 0..64 - width by width {
    for k in 0..columns { sums[k] +%= (highs[k] >> shift) & mask }
  }

  sums.sum()
}
