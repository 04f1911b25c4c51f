// Tests all of a segment's lanes, and gathers the answers from their guard bits into a Bitmap.
import ./bitmap { Bitmap }
import ./segments { SegmentSize }
import ./storage { Row, columns, zero_row }
import ./word { Layout, Value }

pub simd fn between(
  layout: Layout,
  rows: [Row],
  size: SegmentSize,
  low: Value,
  high: Value,
) -> Bitmap {
  lows = layout.repeated(low)
  highs = layout.repeated(high)
  guards = layout.guards()
  gather(layout, rows.size, size, (row, k) => word.between(rows[row][k], lows, highs, guards))
}

pub simd fn equal(layout: Layout, a: [Row], b: [Row], size: SegmentSize) -> Bitmap {
  require a.size == b.size

  guards = layout.guards()
  gather(layout, a.size, size, (row, k) => word.equal(a[row][k], b[row][k], guards))
}

// `matches(row, k)` returns the guard bits of the lanes that pass, in the word k of a row.
inline fn gather(
  layout: Layout,
  row_count: Size,
  size: SegmentSize,
  matches: fn(Int, Int) -> u64,
) -> Bitmap {
  block_bits = storage.groups_per_block(layout)
  var bitmap = List<Row>()
  bitmap.reserve(row_count / layout.stride() + 1)

  // A block may give fewer than 64 bits for each column, so they wait here until they fill a row.
  var pending = zero_row, pending_bits = 0
  for block_start in 0..row_count by layout.stride() {
    // Each row's guard bits slide down as the later rows come in, and end at their groups' numbers.
    var found = zero_row
    for row in block_start..block_start + layout.stride() {
      for k in 0..columns { found[k] = (found[k] >> 1) | matches(row, k) }
    }

    for k in 0..columns { pending[k] |= found[k] <<% pending_bits }
    if pending_bits + block_bits >= 64 {
      bitmap.push(pending)

      // Keep what didn't fit. That takes two shifts, since one can't be by 64.
      for k in 0..columns { pending[k] = (found[k] >> 1) >> (63 - pending_bits) }
    }

    pending_bits = (pending_bits + block_bits) % 64
  }

  bitmap.push(pending)
  Bitmap.trimmed(bitmap, size)
}
