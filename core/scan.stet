// Tests all of a segment's lanes, and gathers the answers from their guard bits into a Bitmap.
import ./bitmap { Bitmap }
import ./segments { SegmentSize }
import ./storage { Row, columns, zero_row }
import ./widen { Reader }
import ./word { Layout, Value }

pub simd fn between(
  layout: Layout,
  rows: [Row],
  size: SegmentSize,
  low: Value,
  high: Value,
) -> Bitmap {
  lows = layout.repeated(low)
  highs = layout.repeated(high)
  guards = layout.guards()
  gather(layout, rows.size, size, index => {
    storage.read_ahead(rows, index)
    var row = rows[index]
    for k in 0..columns { row[k] = word.between(row[k], lows, highs, guards) }
    row
  })
}

pub simd fn equal(layout: Layout, take a: Reader, take b: Reader, size: SegmentSize) -> Bitmap {
  guards = layout.guards()
  gather(layout, storage.rows_needed(layout, size), size, _ => {
    var row = a.next()
    b_row = b.next()
    for k in 0..columns { row[k] = word.equal(row[k], b_row[k], guards) }
    row
  })
}

// `matches(index)` returns the guard bits of the lanes that pass, in each row in turn.
inline fn gather(
  layout: Layout,
  row_count: Size,
  size: SegmentSize,
  matches: fn(Int) -> Row,
) -> Bitmap {
  block_bits = storage.groups_per_block(layout)
  var rows = List<Row>()
  rows.reserve_exact(row_count * layout.lane_count() / 64 + 1)

  // A block may give fewer than 64 bits for each column, so they wait here until they fill a row.
  var pending = zero_row, pending_bits = 0
  for block_start in 0..row_count by layout.stride() {
    // Each row's guard bits slide down as the later rows come in, and end at their groups' numbers.
    var found = zero_row
    for index in block_start..block_start + layout.stride() {
      passed = matches(index)
      for k in 0..columns { found[k] = (found[k] >> 1) | passed[k] }
    }

    for k in 0..columns { pending[k] |= found[k] <<% pending_bits }
    if pending_bits + block_bits >= 64 {
      rows.push(pending)

      // Keep what didn't fit. That takes two shifts, since one can't be by 64.
      for k in 0..columns { pending[k] = (found[k] >> 1) >> (63 - pending_bits) }
    }

    pending_bits = (pending_bits + block_bits) % 64
  }

  rows.push(pending)
  Bitmap.trimmed(rows, size)
}
