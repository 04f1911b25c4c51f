// Adds two segments of the same size, a word at a time. Both are read in the given layout.
import ./segments { SegmentSize }
import ./storage { Segment, columns, zero_row }
import ./widen { Reader }
import ./word { Layout, Value }

// If there's a carry at all, there's usually one early on, so the search stops to look this often.
const rows_per_look = 32

// Whether any sum is too large for its lane.
pub simd fn has_carry(layout: Layout, take a: Reader, take b: Reader, size: SegmentSize) -> Bool {
  var all_bits = zero_row
  for rows_left in reverse 0..storage.rows_needed(layout, size) {
    (a_row, b_row) = (a.next(), b.next())
    for k in 0..columns { all_bits[k] |= a_row[k] +% b_row[k] }
    if rows_left % rows_per_look == 0 and all_bits.any(bits => bits & layout.guards() != 0) {
      return true
    }
  }

  false
}

// Returns the sums, each stopped at `cap`. That may be too large for a lane only if no sum is.
pub simd fn capped_sums(
  layout: Layout,
  take a: Reader,
  take b: Reader,
  size: SegmentSize,
  cap: Value,
) -> Segment {
  caps = layout.repeated(min(cap, layout.largest()))
  storage.filled_by(layout, size, () => {
    var row = a.next()
    b_row = b.next()
    for k in 0..columns { row[k] = layout.capped_sums(row[k], b_row[k], caps) }
    row
  })
}
