// Adds two arrays of the same size and layout, a word at a time.
import ./segments
import ./storage { Row, Segment, columns, zero_row }
import ./word { Layout, Value }

// Returns the sums, each stopped at `cap`, and their layout. That's one bit wider than the given
// layout if a sum needs it.
pub fn saturating(
  layout: Layout,
  a: [Segment],
  b: [Segment],
  size: Size,
  cap: Value,
) -> (Layout, List<Segment>) {
  if cap <= layout.largest()
      or not segments.map(size, (i, _) => has_carry(layout, a[i], b[i])).has(true) {
    return (layout, segments.map(size, (i, _) => capped_sums(layout, a[i], b[i], cap)))
  }

  wider = Layout { width: layout.width + 1 }
  sums = segments.map(size, (i, segment_size) => {
    wider_a = storage.repacked(layout, a[i], segment_size, wider)
    wider_b = storage.repacked(layout, b[i], segment_size, wider)
    capped_sums(wider, wider_a, wider_b, cap)
  })

  (wider, sums)
}

// Whether any sum is too large for its lane.
simd fn has_carry(layout: Layout, a: [Row], b: [Row]) -> Bool {
  require a.size == b.size

  var all_bits = zero_row
  for index in 0..a.size {
    for k in 0..columns { all_bits[k] |= a[index][k] +% b[index][k] }
  }

  all_bits.any(bits => bits & layout.guards() != 0)
}

// The cap may be too large for a lane only if no sum is.
simd fn capped_sums(layout: Layout, a: [Row], b: [Row], cap: Value) -> List<Row> {
  require a.size == b.size

  caps = layout.repeated(min(cap, layout.largest()))
  var rows = List<Row>()
  rows.reserve_exact(a.size)
  for index in 0..a.size {
    var row = zero_row
    for k in 0..columns { row[k] = layout.capped_sums(a[index][k], b[index][k], caps) }
    rows.push(row)
  }

  rows
}
