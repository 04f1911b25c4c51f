// Finds the least or the greatest of a segment's selected values, a word at a time.
import cpu/simd512
import ./bitmap { Bitmap }
import ./storage { Row, columns, zero_row }
import ./word { Layout, Value }

// An end of the values' sorted order.
pub type End = least | greatest

// Returns none if nothing is selected.
pub fn find(layout: Layout, rows: [Row], selected: Bitmap, end: End) -> Int? {
  if selected.count == 0 { return none }

  // Flipping every bit of the values reverses their order.
  match end {
    :least => layout.largest() - greatest_of(layout, rows, selected, is_flipped: true)
    :greatest => greatest_of(layout, rows, selected, is_flipped: false)
  }
}

// Each lane keeps the greatest value that has passed through it. An unselected one passes as 0.
simd fn greatest_of(layout: Layout, rows: [Row], selected: Bitmap, is_flipped: Bool) -> Value {
  simd512.enable()
  ones = layout.ones()
  flips = if is_flipped { layout.mask_of(ones) } else { 0 }
  var greatest = zero_row, start = 0, group = 0
  while start < rows.size {
    var bits = selected.bits_from(group)
    for index in start..start + layout.stride() {
      storage.read_ahead(rows, index)
      var row = copy rows[index]
      for k in 0..columns { row[k] = (row[k] ^ flips) & layout.mask_of(bits[k] & ones) }
      for k in 0..columns { greatest[k] = layout.greater(greatest[k], row[k]) }
      for k in 0..columns { bits[k] >>= 1 }
    }

    start += layout.stride()
    group += storage.groups_per_block(layout)
  }

  greatest_lane(layout, greatest)
}

fn greatest_lane(layout: Layout, row: Row) -> Value {
  var merged = u64(0), greatest = 0
  for k in 0..columns { merged = layout.greater(merged, row[k]) }
  for index in 0..layout.lane_count() {
    greatest = max(greatest, layout.lane_at(merged, index * layout.stride()))
  }

  greatest
}
