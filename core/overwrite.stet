// Gives all of a segment's selected positions the same value, a word at a time.
import cpu/simd512
import ./bitmap { Bitmap }
import ./storage { Row, columns, zero_row }
import ./word { Layout, Value }

// The value has to fit in a lane. A bitmap has no bit for an unused lane, so those stay 0.
pub simd fn set_selected(layout: Layout, edit rows: [Row], selected: Bitmap, value: Value) {
  simd512.enable()
  ones = layout.ones()
  values = layout.repeated(value)
  var start = 0, group = 0
  while start < rows.size {
    var bits = selected.bits_from(group)

    // A sparse selection leaves most blocks untouched.
    if bits != zero_row {
      for index in start..start + layout.stride() {
        storage.read_ahead(rows, index)
        var row = copy rows[index]
        for k in 0..columns {
          row[k] = word.blend(row[k], values, layout.mask_of(bits[k] & ones))
        }

        for k in 0..columns { bits[k] >>= 1 }
        rows[index] = row
      }
    }

    start += layout.stride()
    group += storage.groups_per_block(layout)
  }
}
