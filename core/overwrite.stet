// Gives all of a segment's selected positions the same value, a word at a time.
part proofs/overwrite

import cpu/simd512
import ./bitmap { Bitmap }
import ./segments
import ./storage { Row, columns, is_clean_row, is_segment, position_of, stored, zero_row }
import ./word { Layout, Value, is_clean, lane, starts_lane, value_mask }

// The value has to fit in a lane. A bitmap has no bit for an unused lane, so those stay 0.
pub simd fn set_selected(layout: Layout, edit rows: [Row], selected: Bitmap, value: Value) {
  spec is_sound = is_segment(layout, old rows, selected.size)
  claim if is_sound { is_overwritten(layout, old rows, rows, selected, value) }

  simd512.enable()
  ones = layout.ones()
  values = layout.repeated(value)
  var start = 0, group = 0
  while start < rows.size {
    invariant storage.starts_block(layout, start) and group == storage.first_group_of(layout, start)
    invariant if is_sound {
      start <= rows.size and has_set_rows(layout, old rows, rows, selected, value, start)
    }

    proof storage.next_block(layout, selected.size, start)
    var bits = selected.bits_from(group)
    proof if is_sound and bits == zero_row {
      skipping_block(layout, old rows, selected, value, start)
    }

    // A sparse selection leaves most blocks untouched.
    if bits != zero_row {
      for index in start..start + layout.stride() {
        invariant if is_sound { has_set_rows(layout, old rows, rows, selected, value, index) }
        invariant selected.has_bits(bits, group + index - start, 64 - (index - start))

        spec (row_bits, bit_count) = (bits, 64 - (index - start))
        storage.read_ahead(rows, index)
        var row = copy rows[index]
        for k in 0..columns {
          row[k] = word.blend(row[k], values, layout.mask_of(bits[k] & ones))
        }

        for k in 0..columns { bits[k] >>= 1 }
        rows[index] = row

        proof if is_sound {
          storage.row_in_block(layout, start, index - start)
          setting_row(layout, old rows, selected, value, index, row_bits, bit_count, row)
        }
      }
    }

    start += layout.stride()
    group += storage.groups_per_block(layout)
  }

  proof if is_sound { setting_all_rows(layout, old rows, rows, selected, value) }
}
