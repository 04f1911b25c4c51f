// Gives all of a segment's selected positions the same value, a word at a time.
part proofs/overwrite

import cpu/simd512
import ./bitmap { Bitmap }
import ./masking { Masker, are_masks }
import ./segments
import ./storage {
  Block, Row, columns, is_block, is_clean_row, is_segment, position_of, stored, zero_row,
}
import ./word { Layout, Value, is_clean, lane, starts_lane, value_mask }

// The value has to fit in a lane. A bitmap has no bit for an unused lane, so those stay 0.
pub simd fn set_selected(layout: Layout, edit rows: [Row], selected: Bitmap, value: Value) {
  spec is_sound = is_segment(layout, old rows, selected.size)
  claim if is_sound { is_overwritten(layout, old rows, rows, selected, value) }

  simd512.enable()
  values = layout.repeated(value)
  var block = Block {}
  while block.start < rows.size {
    invariant is_block(layout, block)
    invariant if is_sound {
      block.start <= rows.size
        and has_set_rows(layout, old rows, rows, selected, value, block.start)
    }

    proof storage.next_block(layout, selected.size, block.start)
    var masker = Masker.new(layout, selected, block)
    proof if is_sound and masker.is_blank() {
      skipping_block(layout, old rows, selected, value, masker, block)
    }

    // A sparse selection leaves most blocks untouched.
    if not masker.is_blank() {
      for index in block.start..block.end(layout) {
        invariant masker.is_at(layout, selected, block, index)
        invariant if is_sound { has_set_rows(layout, old rows, rows, selected, value, index) }

        storage.read_ahead(rows, index)
        var row = copy rows[index]
        masks = masker.next()
        for k in 0..columns { row[k] = word.blend(row[k], values, masks[k]) }
        rows[index] = row
        proof if is_sound {
          setting_row(layout, old rows, selected, value, index, masks, row)
        }
      }
    }

    block.advance(layout)
  }

  proof if is_sound { setting_all_rows(layout, old rows, rows, selected, value) }
}
