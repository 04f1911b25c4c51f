// Why the bit at the bottom of each lane is the one for that lane's own position.
part of masking

spec data Progress { rows: Int }

spec fn Masker.index(self) -> Int { @block.start + @done.rows }

// The group that bit 0 stands for.
spec fn Masker.group(self) -> Int { @block.group + @done.rows }

// Each shift has cost one bit, at the top.
spec fn Masker.is_sound(self) -> Bool {
  opaque

  is_block(@layout, @block)
    and @done.rows >= 0
    and @selected.has_bits(@bits, @group(), 64 - @done.rows)
}

proof fn spreading(masker: Masker, masks: Row) {
  spec layout = masker.layout

  require masker.is_sound(), masker.done.rows <= layout.width
  require every k in 0..columns { masks[k] == layout.mask_of(masker.bits[k] & layout.ones()) }

  claim are_masks(layout, masker.selected, masks, masker.index())

  storage.row_in_block(layout, masker.block.start, masker.done.rows)
  prove every k in 0..columns { is_clean(layout, masks[k]) } by {
    word.masking(layout, masker.bits[k], 0)
  }

  prove every k in 0..columns {
    every shift in 0..64 {
      if starts_lane(layout, shift) {
        lane(layout, masks[k], shift)
          == if has_bit(masker.bits[k], shift) { value_mask(layout) } else { 0 }
      }
    }
  } by {
    word.masking(layout, masker.bits[k], shift)
  }
}

pub proof fn blankness(masker: Masker, layout: Layout, selected: Bitmap, block: Block, index: Int) {
  spec first = block.start

  require masker.is_at(layout, selected, block, first), masker.is_blank()
  require first <= index <= first + layout.width

  claim index >= 0
  claim every k in 0..columns {
    every shift in 0..64 {
      if starts_lane(layout, shift) { not selected.contains(position_of(layout, index, k, shift)) }
    }
  }

  storage.row_in_block(layout, first, index - first)
}
