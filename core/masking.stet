// Turns a selection's bits into a mask for each row of a block, which covers its selected lanes.
// gather.stet goes the other way, from lanes to bits.
//
// A bitmap gives the bits of a block's groups in order, in one word for each column. A group's
// number in its block is its lane's shift plus its row's number (see storage.stet). So the bits for
// row 0 lie at the bottoms of their own lanes already. At width 2, they're the groups 0, 3, 6, …:
//
//                     lane 2   lane 1   lane 0
//     a packed word   g v v    g v v    g v v
//     bits at row 0   8 7 6    5 4 3    2 1 0
//     bits at row 1   9 8 7    6 5 4    3 2 1
//     ones            0 0 1    0 0 1    0 0 1
//
// `bits & ones` keeps those, and `mask_of` spreads each over its lane. Shifting the bits by one
// then brings the next row's into place. A block has at most 64 groups, so one fetch is enough.
part proofs/masking

import ./bitmap { Bitmap }
import ./storage { Block, Row, columns, is_block, position_of, zero_row }
import ./word { Layout, is_clean, lane, starts_lane, value_mask }

pub type Masker {
  layout: Layout,
  bits: Row,
  selected: ProofOnly<Bitmap>,
  block: ProofOnly<Block>,
  done: ProofOnly<Progress> = proof_only(Progress { rows: 0 }),
}

// Whether its next masks are for the row at `index`, counted from the segment's start.
pub spec fn Masker.is_at(self, layout: Layout, selected: Bitmap, block: Block, index: Int) -> Bool {
  @layout == layout
    and identical(@selected, selected)
    and @block == block
    and @index() == index
    and @is_sound()
}

// Whether `masks` has all the value bits of a row's selected lanes, and no other bit.
pub spec fn are_masks(layout: Layout, selected: Bitmap, masks: Row, index: Int) -> Bool {
  index >= 0 and storage.is_clean_row(layout, masks) and every k in 0..columns {
    every shift in 0..64 {
      if starts_lane(layout, shift) {
        lane(layout, masks[k], shift)
          == if selected.contains(position_of(layout, index, k, shift)) {
            value_mask(layout)
          } else {
            0
          }
      }
    }
  }
}

pub inline fn Masker.new(layout: Layout, selected: Bitmap, block: Block) -> Masker {
  claim if is_block(layout, block) { result.is_at(layout, selected, block, block.start) }

  bits = selected.bits_from(block.group)
  Masker { layout, bits, selected: proof_only(selected), block: proof_only(block) }
}

// Whether it's sure that nothing in the block is selected. It may also see the next block's first
// few groups.
pub inline fn Masker.is_blank(self) -> Bool { @bits == zero_row }

// Returns the masks for the block's next row.
pub inline fn Masker.next(edit self) -> Row {
  spec is_in_block = (old self).is_sound() and old @done.rows <= old @layout.width
  claim if is_in_block { are_masks(@layout, @selected, result, (old self).index()) }
  claim if is_in_block {
    @is_at(old @layout, old @selected, old @block, (old self).index() + 1)
  }

  ones = @layout.ones()
  var masks = zero_row
  for k in 0..columns { masks[k] = @layout.mask_of(@bits[k] & ones) }
  proof if is_in_block { spreading(old self, masks) }

  for k in 0..columns { @bits[k] >>= 1 }
  proof if is_in_block {
    bitmap.shifting(@selected, old @bits, @bits, (old self).group(), 64 - @done.rows)
  }

  @done = proof_only(Progress { rows: @done.rows + 1 })
  masks
}
