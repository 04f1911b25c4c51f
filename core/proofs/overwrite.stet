// From what blending does in one word to what it does at each position.
part of overwrite

// Whether `after` is a sound segment that has `value` at the selected positions, and the values of
// `before` at the others.
pub spec fn is_overwritten(
  layout: Layout,
  before: [Row],
  after: [Row],
  selected: Bitmap,
  value: Int,
) -> Bool {
  is_segment(layout, after, selected.size) and every at in 0..selected.size {
    stored(layout, after, at) == new_value(layout, before, selected, value, at)
  }
}

pub spec fn new_value(layout: Layout, before: [Row], selected: Bitmap, value: Int, at: Int) -> Int {
  if selected.contains(at) { value } else { stored(layout, before, at) }
}

spec fn is_new_row(
  layout: Layout,
  before: [Row],
  selected: Bitmap,
  value: Int,
  row: Row,
  index: Int,
) -> Bool {
  opaque

  index >= 0 and is_clean_row(layout, row) and every k in 0..columns {
    every shift in 0..64 {
      if starts_lane(layout, shift) {
        lane(layout, row[k], shift)
          == new_value(layout, before, selected, value, position_of(layout, index, k, shift))
      }
    }
  }
}

// Whether the first `count` rows have their new values, and the rest haven't been touched.
spec fn has_set_rows(
  layout: Layout,
  before: [Row],
  after: [Row],
  selected: Bitmap,
  value: Int,
  count: Int,
) -> Bool {
  after.size == before.size and every i, row in after {
    if i < count { is_new_row(layout, before, selected, value, row, i) } else { row == before[i] }
  }
}

proof fn setting_row(
  layout: Layout,
  before: [Row],
  selected: Bitmap,
  value: Value,
  index: Int,
  masks: Row,
  row: Row,
) {
  require is_segment(layout, before, selected.size), value <= value_mask(layout)
  require 0 <= index < before.size, are_masks(layout, selected, masks, index)
  require every k in 0..columns {
    row[k] == word.blend(before[index][k], layout.repeated(value), masks[k])
  }

  claim is_new_row(layout, before, selected, value, row, index)

  prove every k in 0..columns { is_clean(layout, row[k]) } by {
    word.overwriting(layout, before[index][k], value, masks[k], 0)
  }

  prove every k in 0..columns {
    every shift in 0..64 {
      if starts_lane(layout, shift) {
        lane(layout, row[k], shift)
          == new_value(layout, before, selected, value, position_of(layout, index, k, shift))
      }
    }
  } by {
    storage.stored_in_lane(layout, before, index, k, shift)
    word.overwriting(layout, before[index][k], value, masks[k], shift)
  }
}

// A block in which nothing is selected has its new values already.
proof fn skipping_block(
  layout: Layout,
  before: [Row],
  selected: Bitmap,
  value: Int,
  masker: Masker,
  block: Block,
) {
  spec first = block.start

  require is_segment(layout, before, selected.size), 0 <= first, first + layout.width < before.size
  require masker.is_at(layout, selected, block, first), masker.is_blank()

  claim every index in first..first + layout.width + 1 {
    is_new_row(layout, before, selected, value, before[index], index)
  } by {
    storage.stored_in_row(layout, before, index)
    masking.blankness(masker, layout, selected, block, index)
  }
}

proof fn setting_all_rows(
  layout: Layout,
  before: [Row],
  after: [Row],
  selected: Bitmap,
  value: Int,
) {
  require is_segment(layout, before, selected.size)
  require has_set_rows(layout, before, after, selected, value, before.size)

  claim is_overwritten(layout, before, after, selected, value)

  prove every at in 0..2 * segments.full_size {
    stored(layout, after, at) == new_value(layout, before, selected, value, at)
  } by {
    storage.lane_of_position(layout, before, selected.size, at)
  }
}
