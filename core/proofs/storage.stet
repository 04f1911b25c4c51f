// What a segment holds, and how that changes when one of its words does.
part of storage

// The value in a position's lane. A position past the last row counts as an unused lane.
pub spec fn stored(layout: Layout, rows: [Row], position: Int) -> Int {
  opaque

  claim 0 <= result <= value_mask(layout)

  if position < 0 or row_of(layout, position / columns) >= rows.size { return 0 }
  packed = rows[row_of(layout, position / columns)][position % columns]
  lane(layout, packed, shift_of(layout, position / columns))
}

// The same, for a position of a whole array.
pub spec fn value_in(layout: Layout, all_segments: [Segment], position: Int) -> Int {
  rows = all_segments.get(position / segments.full_size) else return 0
  stored(layout, rows, position % segments.full_size)
}

// The position whose value belongs in a lane.
pub spec fn position_of(layout: Layout, row: Int, column: Int, shift: Int) -> Int {
  require row >= 0

  (first_group_of(layout, row) + shift) * columns + column
}

pub spec fn is_clean_row(layout: Layout, row: Row) -> Bool {
  every k in 0..columns { is_clean(layout, row[k]) }
}

// Whether no bit is set but those of the first `size` values.
pub spec fn holds_only(layout: Layout, rows: [Row], size: Int) -> Bool {
  (every row in rows { is_clean_row(layout, row) })
    and (every position in size..2 * segments.full_size { stored(layout, rows, position) == 0 })
}

// Whether the rows are a sound segment of `size` values.
pub spec fn is_segment(layout: Layout, rows: [Row], size: Int) -> Bool {
  0 <= size <= segments.full_size
    and rows.size == rows_for(layout, size)
    and holds_only(layout, rows, size)
}

// Whether these are the sound segments of an array that has `size` values.
pub spec fn is_array(layout: Layout, all_segments: [Segment], size: Int) -> Bool {
  all_segments.size == segments.spec_count(size)
    and every i, rows in all_segments { is_segment(layout, rows, segments.spec_size_of(i, size)) }
}

// Whether `after` has the `size` values of `before`, then the first `count` of `values`, and no
// more.
pub spec fn has_appended(
  layout: Layout,
  before: [Row],
  after: [Row],
  size: Int,
  values: [Int],
  count: Int,
) -> Bool {
  0 <= count <= values.size
    and holds_only(layout, after, size + count)
    and (every at in 0..size { stored(layout, after, at) == stored(layout, before, at) })
    and (every at in size..size + count { stored(layout, after, at) == values[at - size] })
}

// Whether `after` is `before`, followed by some of a segment's first values.
pub spec fn has_unpacked(layout: Layout, rows: [Row], before: [Int], after: [Int]) -> Bool {
  every i, value in after {
    value == if i < before.size { before[i] } else { stored(layout, rows, i - before.size) }
  }
}

pub proof fn stored_in_lane(layout: Layout, rows: [Row], row: Int, column: Int, shift: Shift) {
  require 0 <= row < rows.size, 0 <= column < columns, starts_lane(layout, shift)

  claim stored(layout, rows, position_of(layout, row, column, shift))
    == lane(layout, rows[row][column], shift)

  group_of_lane(layout, row, shift)
}

pub proof fn stored_in_row(layout: Layout, rows: [Row], row: Int) {
  require 0 <= row < rows.size

  claim every k in 0..columns {
    every shift in 0..64 {
      if starts_lane(layout, shift) {
        lane(layout, rows[row][k], shift)
          == stored(layout, rows, position_of(layout, row, k, shift))
      }
    }
  } by {
    stored_in_lane(layout, rows, row, k, shift)
  }
}

// A position either has a lane, or is past the segment's end.
pub proof fn lane_of_position(layout: Layout, rows: [Row], size: Int, position: Int) {
  require size >= 0, position >= 0, rows.size == rows_for(layout, size)

  spec row = row_of(layout, position / columns)
  spec shift = shift_of(layout, position / columns)
  claim starts_lane(layout, shift)
    and position_of(layout, row, position % columns, shift) == position
  claim if row < rows.size {
    stored(layout, rows, position) == lane(layout, rows[row][position % columns], shift)
  } else {
    stored(layout, rows, position) == 0 and position >= size
  }

  lane_of_group(layout, position / columns)
  if position < size { row_is_there(layout, size, position / columns) }
}

// Adding rows of zeros changes no value.
proof fn growing(layout: Layout, before: [Row], after: [Row]) {
  require before.size <= after.size
  require every i, row in after {
    row == if i < before.size { before[i] } else { zero_row }
  }

  claim every at in 0..2 * segments.full_size {
    stored(layout, after, at) == stored(layout, before, at)
  }

  claim is_clean_row(layout, zero_row)
}

// One more value needs a new block just when its group starts one.
proof fn rows_for_one_more(layout: Layout, size: Int) {
  require size >= 0

  spec block_start = row_of(layout, size / columns) - size / columns % (layout.width + 1)
  spec growth = if block_start == rows_for(layout, size) { layout.width + 1 } else { 0 }
  claim rows_for(layout, size + 1) == rows_for(layout, size) + growth
}

// Replacing a row with one that only differs in a group's lanes changes only that group's values.
proof fn writing_group(layout: Layout, rows: [Row], group: Int, row: Row, at: Int) {
  require group >= 0, at >= 0, row_of(layout, group) < rows.size
  require word.only_differ_at(
    layout,
    rows[row_of(layout, group)][at % columns],
    row[at % columns],
    shift_of(layout, group),
  )

  spec after = rows.with_item_at(row_of(layout, group), row)
  claim stored(layout, after, at)
    == if at / columns == group {
      Int(lane(layout, row[at % columns], shift_of(layout, group)))
    } else {
      stored(layout, rows, at)
    }

  lane_of_group(layout, group)
  lane_of_group(layout, at / columns)
}

proof fn writing_value(
  layout: Layout,
  before: [Row],
  after: [Row],
  position: Offset,
  value: Value,
) {
  spec index = row_of(layout, position / columns)
  spec shift = shift_of(layout, position / columns)

  require index < before.size, value <= value_mask(layout), shift + layout.width < 64
  require every row in before { is_clean_row(layout, row) }
  require after.size == before.size, after == before.with_item_at(index, after[index])
  require every k in 0..columns {
    after[index][k]
      == if k == position % columns {
        layout.with_lane(before[index][k], shift, value)
      } else {
        before[index][k]
      }
  }

  claim every row in after { is_clean_row(layout, row) }
  claim every at in 0..2 * segments.full_size {
    stored(layout, after, at) == if at == position { value } else { stored(layout, before, at) }
  } by {
    writing_group(layout, before, position / columns, after[index], at)
  }

  word.storing(layout, before[index][position % columns], value, shift)
  word.storing_spares_others(layout, before[index][position % columns], value, shift)
}

// ORing a whole group into unused lanes does what storing each of its values would.
proof fn filling_group(layout: Layout, rows: [Row], group: Group, row: Row, values: [Int]) {
  spec index = row_of(layout, group)
  spec shift = shift_of(layout, group)

  require index < rows.size, holds_only(layout, rows, group * columns)
  require values.size == columns, every value in values { 0 <= value <= value_mask(layout) }
  require every k in 0..columns { row[k] == rows[index][k] | (u64.wrap(values[k]) <<% shift) }

  claim is_clean_row(layout, row)
  claim every at in 0..2 * segments.full_size {
    stored(layout, rows.with_item_at(index, row), at)
      == if at / columns == group { values[at % columns] } else { stored(layout, rows, at) }
  } by {
    writing_group(layout, rows, group, row, at)
  }

  lane_of_group(layout, group)
  prove every k in 0..columns {
    is_clean(layout, row[k])
      and lane(layout, row[k], shift) == values[k]
      and word.only_differ_at(layout, rows[index][k], row[k], shift)
  } by {
    stored_in_lane(layout, rows, index, k, shift)
    word.filling(layout, rows[index][k], values[k], shift)
    word.storing(layout, rows[index][k], values[k], shift)
    word.storing_spares_others(layout, rows[index][k], values[k], shift)
  }
}
