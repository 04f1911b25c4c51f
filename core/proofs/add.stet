// From what addition does in one word to what it does at each position.
part of add

// Whether a sum in one of the first `row_count` rows is too large for its lane.
spec fn carries_in_rows(layout: Layout, a: Reader, b: Reader, size: Int, row_count: Int) -> Bool {
  opaque

  any at in 0..size {
    row_of(layout, at / columns) < row_count and a.value(at) + b.value(at) > value_mask(layout)
  }
}

spec fn has_guard_set(layout: Layout, row: Row) -> Bool {
  any k in 0..columns { row[k] & layout.guards() != 0 }
}

proof fn carry_in_word(
  layout: Layout,
  a: Reader,
  b: Reader,
  size: Int,
  a_row: Row,
  b_row: Row,
  index: Int,
  k: Int,
) {
  require a.has_read(layout, size, 0), b.has_read(layout, size, 0), 0 <= k < columns
  require a.has_row(a_row, index), b.has_row(b_row, index), index < rows_for(layout, size)

  spec sums = a_row[k] +% b_row[k]
  claim if sums & layout.guards() != 0 { carries_in_rows(layout, a, b, size, index + 1) }

  if sums & layout.guards() == 0 { return }
  shift = word.marked_lane(layout, sums)
  at = position_of(layout, index, k, shift)
  word.carry_ends_in_guard(layout, a_row[k], b_row[k], shift)
  storage.group_of_lane(layout, index, shift)
  storage.row_is_needed(layout, size, index)
  prove a.value(at) + b.value(at) > value_mask(layout)
  prove at < size and row_of(layout, at / columns) == index
}

proof fn carry_at_position(
  layout: Layout,
  a: Reader,
  b: Reader,
  size: Int,
  a_row: Row,
  b_row: Row,
  at: Int,
) {
  require a.has_read(layout, size, 0), b.has_read(layout, size, 0), at >= 0
  require a.has_row(a_row, row_of(layout, at / columns)),
    b.has_row(b_row, row_of(layout, at / columns))
  require a.value(at) + b.value(at) > value_mask(layout)

  spec k = at % columns
  claim (a_row[k] +% b_row[k]) & layout.guards() != 0

  shift = shift_of(layout, at / columns)
  storage.lane_of_group(layout, at / columns)
  word.carry_ends_in_guard(layout, a_row[k], b_row[k], shift)
  word.guard_shows(layout, a_row[k] +% b_row[k], shift)
}

proof fn searching_row(
  layout: Layout,
  a: Reader,
  b: Reader,
  size: Int,
  a_row: Row,
  b_row: Row,
  index: Int,
  before: Row,
  after: Row,
) {
  require a.has_read(layout, size, 0), b.has_read(layout, size, 0)
  require a.has_row(a_row, index), b.has_row(b_row, index), index < rows_for(layout, size)
  require has_guard_set(layout, before) == carries_in_rows(layout, a, b, size, index)
  require every k in 0..columns { after[k] == before[k] | (a_row[k] +% b_row[k]) }

  claim has_guard_set(layout, after) == carries_in_rows(layout, a, b, size, index + 1)

  guards = layout.guards()
  prove every k in 0..columns {
    (after[k] & guards != 0) == (before[k] & guards != 0 or (a_row[k] +% b_row[k]) & guards != 0)
  } by {
    either_has_bits(before[k], a_row[k] +% b_row[k], guards)
  }

  prove every k in 0..columns {
    if (a_row[k] +% b_row[k]) & guards != 0 { carries_in_rows(layout, a, b, size, index + 1) }
  } by {
    carry_in_word(layout, a, b, size, a_row, b_row, index, k)
  }

  prove every at in 0..size {
    if row_of(layout, at / columns) == index and a.value(at) + b.value(at) > value_mask(layout) {
      after[at % columns] & guards != 0
    }
  } by {
    carry_at_position(layout, a, b, size, a_row, b_row, at)
  }
}

proof fn either_has_bits(a: u64, b: u64, mask: u64) {
  claim ((a | b) & mask != 0) == (a & mask != 0 or b & mask != 0) by bits
}

proof fn searching_all_rows(layout: Layout, a: Reader, b: Reader, size: SegmentSize) {
  claim not carries_in_rows(layout, a, b, size, 0)
  claim carries_in_rows(layout, a, b, size, rows_for(layout, size)) == carries(layout, a, b, size)
}

spec fn is_row_of_sums(
  layout: Layout,
  a: Reader,
  b: Reader,
  cap: Int,
  row: Row,
  index: Int,
) -> Bool {
  index >= 0 and is_clean_row(layout, row) and every k in 0..columns {
    every shift in 0..64 {
      if starts_lane(layout, shift) {
        lane(layout, row[k], shift) == capped_sum(a, b, cap, position_of(layout, index, k, shift))
      }
    }
  }
}

proof fn adding_row(
  layout: Layout,
  a: Reader,
  b: Reader,
  size: Int,
  a_row: Row,
  b_row: Row,
  index: Int,
  cap: Value,
  sums: Row,
) {
  require a.has_read(layout, size, 0), b.has_read(layout, size, 0), cap <= value_mask(layout)
  require a.has_row(a_row, index), b.has_row(b_row, index)
  require every k in 0..columns {
    sums[k] == layout.capped_sums(a_row[k], b_row[k], layout.repeated(cap))
  }

  claim is_row_of_sums(layout, a, b, cap, sums, index)

  prove every k in 0..columns { is_clean(layout, sums[k]) } by {
    word.addition(layout, a_row[k], b_row[k], cap, 0)
  }

  prove every k in 0..columns {
    every shift in 0..64 {
      if starts_lane(layout, shift) {
        lane(layout, sums[k], shift) == capped_sum(a, b, cap, position_of(layout, index, k, shift))
      }
    }
  } by {
    word.addition(layout, a_row[k], b_row[k], cap, shift)
  }
}

proof fn adding_all_rows(layout: Layout, a: Reader, b: Reader, size: Int, cap: Value, sums: [Row]) {
  require a.has_read(layout, size, 0),
    b.has_read(layout, size, 0),
    sums.size == rows_for(layout, size)
  require every index, row in sums { is_row_of_sums(layout, a, b, cap, row, index) }

  claim is_segment(layout, sums, size)
  claim every at in 0..size { stored(layout, sums, at) == capped_sum(a, b, cap, at) }

  prove every at in 0..2 * segments.full_size {
    stored(layout, sums, at) == capped_sum(a, b, cap, at)
  } by {
    storage.lane_of_position(layout, sums, size, at)
  }
}
