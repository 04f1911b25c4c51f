// Why following a plan gives a segment's values, in any of the plan's periods.
part of widen

// How many wide rows a Reader has returned.
spec data Progress { rows: Int }

// Whether a reader that has returned `made` rows is at the moves for the next one.
spec fn is_at_row(
  narrow: Layout,
  wide: Layout,
  moves: [Move],
  next_move: Int,
  period_start: Int,
  made: Int,
) -> Bool {
  if moves.is_empty() { return period_start == made }
  0 <= next_move < moves.size
    and (next_move == 0 or moves[next_move - 1].ends_row)
    and line_up(narrow, wide, period_start, made - row_after(moves, next_move))
}

// Whether a clean wide row has the segment's values in the lanes under `filled`, and 0 in the rest.
spec fn has_lanes(
  narrow: Layout,
  wide: Layout,
  rows: [Row],
  row: Row,
  index: Int,
  filled: u64,
) -> Bool {
  opaque

  index >= 0 and is_clean_row(wide, row) and every k in 0..columns {
    every shift in 0..64 {
      if starts_lane(wide, shift) {
        lane(wide, row[k], shift)
          == if lane(wide, filled, shift) == 0 {
            0
          } else {
            stored(narrow, rows, position_of(wide, index, k, shift))
          }
      }
    }
  }
}

spec fn moved(rows: [Row], period_start: Int, move: Move, column: Int) -> u64 {
  require 0 <= column < columns

  from = period_start + move.row
  if 0 <= from < rows.size { rows[from][column].rotate_left(move.rotation) & move.mask } else { 0 }
}

proof fn moving_lane(
  narrow: Layout,
  wide: Layout,
  rows: [Row],
  period_start: Int,
  move: Move,
  index: Int,
  k: Int,
  shift: Shift,
) {
  require narrow.width <= wide.width, 0 <= k < columns, starts_lane(wide, shift), index >= 0
  require is_right(narrow, wide, move.mask, move.row, move.rotation, move.target.row)
  require line_up(narrow, wide, period_start, index - move.target.row)

  spec value = stored(narrow, rows, position_of(wide, index, k, shift))
  claim lane(wide, moved(rows, period_start, move, k), shift)
    == if lane(wide, move.mask, shift) == 0 { 0 } else { value }

  spec group = first_group_of(wide, move.target.row) + shift
  spec from = period_start + move.row
  storage.rows_from_block(wide, index - move.target.row, move.target.row)
  storage.groups_from_block(narrow, period_start, group)
  storage.lane_of_group(narrow, group)
  prove position_of(wide, index, k, shift) / columns == first_group_of(narrow, period_start) + group
  if from < rows.size {
    word.lane_of_both(wide, rows[from][k].rotate_left(move.rotation), move.mask, shift)
    if lane(wide, move.mask, shift) != 0 {
      word.rotating(narrow, wide, rows[from][k], shift_of(narrow, group), shift, move.rotation)
    }
  }
}

// A lane that gets its value from two moves has it just the same.
proof fn adding_to_lane(
  wide: Layout,
  a: u64,
  b: u64,
  a_mask: u64,
  b_mask: u64,
  shift: Shift,
  value: Int,
) {
  require lane(wide, a, shift) == if lane(wide, a_mask, shift) == 0 { 0 } else { value }
  require lane(wide, b, shift) == if lane(wide, b_mask, shift) == 0 { 0 } else { value }

  claim lane(wide, a | b, shift) == if lane(wide, a_mask | b_mask, shift) == 0 { 0 } else { value }

  word.lanes_of_either(wide, a, b)
  word.lanes_of_either(wide, a_mask, b_mask)
  either(lane(wide, a, shift), lane(wide, b, shift))
}

proof fn either(a: u64, b: u64) {
  claim if a == 0 { a | b == b } by bits
  claim if b == 0 or a == b { a | b == a } by bits
  claim (a | b == 0) == (a == 0 and b == 0) by bits
}

proof fn moving(
  narrow: Layout,
  wide: Layout,
  rows: [Row],
  period_start: Int,
  move: Move,
  index: Int,
  filled: u64,
  before: Row,
  after: Row,
) {
  require narrow.width <= wide.width, has_lanes(narrow, wide, rows, before, index, filled)
  require is_right(narrow, wide, move.mask, move.row, move.rotation, move.target.row)
  require line_up(narrow, wide, period_start, index - move.target.row)
  require every k in 0..columns { after[k] == before[k] | moved(rows, period_start, move, k) }

  claim has_lanes(narrow, wide, rows, after, index, filled | move.mask)

  prove every k in 0..columns { is_clean(wide, after[k]) } by {
    if rows.get(period_start + move.row) is some(row) {
      word.lane_of_both(wide, row[k].rotate_left(move.rotation), move.mask, 0)
    }

    word.lanes_of_either(wide, before[k], moved(rows, period_start, move, k))
  }

  prove every k in 0..columns {
    every shift in 0..64 {
      if starts_lane(wide, shift) {
        lane(wide, after[k], shift)
          == if lane(wide, filled | move.mask, shift) == 0 {
            0
          } else {
            stored(narrow, rows, position_of(wide, index, k, shift))
          }
      }
    }
  } by {
    moving_lane(narrow, wide, rows, period_start, move, index, k, shift)
    value = stored(narrow, rows, position_of(wide, index, k, shift))
    adding_to_lane(
      wide,
      before[k],
      moved(rows, period_start, move, k),
      filled,
      move.mask,
      shift,
      value,
    )
  }
}

// A row in a later period needs no lane that the same row of the first one doesn't.
proof fn later_row(wide: Layout, filled: u64, start: Int, row: Int, size: Int) {
  require starts_block(wide, start), is_complete(wide, filled, row, size)

  claim is_complete(wide, filled, start + row, size)
}

// The lanes that a plan leaves out are past the array's end, where the narrow ones hold 0 too.
proof fn finishing_row(
  narrow: Layout,
  wide: Layout,
  rows: [Row],
  size: Int,
  planned_size: Int,
  row: Row,
  index: Int,
  filled: u64,
) {
  require is_segment(narrow, rows, size), size <= planned_size, 0 <= index < rows_for(wide, size)
  require has_lanes(narrow, wide, rows, row, index, filled),
    is_complete(wide, filled, index, planned_size)

  claim is_widened(narrow, wide, rows, row, index)

  storage.row_is_needed(wide, size, index)
}

proof fn same_layout(layout: Layout, rows: [Row], index: Int) {
  require 0 <= index < rows.size, is_clean_row(layout, rows[index])

  claim is_widened(layout, layout, rows, rows[index], index)

  storage.stored_in_row(layout, rows, index)
}

proof fn repacking(narrow: Layout, wide: Layout, before: [Row], after: [Row], size: Int) {
  require is_segment(narrow, before, size), after.size == rows_for(wide, size)
  require every index, row in after { is_widened(narrow, wide, before, row, index) }

  claim is_repacked(narrow, wide, before, after, size)

  prove every at in 0..2 * segments.full_size {
    stored(wide, after, at) == stored(narrow, before, at)
  } by {
    storage.lane_of_position(wide, after, size, at)
  }
}
