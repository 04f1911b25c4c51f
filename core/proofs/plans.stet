// What makes a plan's moves right.
part of widen

// What a proof needs to know of a move: the wide row that it adds to, and the masks of that row's
// moves up to and including this one.
spec data Target { row: Int, filled: u64 }

// Whether a move only takes whole narrow lanes, to the wide lanes where their groups belong.
spec fn is_right(
  narrow: Layout,
  wide: Layout,
  mask: u64,
  from: Int,
  rotation: Int,
  to: Int,
) -> Bool {
  opaque

  from >= 0
    and to >= 0
    and is_clean(wide, mask)
    and rotation == (first_group_of(narrow, from) - first_group_of(wide, to)).floor_mod(64)
    and every shift in 0..64 {
      if starts_lane(wide, shift) and lane(wide, mask, shift) != 0 {
        lane(wide, mask, shift) == value_mask(narrow)
          and row_of(narrow, first_group_of(wide, to) + shift) == from
      }
    }
}

// The wide row that's being made once the first `count` moves are done.
spec fn row_after(moves: [Move], count: Int) -> Int {
  if count <= 0 or count > moves.size { return 0 }
  moves[count - 1].target.row + Int(moves[count - 1].ends_row)
}

// The lanes of that row that have been filled by then.
spec fn filled_after(moves: [Move], count: Int) -> u64 {
  if count <= 0 or count > moves.size or moves[count - 1].ends_row { return 0 }
  moves[count - 1].target.filled
}

// Whether each of a wide row's lanes is filled, unless it's past the array's end.
spec fn is_complete(wide: Layout, filled: u64, row: Int, size: Int) -> Bool {
  opaque

  row >= 0 and every shift in 0..64 {
    if starts_lane(wide, shift) and position_of(wide, row, 0, shift) < size {
      lane(wide, filled, shift) != 0
    }
  }
}

// Whether the moves make the wide rows one after another, and leave none incomplete.
spec fn are_right(narrow: Layout, wide: Layout, moves: [Move], size: Int) -> Bool {
  every i, move in moves {
    is_right(narrow, wide, move.mask, move.row, move.rotation, move.target.row)
      and move.target.row == row_after(moves, i)
      and move.target.filled == filled_after(moves, i) | move.mask
      and (not move.ends_row or is_complete(wide, move.target.filled, move.target.row, size))
  }
}

spec fn is_in_row(moves: [Move]) -> Bool { moves.size > 0 and not moves[moves.size - 1].ends_row }

spec fn has_made(narrow: Layout, wide: Layout, moves: [Move], size: Int, row_count: Int) -> Bool {
  are_right(narrow, wide, moves, size)
    and not is_in_row(moves)
    and row_after(moves, moves.size) == row_count
}

// Whether `add_row` has filled all the lanes that it visits before `next`, on its pass from
// `first`.
spec fn has_filled(wide: Layout, filled: u64, end: Int, step: Int, first: Int, next: Int) -> Bool {
  step > 0 and every shift in 0..64 {
    if starts_lane(wide, shift)
        and shift < end
        and (shift % step < first or (shift % step == first and shift < next)) {
      lane(wide, filled, shift) != 0
    }
  }
}

// Whether two rows start blocks with the same group.
spec fn line_up(narrow: Layout, wide: Layout, narrow_row: Int, wide_row: Int) -> Bool {
  starts_block(narrow, narrow_row)
    and starts_block(wide, wide_row)
    and first_group_of(narrow, narrow_row) == first_group_of(wide, wide_row)
}

// The moves either make all the rows that `size` values need, or can be repeated.
spec fn is_plan(narrow: Layout, wide: Layout, moves: [Move], period_rows: Int, size: Int) -> Bool {
  if narrow.width > wide.width or size < 0 { return false }
  if moves.is_empty() { return narrow == wide or size == 0 }
  rows_made = row_after(moves, moves.size)
  are_right(narrow, wide, moves, size)
    and moves[moves.size - 1].ends_row
    and (rows_made >= rows_for(wide, size) or line_up(narrow, wide, period_rows, rows_made))
}

proof fn first_lane_of_move(narrow: Layout, wide: Layout, to: Int, shift: Shift) {
  require narrow.width <= wide.width, to >= 0, starts_lane(wide, shift)

  spec group = first_group_of(wide, to) + shift
  spec rotation = (shift - shift_of(narrow, group)).floor_mod(64)
  spec mask = value_mask(narrow) <<% shift
  claim is_right(narrow, wide, mask, row_of(narrow, group), rotation, to)

  storage.lane_of_group(narrow, group)
  word.one_lane_mask(narrow, wide, shift)
}

// Lanes that go from the same row to the same row need the same rotation.
proof fn merging_moves(narrow: Layout, wide: Layout, move: Move, mask: u64, rotation: Int) {
  spec to = move.target.row

  require is_right(narrow, wide, move.mask, move.row, move.rotation, to)
  require is_right(narrow, wide, mask, move.row, rotation, to)

  claim is_right(narrow, wide, move.mask | mask, move.row, move.rotation, to)

  word.lanes_of_either(wide, move.mask, mask)
  unfold is_right(narrow, wide, move.mask, move.row, move.rotation, to)
  unfold is_right(narrow, wide, mask, move.row, rotation, to)
  unfold is_right(narrow, wide, move.mask | mask, move.row, move.rotation, to)
}

// Going by `step` from each of the lanes below it visits every lane, and nothing else.
proof fn stepping(wide: Layout, step: Int) {
  require step > 0, step % (wide.width + 1) == 0

  claim every shift in 0..64 {
    starts_lane(wide, shift)
      == (shift < block_groups(wide) and shift % step % (wide.width + 1) == 0)
  }
}

proof fn filling_next(narrow: Layout, wide: Layout, filled: u64, end: Int, step: Int, next: Shift) {
  require narrow.width <= wide.width, starts_lane(wide, next), step > 0
  require has_filled(wide, filled, end, step, next % step, next)

  spec mask = value_mask(narrow) <<% next
  claim has_filled(wide, filled | mask, end, step, next % step, next + step)
  claim (next + step) % step == next % step

  word.one_lane_mask(narrow, wide, next)
  word.lanes_of_either(wide, filled, mask)
  prove every shift in next + 1..next + step { shift % step != next % step }
}

proof fn filling_class(wide: Layout, filled: u64, end: Int, step: Int, first: Int, next: Int) {
  require has_filled(wide, filled, end, step, first, next), next >= end
  require first >= 0, first % (wide.width + 1) == 0, step % (wide.width + 1) == 0

  claim has_filled(wide, filled, end, step, first + wide.width + 1, 0)

  stepping(wide, step)
}
