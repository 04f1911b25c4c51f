// Reads a segment as if it were packed in wider lanes, a row at a time, without making a copy.
//
// A group's number is its lane's shift plus a constant for its row. So all the groups that one row
// gives to one wider row move the same distance, and a rotation and a mask move them together. The
// moves repeat wherever both layouts start a block, so they're planned once for the whole array.
part reader, proofs/plans, proofs/readers

import ./segments { SegmentSize }
import ./storage {
  Place, Row, Segment, block_groups, columns, first_group_of, is_clean_row, is_segment, stored,
  position_of, row_of, rows_for, shift_of, starts_block, zero_row,
}
import ./word { Layout, Shift, is_clean, lane, starts_lane, value_mask }

// Rotates a narrow row, and adds its bits under `mask` to the wide row that's being made.
type Move { mask: u64, row: u32, rotation: u8, ends_row: Bool = false, target: ProofOnly<Target> }

// The moves repeat after `period_rows` narrow rows. There are none if the two layouts are the same.
pub type Plan {
  narrow: Layout,
  wide: Layout,
  moves: List<Move>,
  period_rows: Size,
  size: ProofOnly<Size>,
}
  claim is_plan(@narrow, @wide, @moves, @period_rows, @size)

// Plans for an array of `size` values.
pub fn Plan.new(narrow: Layout, wide: Layout, size: Size) -> Plan {
  require narrow.width <= wide.width

  claim result.is_for(narrow, wide, size)

  if narrow == wide {
    return Plan { narrow, wide, moves: [], period_rows: 1, size: proof_only(size) }
  }

  narrow_block = storage.groups_per_block(narrow)
  wide_block = storage.groups_per_block(wide)

  // This is under 64 * 64 groups, so it fits in one segment.
  period = least_common_multiple(narrow_block, wide_block)
  groups = min(period, size.ceil_div(columns))

  var moves = List<Move>()
  moves.reserve(groups + wide.stride())
  step = least_common_multiple(narrow.stride(), wide.stride())
  var block_start = 0
  while block_start < groups {
    invariant 0 <= block_start <= period and block_start % wide_block == 0

    // The moves so far make all the rows of the earlier blocks.
    invariant has_made(narrow, wide, moves, size, row_of(wide, block_start))

    proof storage.block_at_group(wide, block_start)
    prove block_start + wide_block <= period
    for i in 0..wide.stride() {
      invariant has_made(narrow, wide, moves, size, row_of(wide, block_start) + i)

      // A row past the array's end still needs one move, which reads an unused lane.
      first_group = block_start + i
      end = (groups - first_group).clamp(1, wide_block)
      prove every shift in end..64 {
        not starts_lane(wide, shift) or (first_group + shift) * columns >= size
      } by {
        storage.lane_ends_in_block(wide, shift)
      }

      add_row(edit moves, narrow, wide, first_group, end, step, proof_only(size))
    }

    block_start += wide_block
  }

  proof storage.block_at_group(wide, block_start)
  proof storage.block_at_group(narrow, period)
  proof if groups < period { storage.rows_for_more(wide, size, block_start * columns) }
  Plan { narrow, wide, moves, period_rows: period / narrow.lane_count(), size: proof_only(size) }
}

pub spec fn Plan.is_for(self, narrow: Layout, wide: Layout, size: Int) -> Bool {
  @narrow == narrow and @wide == wide and @size == size
}

fn least_common_multiple(a: Int, b: Int) -> Int {
  require 0 < a <= 64, 0 < b <= 64

  claim 0 < result <= 64 * 64 and result % a == 0 and result % b == 0

  divisor = a.gcd(b)
  a / divisor * b
}

// Adds the moves for a wide row's lanes that start below `end`. Lanes that are `step` bits apart
// come from the same narrow row, unless a block ends between them.
inline fn add_row(
  edit moves: List<Move>,
  narrow: Layout,
  wide: Layout,
  first_group: Size,
  end: Int,
  step: Int,
  size: ProofOnly<Size>,
) {
  spec row = row_after(old moves, old moves.size)
  proved require has_made(narrow, wide, moves, size, row), first_group == first_group_of(wide, row)
  proved require narrow.width <= wide.width,
    step > 0,
    step % (wide.width + 1) == 0,
    0 < end <= block_groups(wide)
  proved require every shift in end..64 {
    not starts_lane(wide, shift) or (first_group + shift) * columns >= size
  }

  claim has_made(narrow, wide, moves, size, row + 1)

  var first_shift = 0
  while first_shift < min(step, end) {
    invariant first_shift >= 0 and first_shift % (wide.width + 1) == 0
    invariant are_right(narrow, wide, moves, size) and row_after(moves, moves.size) == row
    invariant first_shift == 0 or is_in_row(moves)

    // The lanes that are done are those a whole number of steps from an earlier `first_shift`.
    invariant has_filled(wide, filled_after(moves, moves.size), end, step, first_shift, 0)

    var shift = first_shift
    while shift < end {
      invariant shift >= first_shift and shift % step == first_shift
      invariant are_right(narrow, wide, moves, size) and row_after(moves, moves.size) == row
      invariant shift == 0 or is_in_row(moves)

      // The earlier passes' lanes are filled, and so are this one's below `shift`.
      invariant has_filled(wide, filled_after(moves, moves.size), end, step, first_shift, shift)

      proof filling_next(narrow, wide, filled_after(moves, moves.size), end, step, shift)
      add_lane(edit moves, narrow, wide, first_group, shift, shift > first_shift, size)
      shift += step
    }

    proof filling_class(wide, filled_after(moves, moves.size), end, step, first_shift, shift)
    first_shift += wide.stride()
  }

  moves[moves.size - 1].ends_row = true
}

// Adds the move for one lane. If `may_share`, the last move is for the same wide row.
inline fn add_lane(
  edit moves: List<Move>,
  narrow: Layout,
  wide: Layout,
  first_group: Size,
  shift: Shift,
  may_share: Bool,
  size: ProofOnly<Size>,
) {
  spec row = row_after(old moves, old moves.size)
  spec filled = filled_after(old moves, old moves.size) | (value_mask(narrow) <<% shift)
  proved require are_right(narrow, wide, moves, size), first_group == first_group_of(wide, row)
  proved require narrow.width <= wide.width,
    starts_lane(wide, shift),
    not may_share or is_in_row(moves)

  claim are_right(narrow, wide, moves, size) and is_in_row(moves)
  claim row_after(moves, moves.size) == row and filled_after(moves, moves.size) == filled

  proof first_lane_of_move(narrow, wide, row, shift)
  source = Place.of_group(narrow, first_group + shift)
  mask = u64(narrow.largest()) << shift
  rotation = u8((shift - source.shift).floor_mod(64))
  spec target = Target { row, filled }
  if may_share and moves[moves.size - 1].row == source.row() {
    proof merging_moves(narrow, wide, moves[moves.size - 1], mask, rotation)
    spec earlier = filled_after(moves, moves.size - 1)
    prove filled == earlier | (moves[moves.size - 1].mask | mask)
    edit last = moves[moves.size - 1]
    last.mask |= mask
    last.target = proof_only(target)
  } else {
    moves.push(Move { row: u32(source.row()), rotation, mask, target: proof_only(target) })
  }
}

// Whether `after` is a sound segment in wide lanes, with the values that `before` has in narrow
// ones.
pub spec fn is_repacked(
  narrow: Layout,
  wide: Layout,
  before: [Row],
  after: [Row],
  size: Int,
) -> Bool {
  is_segment(wide, after, size)
    and every at in 0..size { stored(wide, after, at) == stored(narrow, before, at) }
}

// Returns a segment's values in the wider lanes.
simd fn Plan.repacked(self, rows: [Row], size: SegmentSize) -> Segment {
  spec is_sound = is_segment(@narrow, rows, size) and size <= @size
  claim if is_sound { is_repacked(@narrow, @wide, rows, result, size) }

  var reader = @reader(rows, size)
  count = storage.rows_needed(@wide, size)
  var widened = storage.with_room_for(count)
  for _done in 0..count {
    // Each row so far has the narrow segment's values.
    invariant if is_sound {
      every i, row in widened { is_widened(@narrow, @wide, rows, row, i) }
    }

    storage.push_row(edit widened, reader.next())
  }

  proof if is_sound { repacking(@narrow, @wide, rows, widened, size) }
  widened
}

// Moves an array's values into wider lanes. Each segment is freed as soon as it has been replaced.
pub fn repack(edit all_segments: [Segment], size: Size, narrow: Layout, wide: Layout) {
  claim if storage.is_array(narrow, old all_segments, size) {
    every i, rows in all_segments {
      is_repacked(narrow, wide, (old all_segments)[i], rows, segments.spec_size_of(i, size))
    }
  }

  plan = Plan.new(narrow, wide, size)
  all_segments.parallel_each((index, edit rows) => {
    rows = plan.repacked(rows, segments.size_of(index, size))
  })
}
