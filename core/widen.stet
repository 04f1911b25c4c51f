// Reads a segment as if it were packed in wider lanes, a row at a time, without making a copy.
//
// A group's number is its lane's shift plus a constant for its row. So all the groups that one row
// gives to one wider row move the same distance, and a rotation and a mask move them together. The
// moves repeat wherever both layouts start a block, so they're planned once for the whole array.
import ./segments { SegmentSize }
import ./storage { Place, Row, Segment, columns, zero_row }
import ./word { Layout }

// Rotates a narrow row, and adds its bits under `mask` to the wide row that's being made.
type Move { mask: u64, row: u32, rotation: u8, ends_row: Bool = false }

// The moves repeat after `period_rows` narrow rows. There are none if the two layouts are the same.
pub type Plan { narrow: Layout, wide: Layout, moves: List<Move>, period_rows: Size }

// Plans for an array of `size` values.
pub fn Plan.new(narrow: Layout, wide: Layout, size: Size) -> Plan {
  require narrow.width <= wide.width

  if narrow == wide { return Plan { narrow, wide, moves: [], period_rows: 1 } }
  narrow_block = storage.groups_per_block(narrow)
  wide_block = storage.groups_per_block(wide)

  // This is under 64 * 64 groups, so it fits in one segment.
  period = narrow_block / narrow_block.gcd(wide_block) * wide_block
  groups = min(period, size.ceil_div(columns))

  var plan = Plan { narrow, wide, moves: [], period_rows: period / narrow.lane_count() }
  plan.moves.reserve(groups + wide.stride())
  step = narrow.stride() / narrow.stride().gcd(wide.stride()) * wide.stride()
  for block_start in 0..groups by wide_block {
    for first_group in block_start..block_start + wide.stride() {
      // A row past the array's end still needs one move, which reads an unused lane.
      plan.add_row(first_group, (groups - first_group).clamp(1, wide_block), step)
    }
  }

  plan
}

// Adds the moves for a wide row's lanes that start below `end`. Lanes that are `step` bits apart
// come from the same narrow row, unless a block ends between them.
inline fn Plan.add_row(edit self, first_group: Size, end: Int, step: Int) {
  for first_shift in 0..min(step, end) by @wide.stride() {
    for shift in first_shift..end by step {
      source = Place.of_group(@narrow, first_group + shift)
      mask = u64(@narrow.largest()) << shift
      if shift > first_shift and @moves[@moves.size - 1].row == source.row() {
        @moves[@moves.size - 1].mask |= mask
      } else {
        @moves.push(Move {
          row: u32(source.row()),
          rotation: u8((shift - source.shift).floor_mod(64)),
          mask,
        })
      }
    }
  }

  @moves[@moves.size - 1].ends_row = true
}

// Prefetching keeps pace with the narrow rows by counting them in fractions this small.
const parts_per_row = 1 << 16

pub type Reader {
  rows: [Row],
  moves: [Move],
  period_rows: Size,
  parts_per_wide_row: Size,
  period_start: Int = 0,
  next_move: Int = 0,
  parts_read: Int = 0,
}

pub inline fn Plan.reader(self, rows: [Row]) -> Reader {
  parts_per_wide_row = parts_per_row * @wide.lane_count() / @narrow.lane_count()
  Reader { rows, moves: @moves, period_rows: @period_rows, parts_per_wide_row }
}

// Returns the next wide row.
pub inline fn Reader.next(edit self) -> Row {
  var wide = zero_row
  if @moves.is_empty() {
    storage.read_ahead(@rows, @period_start)
    wide = @rows[@period_start]
    @period_start += 1
  } else {
    storage.read_ahead(@rows, @parts_read / parts_per_row)
    @parts_read += @parts_per_wide_row
    loop {
      move = @moves[@next_move]
      @next_move += 1

      // The last wide block may reach past the last narrow one, and its lanes there stay 0.
      if @rows.get(@period_start + move.row) is some(narrow) {
        for k in 0..columns { wide[k] |= narrow[k].rotate_left(move.rotation) & move.mask }
      }

      if move.ends_row { break }
    }

    if @next_move == @moves.size {
      @next_move = 0
      @period_start += @period_rows
    }
  }

  wide
}

// Returns a segment's values in the wider lanes.
simd fn Plan.repacked(self, rows: [Row], size: SegmentSize) -> Segment {
  var reader = @reader(rows)
  storage.filled_by(@wide, size, () => reader.next())
}

// Moves an array's values into wider lanes. Each segment is freed as soon as it has been replaced.
pub fn repack(edit parts: [Segment], size: Size, narrow: Layout, wide: Layout) {
  plan = Plan.new(narrow, wide, size)
  parts.parallel_each((index, edit rows) => {
    rows = plan.repacked(rows, segments.size_of(index, size))
  })
}
