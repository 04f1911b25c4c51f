// Follows a plan's moves through one segment.
part of widen

// Prefetching keeps pace with the narrow rows by counting them in *ticks*, or fractions this small.
const ticks_per_row = 1 << 16

pub type Reader {
  rows: [Row],
  moves: [Move],
  period_rows: Size,
  ticks_per_wide_row: Size,
  period_start: Int = 0,
  next_move: Int = 0,
  ticks_read: Int = 0,

  // For proofs only. `planned_size` is the whole array's, and `size` is the segment's.
  narrow: ProofOnly<Layout>,
  wide: ProofOnly<Layout>,
  planned_size: ProofOnly<Size>,
  size: ProofOnly<SegmentSize>,
  made: ProofOnly<Progress> = proof_only(Progress { rows: 0 }),
}
  claim is_plan(@narrow, @wide, @moves, @period_rows, @planned_size) and @made.rows >= 0
  claim if @made.rows < rows_for(@wide, @planned_size) {
    is_at_row(@narrow, @wide, @moves, @next_move, @period_start, @made.rows)
  }

// Whether it reads a sound segment of `size` values in `layout`, and has returned `count` rows.
pub spec fn Reader.has_read(self, layout: Layout, size: Int, count: Int) -> Bool {
  @is_sound() and @wide == layout and @size == size and @made.rows == count
}

spec fn Reader.is_sound(self) -> Bool {
  is_segment(@narrow, @rows, @size) and @size <= @planned_size
}

pub spec fn Reader.value(self, position: Int) -> Int { stored(@narrow, @rows, position) }

// Whether `row` is what it should return at `index`.
pub spec fn Reader.has_row(self, row: Row, index: Int) -> Bool {
  is_widened(@narrow, @wide, @rows, row, index)
}

// Whether `row` is the one that a segment would have at `index`, if it were packed in wide lanes.
pub spec fn is_widened(narrow: Layout, wide: Layout, rows: [Row], row: Row, index: Int) -> Bool {
  index >= 0 and is_clean_row(wide, row) and every k in 0..columns {
    every shift in 0..64 {
      if starts_lane(wide, shift) {
        lane(wide, row[k], shift) == stored(narrow, rows, position_of(wide, index, k, shift))
      }
    }
  }
}

pub inline fn Plan.reader(self, rows: [Row], size: SegmentSize) -> Reader {
  Reader {
    rows,
    moves: @moves,
    period_rows: @period_rows,
    ticks_per_wide_row: ticks_per_row * @wide.lane_count() / @narrow.lane_count(),
    narrow: proof_only(@narrow),
    wide: proof_only(@wide),
    planned_size: @size,
    size: proof_only(size),
  }
}

// Returns the next wide row.
pub inline fn Reader.next(edit self) -> Row {
  spec index = old @made.rows
  spec is_needed = (old self).is_sound() and index < rows_for(old @wide, old @size)
  claim @made.rows == index + 1
  claim if is_needed { is_widened(@narrow, @wide, @rows, result, index) }

  spec is_planned = index < rows_for(@wide, @planned_size)
  proof if is_needed {
    storage.rows_for_more(@wide, @size, @planned_size)
    storage.row_is_needed(@wide, @size, index)
  }

  var wide = zero_row
  if @moves.is_empty() {
    storage.read_ahead(@rows, @period_start)
    wide = @rows[@period_start]
    @period_start += 1
    proof if is_needed { same_layout(@wide, @rows, index) }
  } else {
    storage.read_ahead(@rows, @ticks_read / ticks_per_row)
    @ticks_read += @ticks_per_wide_row
    spec in_period = row_after(@moves, @next_move)
    loop {
      invariant if is_planned {
        0 <= @next_move < @moves.size
          and row_after(@moves, @next_move) == in_period
          and has_lanes(@narrow, @wide, @rows, wide, index, filled_after(@moves, @next_move))
      }

      spec (before, filled) = (wide, filled_after(@moves, @next_move))
      move = @moves[@next_move]
      @next_move += 1

      // The last wide block may reach past the last narrow one, and its lanes there stay 0.
      if @rows.get(@period_start + move.row) is some(narrow) {
        for k in 0..columns { wide[k] |= narrow[k].rotate_left(move.rotation) & move.mask }
      }

      proof if is_planned {
        moving(@narrow, @wide, @rows, @period_start, move, index, filled, before, wide)
      }

      if move.ends_row {
        // Any lane that no move has filled is past the array's end.
        proof if is_needed {
          later_row(@wide, move.target.filled, index - in_period, in_period, @planned_size)
          finishing_row(
            @narrow, @wide, @rows, @size, @planned_size, wide, index, move.target.filled,
          )
        }

        break
      }
    }

    if @next_move == @moves.size {
      proof if is_planned {
        storage.rows_from_block(@narrow, @period_start, @period_rows)
        storage.rows_from_block(@wide, index - in_period, in_period + 1)
      }

      @next_move = 0
      @period_start += @period_rows
    }
  }

  @made = proof_only(Progress { rows: index + 1 })
  wide
}
