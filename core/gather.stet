// Gathers the answers of a test from each row's guard bits into a Bitmap. masking.stet goes the
// other way, from bits to lanes.
//
// A row's answers are a lane apart, and a block has as many rows as a lane has bits. So shifting
// what's been found by one before each row fills the gaps. At width 2, for a block's groups:
//
//                     lane 2   lane 1   lane 0
//     a packed word   g v v    g v v    g v v
//     after row 0     6 . .    3 . .    0 . .
//     after row 1     7 6 .    4 3 .    1 0 .
//     after row 2     8 7 6    5 4 3    2 1 0
part proofs/gather

import ./bitmap { Bitmap }
import ./segments { SegmentSize }
import ./storage { Row, block_groups, columns, position_of, row_of, rows_for, zero_row }
import ./word { Layout, Shift, is_guard_set, starts_lane }

pub type Gatherer {
  block_bits: Int,
  rows: List<Row>,

  // A block may give fewer than 64 bits for each column, so they wait here until they fill a row.
  pending: Row = zero_row,
  pending_bits: Shift = 0,

  layout: ProofOnly<Layout>,

  // Whether each position passes the test.
  answers: ProofOnly<List<Bool>>,
}

// Whether it has the answers that are in the first `row_count` rows, which make whole blocks.
pub spec fn Gatherer.has_gathered(self, row_count: Int) -> Bool {
  row_count == @rows_done() and @is_sound()
}

spec fn Gatherer.groups_done(self) -> Int { @rows.size * 64 + @pending_bits }

spec fn Gatherer.rows_done(self) -> Int { row_of(@layout, @groups_done()) }

spec fn Gatherer.is_sound(self) -> Bool {
  opaque

  @block_bits == block_groups(@layout)
    and @groups_done() % block_groups(@layout) == 0
    and (every i, row in @rows { has_answers(row, @answers, i * 64, 64) })
    and has_answers(@pending, @answers, @rows.size * 64, @pending_bits)
}

// Whether `passed` has the guard bits of just the lanes that pass, for the row at `index`.
pub spec fn marks(layout: Layout, passed: Row, answers: [Bool], index: Int) -> Bool {
  index >= 0
    and (every k in 0..columns { passed[k] & layout.guards() == passed[k] })
    and every k in 0..columns {
      every shift in 0..64 {
        if starts_lane(layout, shift) {
          is_guard_set(layout, passed[k], shift)
            == passes(answers, position_of(layout, index, k, shift))
        }
      }
    }
}

pub spec fn passes(answers: [Bool], position: Int) -> Bool { answers.get(position) else false }

pub inline fn Gatherer.new(
  layout: Layout,
  row_count: Size,
  answers: ProofOnly<List<Bool>>,
) -> Gatherer {
  claim result.has_gathered(0)

  rows = storage.with_room_for(row_count * layout.lane_count() / 64 + 1)
  Gatherer {
    block_bits: storage.groups_per_block(layout),
    rows,
    layout: proof_only(layout),
    answers,
  }
}

// Adds a row's guard bits to those that were found in its block. They slide down as the later rows
// come in, and end at their groups' numbers.
pub inline fn slid(found: Row, passed: Row) -> Row {
  claim every k in 0..columns { result[k] == (found[k] >> 1) | passed[k] }

  var both = zero_row
  for k in 0..columns { both[k] = (found[k] >> 1) | passed[k] }
  both
}

// Adds the bits that were found in a whole block.
pub inline fn Gatherer.add_block(edit self, found: Row) {
  spec start = (old self).rows_done()
  spec stride = old @layout.width + 1
  spec is_sound =
    (old self).is_sound() and has_slid(old @layout, found, old @answers, start, stride)
  claim if is_sound { @has_gathered(start + stride) }

  spec first = @rows.size * 64
  proof if is_sound {
    storage.block_at_group(@layout, @groups_done())
    whole_block(@layout, found, @answers, start)
  }

  for k in 0..columns { @pending[k] |= found[k] <<% @pending_bits }
  proof if is_sound {
    joining(old @pending, found, @pending, @answers, first, @pending_bits, @block_bits)
  }

  if @pending_bits + @block_bits >= 64 {
    @rows.push(@pending)

    // Keep what didn't fit. That takes two shifts, since one can't be by 64.
    for k in 0..columns { @pending[k] = (found[k] >> 1) >> (63 - @pending_bits) }
    proof if is_sound {
      spilling(found, @pending, @answers, first, @pending_bits, @block_bits)
    }
  }

  @pending_bits = (@pending_bits + @block_bits) % 64
}

pub inline fn Gatherer.finish(take self, size: SegmentSize) -> Bitmap {
  claim if @has_gathered(rows_for(@layout, size)) {
    result.size == size and every at in 0..size { result.contains(at) == passes(@answers, at) }
  }

  proof if @groups_done() * columns < size { storage.row_is_there(@layout, size, @groups_done()) }
  @rows.push(@pending)
  Bitmap.trimmed(@rows, size)
}
