// Adds up a segment's lanes, a word at a time.
//
// A lane has no room for a long sum, so the odd and the even lanes are summed apart. That gives
// each a *field* of two lanes, in which a run of many rows can be summed. The fields are only taken
// apart at the end of each run.
import cpu/simd512
import ./bitmap { Bitmap }
import ./storage { Place, Row, columns, zero_row }
import ./word { Layout }

pub simd fn of_all(layout: Layout, rows: [Row]) -> i128 {
  simd512.enable()
  sum_lanes(layout, rows, _ => zero_row, (packed, _) => packed)
}

pub fn of_selected(layout: Layout, rows: [Row], selected: Bitmap) -> i128 {
  // Fetching two values takes about as long as scanning three rows.
  if selected.count * 3 < rows.size * 2 {
    of_few(layout, rows, selected)
  } else {
    of_many(layout, rows, selected)
  }
}

// Reads only the words that hold a selected value. It asks for them all before it waits for any.
simd fn of_few(layout: Layout, rows: [Row], selected: Bitmap) -> i128 {
  var lanes = List<Lane>()
  lanes.reserve_exact(selected.count)
  selected.each_unordered(offset => {
    place = Place.of_group(layout, offset / columns)
    rows[place.row()].prefetch(offset % columns)
    lanes.push(Lane { row: u32(place.row()), column: u8(offset % columns), shift: u8(place.shift) })
  })

  lanes.sum(lane => i128(layout.lane_at(rows[lane.row][lane.column], lane.shift)))
}

type Lane { row: u32, column: u8, shift: u8 }

simd fn of_many(layout: Layout, rows: [Row], selected: Bitmap) -> i128 {
  simd512.enable()
  groups = storage.groups_per_block(layout)
  ones = layout.ones()
  sum_lanes(
    layout,
    rows,
    block => selected.bits_from(block * groups),
    (packed, bits) => packed & layout.mask_of(bits & ones),
  )
}

// `bits_of(block)` gives a bit for each of a block's values. `keep(packed, bits)` clears the lanes
// of a word that shouldn't count, and finds each lane's bit at that lane's shift.
inline fn sum_lanes(
  layout: Layout,
  rows: [Row],
  bits_of: fn(Int) -> Row,
  keep: fn(u64, u64) -> u64,
) -> i128 {
  block_count = rows.size / layout.stride()
  var totals = zero_row

  // One-bit lanes would have very short runs, and their total is just a count of bits.
  if layout.width == 1 {
    each_kept_row(Layout { width: 1 }, rows, 0, block_count, bits_of, keep, row => {
      for k in 0..columns { totals[k] +%= u64(row[k].count_ones()) }
    })

    return totals.sum()
  }

  // A lane that has its word to itself is summed as two halves.
  split = min(layout.stride(), 32)
  even_lanes = layout.even_lanes()

  // A value is below 2^(split - 1), so a field of 2 * split bits has room for this many.
  run_rows = 2 << split
  run_blocks = run_rows / layout.stride()
  for run_start in 0..block_count by run_blocks {
    // The top lane may have no room above it, so all but the lowest lane move down one.
    var words = zero_row, upper = zero_row, odd = zero_row
    run_end = min(run_start + run_blocks, block_count)
    each_kept_row(layout, rows, run_start, run_end, bits_of, keep, row => {
      for k in 0..columns {
        words[k] +%= row[k]
        upper[k] +%= row[k] >> split
        odd[k] +%= (row[k] >> split) & even_lanes
      }
    })

    // The sum of whole words may have wrapped, but what the lowest lanes gave it hasn't.
    for k in 0..columns { totals[k] +%= words[k] -% (upper[k] <<% split) }

    // Halves have room for a whole segment, so this is their only run.
    if layout.stride() > split { return i128(totals.sum()) + i128(upper.sum()) * (1 << 32) }

    field = u64.max_value() >> (64 - 2 * split)
    for shift in 0..64 - split by 2 * split {
      for k in 0..columns {
        even = (upper[k] -% odd[k]) >> split
        totals[k] +%= ((odd[k] >> shift) & field) +% ((even >> shift) & field)
      }
    }
  }

  totals.sum()
}

// Visits the rows of the blocks from `start` up to `end`, with just the lanes that count.
inline fn each_kept_row(
  layout: Layout,
  rows: [Row],
  start: Size,
  end: Size,
  bits_of: fn(Int) -> Row,
  keep: fn(u64, u64) -> u64,
  visit: fn(Row),
) {
  for block in start..end {
    var bits = bits_of(block)
    for index in block * layout.stride()..(block + 1) * layout.stride() {
      storage.read_ahead(rows, index)
      var row = copy rows[index]
      for k in 0..columns {
        row[k] = keep(row[k], bits[k])
        bits[k] >>= 1
      }

      visit(row)
    }
  }
}
