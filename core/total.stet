// Adds up a segment's lanes, a word at a time.
import cpu/simd512
import ./bitmap { Bitmap }
import ./run { Run }
import ./storage { Place, Row, columns, zero_row }
import ./word { Layout }

pub simd fn of_all(layout: Layout, rows: [Row]) -> i128 {
  simd512.enable()
  sum_lanes(layout, rows, _ => zero_row, (packed, _) => packed)
}

pub fn of_selected(layout: Layout, rows: [Row], selected: Bitmap) -> i128 {
  // Fetching two values takes about as long as scanning three rows.
  if selected.count * 3 < rows.size * 2 {
    of_few(layout, rows, selected)
  } else {
    of_many(layout, rows, selected)
  }
}

// Reads only the words that hold a selected value. It asks for them all before it waits for any.
simd fn of_few(layout: Layout, rows: [Row], selected: Bitmap) -> i128 {
  var lanes = List<Lane>()
  lanes.reserve_exact(selected.count)
  selected.each_unordered(offset => {
    place = Place.of_group(layout, offset / columns)
    rows[place.row()].prefetch(offset % columns)
    lanes.push(Lane { row: u32(place.row()), column: u8(offset % columns), shift: u8(place.shift) })
  })

  lanes.sum(lane => i128(layout.lane_at(rows[lane.row][lane.column], lane.shift)))
}

type Lane { row: u32, column: u8, shift: u8 }

simd fn of_many(layout: Layout, rows: [Row], selected: Bitmap) -> i128 {
  simd512.enable()
  groups = storage.groups_per_block(layout)
  ones = layout.ones()
  sum_lanes(
    layout,
    rows,
    block => selected.bits_from(block * groups),
    (packed, bits) => packed & layout.mask_of(bits & ones),
  )
}

// `bits_of(block)` gives a bit for each of a block's values. `keep(packed, bits)` clears the lanes
// of a word that shouldn't count, and finds each lane's bit at that lane's shift.
inline fn sum_lanes(
  layout: Layout,
  rows: [Row],
  bits_of: fn(Int) -> Row,
  keep: fn(u64, u64) -> u64,
) -> i128 {
  block_count = rows.size / layout.stride()
  var totals = zero_row

  // One-bit lanes would have very short runs, and their total is just a count of bits.
  if layout.width == 1 {
    each_kept_row(Layout { width: 1 }, rows, 0, block_count, bits_of, keep, row => {
      for k in 0..columns { totals[k] +%= u64(row[k].count_ones()) }
    })

    return totals.sum()
  }

  split = run.split_of(layout)
  even_lanes = layout.even_lanes()
  run_blocks = run.most_rows(layout) / layout.stride()
  for run_start in 0..block_count by run_blocks {
    var sums = Run {}
    run_end = min(run_start + run_blocks, block_count)
    each_kept_row(
      layout,
      rows,
      run_start,
      run_end,
      bits_of,
      keep,
      row => sums.add(split, even_lanes, row),
    )

    // Halves have room for a whole segment, so this is their only run.
    if layout.width >= 32 {
      var total = i128(0)
      for k in 0..columns { total += sums.sum_of_halves(k) }
      return total
    }

    in_run = sums.field_sums(layout)
    for k in 0..columns { totals[k] +%= in_run[k] }
  }

  totals.sum()
}

// Visits the rows of the blocks from `start` up to `end`, with just the lanes that count.
inline fn each_kept_row(
  layout: Layout,
  rows: [Row],
  start: Size,
  end: Size,
  bits_of: fn(Int) -> Row,
  keep: fn(u64, u64) -> u64,
  visit: fn(Row),
) {
  for block in start..end {
    var bits = bits_of(block)
    for index in block * layout.stride()..(block + 1) * layout.stride() {
      storage.read_ahead(rows, index)
      var row = copy rows[index]
      for k in 0..columns {
        row[k] = keep(row[k], bits[k])
        bits[k] >>= 1
      }

      visit(row)
    }
  }
}
