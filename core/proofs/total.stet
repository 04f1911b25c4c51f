// From a run's sums, which go by column, row and lane, to the sum over a segment's positions.
part of total

// No segment has more blocks than this, or more rows.
const most_blocks = 1 << 9
const most_segment_rows = 1 << 15

spec fn first_row(layout: Layout, block: Int) -> Int {
  opaque

  claim if block == 0 { result == 0 }

  block * (layout.width + 1)
}

// The sum of the terms that one word has lanes for.
spec fn word_sum(layout: Layout, terms: [Int], k: Int, row: Int) -> Int {
  opaque

  require row >= 0

  strided(
    terms,
    position_of(layout, row, k, 0),
    columns * (layout.width + 1),
    64 / (layout.width + 1),
  )
}

// The same for a column's words in the first `row_count` rows.
spec fn column_sum(layout: Layout, terms: [Int], k: Int, row_count: Int) -> Int {
  decreases row_count

  if row_count <= 0 { return 0 }
  column_sum(layout, terms, k, row_count - 1) + word_sum(layout, terms, k, row_count - 1)
}

spec fn first_columns(layout: Layout, terms: [Int], blocks: Int, count: Int) -> Int {
  decreases count

  if count <= 0 { return 0 }
  first_columns(layout, terms, blocks, count - 1)
    + column_sum(layout, terms, count - 1, first_row(layout, blocks))
}

spec fn has_terms(layout: Layout, terms: [Int], packed: u64, k: Int, row: Int) -> Bool {
  row >= 0 and is_clean(layout, packed) and every shift in 0..64 {
    if starts_lane(layout, shift) {
      lane(layout, packed, shift) == term(terms, position_of(layout, row, k, shift))
    }
  }
}

spec fn has_summed_column(
  layout: Layout,
  terms: [Int],
  sum: Run,
  k: Int,
  from: Int,
  to: Int,
) -> Bool {
  require 0 <= k < columns

  expected = column_sum(layout, terms, k, to) - column_sum(layout, terms, k, from)
  if layout.width > 1 { return sum.holds(layout, k, to - from, expected) }
  sum.words[k] == expected and expected <= 64 * (to - from)
}

spec fn has_summed(layout: Layout, terms: [Int], sum: Run, from: Int, to: Int) -> Bool {
  every k in 0..columns { has_summed_column(layout, terms, sum, k, from, to) }
}

// Whether these blocks can be summed as one run.
spec fn is_short_enough(layout: Layout, start: Int, end: Int) -> Bool {
  0 <= start <= end <= most_blocks
    and (layout.width == 1
      or first_row(layout, end) - first_row(layout, start) <= run.most_rows(layout))
}

proof fn within_run(layout: Layout, start: Int, block: Int, end: Int) {
  require 0 <= start <= block < end <= most_blocks

  spec row = first_row(layout, block)
  claim row == block * (layout.width + 1) and first_row(layout, block + 1) == row + layout.width + 1
  claim 0 <= first_row(layout, start) <= row
    and first_row(layout, block + 1) <= first_row(layout, end) <= most_segment_rows
}

proof fn starting_run(layout: Layout, terms: [Int], from: Int) {
  claim has_summed(layout, terms, Run {}, from, from)
}

// Masking a row with its selection's bits leaves the terms of its positions.
proof fn keeping_row(
  layout: Layout,
  rows: [Row],
  size: Int,
  selected: Bitmap?,
  index: Int,
  masks: Row,
  row: Row,
) {
  require is_segment(layout, rows, size), 0 <= index < rows.size
  require if selected is some(bitmap) { are_masks(layout, bitmap, masks, index) }

  require every k in 0..columns {
    row[k] == if selected is none { rows[index][k] } else { rows[index][k] & masks[k] }
  }

  spec terms = terms_of(layout, rows, size, selected)
  claim every k in 0..columns { has_terms(layout, terms, row[k], k, index) }

  storage.row_is_needed(layout, size, index)
  prove every k in 0..columns { is_clean(layout, row[k]) }

  prove every k in 0..columns {
    every shift in 0..64 {
      if starts_lane(layout, shift) {
        lane(layout, row[k], shift) == term(terms, position_of(layout, index, k, shift))
      }
    }
  } by {
    storage.stored_in_lane(layout, rows, index, k, shift)
    word.selecting(layout, rows[index][k], masks[k], shift)
  }
}

proof fn summing_lanes(layout: Layout, terms: [Int], packed: u64, k: Int, row: Int, count: Int) {
  require has_terms(layout, terms, packed, k, row), 0 <= count <= 64 / (layout.width + 1)
  decreases count

  spec stride = layout.width + 1
  claim run.lanes_from(layout, packed, 0)
    == strided(terms, position_of(layout, row, k, 0), columns * stride, count)
      + run.lanes_from(layout, packed, count * stride)

  if count == 0 { return }
  shift = (count - 1) * stride
  summing_lanes(layout, terms, packed, k, row, count - 1)
  prove 0 <= shift and shift + layout.width < 64 and starts_lane(layout, shift)
}

proof fn summing_word(layout: Layout, terms: [Int], packed: u64, k: Int, row: Int) {
  require has_terms(layout, terms, packed, k, row)

  claim run.lanes_from(layout, packed, 0) == word_sum(layout, terms, k, row)

  summing_lanes(layout, terms, packed, k, row, 64 / (layout.width + 1))
}

proof fn counting_lowest_lane(packed: u64) {
  require packed & 3 <= 1

  claim packed.count_ones() == (packed >> 2).count_ones() + (packed & 3) by bits
}

proof fn counting_lanes(layout: Layout, packed: u64, shift: Int) {
  require layout.width == 1, is_clean(layout, packed), 0 <= shift < 64, shift % 2 == 0
  decreases 64 - shift

  claim run.lanes_from(layout, packed, shift) == (packed >> shift).count_ones()

  if shift < 62 {
    counting_lanes(layout, packed, shift + 2)
    prove (packed >> shift) & 3 == lane(layout, packed, shift) by bits
    counting_lowest_lane(packed >> shift)
  }
}

proof fn adding_row(
  layout: Layout,
  terms: [Int],
  before: Run,
  after: Run,
  from: Int,
  index: Int,
  row: Row,
) {
  require has_summed(layout, terms, before, from, index), 0 <= from <= index < most_segment_rows
  require every k in 0..columns { has_terms(layout, terms, row[k], k, index) }
  require if layout.width == 1 {
    every k in 0..columns {
      after.words[k] == before.words[k] +% u64(row[k].count_ones())
    }
  } else {
    index - from < run.most_rows(layout)
      and after.has_added(before, run.span_of(layout), layout.even_lanes(), row)
  }

  claim every k in 0..columns { has_summed_column(layout, terms, after, k, from, index + 1) } by {
    summing_word(layout, terms, row[k], k, index)
    if layout.width == 1 {
      counting_lanes(layout, row[k], 0)
    } else {
      sum = column_sum(layout, terms, k, index) - column_sum(layout, terms, k, from)
      run.adding_word(
        layout,
        before.words[k],
        before.upper[k],
        before.odd[k],
        index - from,
        sum,
        row[k],
      )
    }
  }
}

// With lanes of under 32 bits, a column's total is far from wrapping.
proof fn column_bounds(layout: Layout, terms: [Int], k: Int, row_count: Int) {
  require row_count >= 0, every value in terms { 0 <= value <= 1 << 31 }
  decreases row_count

  claim 0 <= column_sum(layout, terms, k, row_count) <= row_count << 37

  if row_count == 0 { return }
  column_bounds(layout, terms, k, row_count - 1)
  sums.bounding(
    terms,
    position_of(layout, row_count - 1, k, 0),
    columns * (layout.width + 1),
    64 / (layout.width + 1),
    1 << 31,
  )
}

proof fn ending_run(layout: Layout, terms: [Int], sum: Run, from: Int, to: Int) {
  require 1 < layout.width < 32,
    0 <= from <= to <= most_segment_rows,
    has_summed(layout, terms, sum, from, to)
  require every value in terms { 0 <= value <= value_mask(layout) }

  claim every k in 0..columns {
    0 <= column_sum(layout, terms, k, from)
      and column_sum(layout, terms, k, from) + sum.field_sum(layout, k)
        == column_sum(layout, terms, k, to)
      and column_sum(layout, terms, k, to) < 1 << 63
  } by {
    column_bounds(layout, terms, k, from)
  }
}

proof fn rows_of_block(layout: Layout, terms: [Int], k: Int, start: Int, count: Int) {
  require storage.starts_block(layout, start), 0 <= count <= layout.width + 1
  decreases count

  spec stride = layout.width + 1
  claim column_sum(layout, terms, k, start + count)
    == column_sum(layout, terms, k, start) + sums.grid(
      terms,
      position_of(layout, start, k, 0),
      columns,
      count,
      columns * stride,
      64 / stride,
    )

  if count == 0 { return }
  rows_of_block(layout, terms, k, start, count - 1)
  storage.row_in_block(layout, start, count - 1)
}

// A column's lanes in whole blocks are every sixteenth position, once each.
proof fn blocks_of_column(layout: Layout, terms: [Int], k: Int, blocks: Int) {
  require blocks >= 0
  decreases blocks

  claim column_sum(layout, terms, k, first_row(layout, blocks))
    == strided(terms, k, columns, blocks * block_groups(layout))

  if blocks == 0 { return }
  (stride, groups) = (layout.width + 1, block_groups(layout))
  blocks_of_column(layout, terms, k, blocks - 1)
  rows_of_block(layout, terms, k, first_row(layout, blocks - 1), stride)
  sums.interleaving(
    terms,
    position_of(layout, first_row(layout, blocks - 1), k, 0),
    columns,
    stride,
    64 / stride,
  )
  sums.joining(terms, k, columns, (blocks - 1) * groups, groups)
}

proof fn all_blocks(layout: Layout, terms: [Int], size: SegmentSize, blocks: Int) {
  require terms.size == size, blocks == storage.rows_for(layout, size) / (layout.width + 1)

  claim first_columns(layout, terms, blocks, columns) == terms.sum()
  claim blocks <= most_blocks and first_row(layout, blocks) == storage.rows_for(layout, size)

  claim if layout.width >= 32 { is_short_enough(layout, 0, blocks) }

  groups = blocks * block_groups(layout)
  prove every k in 0..columns {
    column_sum(layout, terms, k, first_row(layout, blocks)) == strided(terms, k, columns, groups)
  } by {
    blocks_of_column(layout, terms, k, blocks)
  }

  prove every count in 0..columns + 1 {
    first_columns(layout, terms, blocks, count) == sums.grid(terms, 0, 1, count, columns, groups)
  }

  sums.interleaving(terms, 0, 1, columns, groups)
  sums.in_order(terms, groups * columns)
}

proof fn all_columns(layout: Layout, terms: [Int], blocks: Int, totals: Row) {
  require every k in 0..columns {
    totals[k] == column_sum(layout, terms, k, first_row(layout, blocks))
  }

  claim totals.sum() == first_columns(layout, terms, blocks, columns)
}
