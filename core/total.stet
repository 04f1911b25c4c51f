// Adds up a segment's lanes, a word at a time.
part proofs/total

import cpu/simd512
import ./bitmap { Bitmap }
import ./masking { Masker, are_masks }
import ./proofs/sums { strided, term }
import ./run { Run }
import ./segments { Offset, SegmentSize }
import ./storage {
  Block, Place, Row, block_groups, columns, is_clean_row, is_segment, position_of, stored, zero_row,
}
import ./word { Layout, is_clean, lane, starts_lane, value_mask }

// What each position adds to a total: its value if it's selected, and otherwise 0. With no bitmap,
// they're all selected.
pub spec fn terms_of(layout: Layout, rows: [Row], size: Int, selected: Bitmap?) -> [Int] {
  opaque

  claim result.size == max(size, 0)
  claim every at, value in result { value == kept(selected, at, stored(layout, rows, at)) }

  range_list(0, size).map(at => kept(selected, at, stored(layout, rows, at)))
}

pub spec fn kept(selected: Bitmap?, at: Int, value: Int) -> Int {
  if selected is some(bitmap) and not bitmap.contains(at) { 0 } else { value }
}

pub simd fn of_all(layout: Layout, rows: [Row], size: SegmentSize) -> i128 {
  claim if is_segment(layout, rows, size) { result == terms_of(layout, rows, size, none).sum() }

  simd512.enable()
  sum_lanes(layout, rows, size, none)
}

pub fn of_selected(layout: Layout, rows: [Row], size: SegmentSize, selected: Bitmap) -> i128 {
  claim if is_segment(layout, rows, size) and selected.size == size {
    result == terms_of(layout, rows, size, selected).sum()
  }

  // Fetching two values takes about as long as scanning three rows.
  if selected.count * 3 < rows.size * 2 {
    of_few(layout, rows, size, selected)
  } else {
    of_many(layout, rows, size, selected)
  }
}

// Reads only the words that hold a selected value. It asks for them all before it waits for any.
simd fn of_few(layout: Layout, rows: [Row], _size: SegmentSize, selected: Bitmap) -> i128 {
  spec terms = terms_of(layout, rows, _size, selected)
  claim if is_segment(layout, rows, _size) and selected.size == _size { result == terms.sum() }

  addresses = selected.map_unordered(offset => Address.requested(layout, rows, offset))
  spec offsets = selected.unordered()
  proof bitmap.summing(selected, terms)

  var total = i128(0)
  for _done, address in addresses {
    invariant if selected.size == _size { total == offsets[.._done].sum(at => term(terms, at)) }

    prove address.is_of(layout, offsets[_done])
    total += layout.lane_at(rows[address.row][address.column], address.shift)
  }

  total
}

// Where one value lies in its segment.
type Address { row: u32, column: u8, shift: u8 }

spec fn Address.is_of(self, layout: Layout, at: Int) -> Bool {
  at >= 0
    and @row == storage.row_of(layout, at / columns)
    and @column == at % columns
    and @shift == storage.shift_of(layout, at / columns)
}

// Finds a position's address, and starts to fetch its word.
inline fn Address.requested(layout: Layout, rows: [Row], offset: Offset) -> Address {
  claim result.is_of(layout, offset)

  place = Place.of_group(layout, offset / columns)
  if rows.get(place.row()) is some(row) { row.prefetch(offset % columns) }
  Address { row: u32(place.row()), column: u8(offset % columns), shift: u8(place.shift) }
}

simd fn of_many(layout: Layout, rows: [Row], size: SegmentSize, selected: Bitmap) -> i128 {
  claim if is_segment(layout, rows, size) { result == terms_of(layout, rows, size, selected).sum() }

  simd512.enable()
  sum_lanes(layout, rows, size, selected)
}

inline fn sum_lanes(
  layout: Layout,
  rows: [Row],
  size: SegmentSize,
  selected: read Bitmap?,
) -> i128 {
  spec terms = terms_of(layout, rows, size, selected)
  spec is_sound = is_segment(layout, rows, size)
  claim if is_sound { result == terms.sum() }

  block_count = rows.size / layout.stride()
  proof if is_sound { all_blocks(layout, terms, size, block_count) }

  // One-bit lanes would have very short runs, and their total is just a count of bits. Halves have
  // room for a whole segment.
  if layout.width == 1 {
    counts = sum_blocks(Layout { width: 1 }, rows, size, selected, 0, block_count).words
    proof if is_sound { all_columns(layout, terms, block_count, counts) }
    return counts.sum()
  }

  if layout.width >= 32 {
    halves = sum_blocks(layout, rows, size, selected, 0, block_count)
    var total = i128(0)
    for k in 0..columns {
      invariant if is_sound { total == first_columns(layout, terms, block_count, k) }

      proof if is_sound {
        run.reading_out(layout, halves, k, rows.size, column_sum(layout, terms, k, rows.size))
      }

      total += halves.sum_of_halves(k)
    }

    return total
  }

  run_blocks = run.most_rows(layout) / layout.stride()
  var totals = zero_row, start = 0
  while start < block_count {
    invariant if is_sound {
      every k in 0..columns {
        totals[k] == column_sum(layout, terms, k, first_row(layout, start))
      }
    }

    end = min(start + run_blocks, block_count)
    in_run = sum_blocks(layout, rows, size, selected, start, end)
    run_totals = in_run.field_sums(layout)
    proof if is_sound {
      ending_run(layout, terms, in_run, first_row(layout, start), first_row(layout, end))
    }

    for k in 0..columns { totals[k] +%= run_totals[k] }
    start = end
  }

  totals.sum()
}

// Sums the selected lanes of the blocks from `start` up to `end`, as one run. If the lanes have one
// bit, its `words` are plain counts.
inline fn sum_blocks(
  layout: Layout,
  rows: [Row],
  _size: SegmentSize,
  selected: read Bitmap?,
  start: Size,
  end: Size,
) -> Run {
  spec terms = terms_of(layout, rows, _size, selected)
  spec from = first_row(layout, start)
  spec is_sound = is_segment(layout, rows, _size) and is_short_enough(layout, start, end)
  claim if is_sound {
    has_summed(layout, terms, result, from, first_row(layout, end))
  }

  (span, even_lanes) = (run.span_of(layout), layout.even_lanes())
  proof starting_run(layout, terms, from)
  var sum = Run {}

  // This numbers each block, where the other walks advance. The compiler then sees that a block of
  // one-bit lanes starts a row of the bitmap, which saves their total about a tenth of its time.
  for number in start..end {
    invariant if is_sound {
      has_summed(layout, terms, sum, from, first_row(layout, number))
    }

    proof if is_sound { within_run(layout, start, number, end) }
    block = Block.numbered(layout, number)
    var masker: Masker? = none
    if selected is some(bitmap) { masker = Masker.new(layout, bitmap, block) }
    for index in block.start..block.end(layout) {
      invariant if is_sound { has_summed(layout, terms, sum, from, index) }
      invariant if selected is some(bitmap) {
        masker is some(active) and active.is_at(layout, bitmap, block, index)
      } else {
        masker is none
      }

      spec before = sum
      storage.read_ahead(rows, index)
      var row = copy rows[index], masks = zero_row
      if edit masker is some(active) {
        masks = active.next()
        for k in 0..columns { row[k] &= masks[k] }
      }

      if layout.width == 1 {
        for k in 0..columns { sum.words[k] +%= u64(row[k].count_ones()) }
      } else {
        sum.add(span, even_lanes, row)
      }

      proof if is_sound {
        keeping_row(layout, rows, _size, selected, index, masks, row)
        adding_row(layout, terms, before, sum, from, index, row)
      }
    }
  }

  sum
}
