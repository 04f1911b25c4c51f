// A set of one segment's positions, at one bit each.
//
// Its layout doesn't depend on any lane width, so one array's matches can select from another.
//
// This file has the set's own operations, and bitmap/ has the three ways to go through one.
part bitmap/listing, bitmap/reading, bitmap/sparse
part proofs/bitmap, proofs/listing, proofs/sparse

import masks
import cpu/simd512
import ./proofs/sums
import ./segments { Offset, SegmentSize }
import ./storage { Row, columns, zero_row }

const positions_per_row = 64 * columns

// A row covers 64 groups, and bit g of its word k stands for the value k of the group g. No bit is
// set for a position beyond the segment's end. The bits are counted whenever they change,
// since they're in the nearest cache then.
pub type Bitmap { rows: List<Row>, pub readonly size: SegmentSize, pub readonly count: Size }
  claim @rows.size == (@size + positions_per_row - 1) / positions_per_row
  claim every at in @size..@rows.size * positions_per_row { not is_set(@rows, at) }
  claim @count == count_below(@rows, @rows.size * positions_per_row)

Bitmap is Equal

pub spec fn Bitmap.contains(self, at: Int) -> Bool { is_set(@rows, at) }

// Its positions in rising order, for a segment that begins at `start`.
pub spec fn Bitmap.positions(self, start: Int) -> [Int] {
  members(@rows, start, @rows.size * positions_per_row)
}

pub fn Bitmap.empty(size: SegmentSize) -> Bitmap {
  claim result.size == size and every at in 0..size { not result.contains(at) }

  rows = List.filled(rows_needed(size), zero_row)
  Bitmap { rows, size, count: 0 }
}

// Makes a bitmap of the rows, without their bits for positions from `size` on. An unused lane holds
// 0, and can pass a test like any other, so this is what keeps it out of a match.
pub fn Bitmap.trimmed(take rows: List<Row>, size: SegmentSize) -> Bitmap {
  require rows.size >= rows_needed(size)

  claim result.size == size
  claim every at in 0..size { result.contains(at) == is_set(rows, at) }

  rows.truncate(rows_needed(size))
  in_last_row = size % positions_per_row
  if in_last_row > 0 { trim_row(edit rows[size / positions_per_row], in_last_row) }

  count = count_ones(rows)
  Bitmap { rows, size, count }
}

// Clears all but a row's first `used` positions.
inline fn trim_row(edit row: Row, used: Size) {
  claim every k in 0..columns {
    every b in 0..64 {
      has_bit(row[k], b) == (b * columns + k < used and has_bit((old row)[k], b))
    }
  }

  for k in 0..columns {
    row[k] = first_bits(row[k], (used + columns - 1 - k) / columns)
  }
}

inline fn first_bits(bits: u64, count: Size) -> u64 {
  claim every b in 0..64 { has_bit(result, b) == (b < count and has_bit(bits, b)) }

  if count < 64 { bits & ((u64(1) << count) - 1) } else { bits }
}

fn rows_needed(size: SegmentSize) -> Size { size.ceil_div(positions_per_row) }

fn bit_of(offset: Offset) -> u64 { u64(1) << (offset / columns % 64) }

pub fn Bitmap.add(edit self, offset: Offset) {
  require offset < @size

  claim every at in 0..@rows.size * positions_per_row {
    @contains(at) == (at == offset or (old self).contains(at))
  }

  @count += Int(not @has(offset))
  @rows[offset / positions_per_row][offset % columns] |= bit_of(offset)
  proof counting_one_more(old @rows, @rows, offset, @rows.size * positions_per_row)
}

pub fn Bitmap.has(self, offset: Offset) -> Bool {
  require offset < @size

  claim result == @contains(offset)

  @rows[offset / positions_per_row][offset % columns] & bit_of(offset) != 0
}

pub simd fn Bitmap.intersect(edit self, other: Bitmap) {
  require other.size == @size

  claim every at in 0..@size {
    @contains(at) == ((old self).contains(at) and other.contains(at))
  }

  combine(edit @rows, other.rows, (ours, theirs) => ours & theirs)
  @count = count_ones(@rows)
}

pub simd fn Bitmap.unite(edit self, other: Bitmap) {
  require other.size == @size

  claim every at in 0..@size {
    @contains(at) == ((old self).contains(at) or other.contains(at))
  }

  combine(edit @rows, other.rows, (ours, theirs) => ours | theirs)
  @count = count_ones(@rows)
}

// Combines each word with the one at the same place in `others`.
inline fn combine(edit rows: [Row], others: [Row], combined: pure fn(u64, u64) -> u64) {
  require others.size == rows.size

  for index, other in others {
    invariant index <= rows.size and every i in 0..rows.size {
      every k in 0..columns {
        rows[i][k]
          == if i < index { combined((old rows)[i][k], others[i][k]) } else { (old rows)[i][k] }
      }
    }

    storage.read_ahead(rows, index)
    storage.read_ahead(others, index)
    for k in 0..columns { rows[index][k] = combined(rows[index][k], other[k]) }
  }
}

pub simd fn Bitmap.invert(edit self) {
  claim @size == old @size and every at in 0..@size { @contains(at) != (old self).contains(at) }

  var rows = @rows.take()
  for _index, edit row in rows {
    invariant every i in 0..rows.size {
      every k in 0..columns {
        rows[i][k] == if i < _index { ~(old @rows)[i][k] } else { (old @rows)[i][k] }
      }
    }

    for k in 0..columns { row[k] = ~row[k] }
  }

  prove every at in 0..rows.size * positions_per_row { is_set(rows, at) != is_set(old @rows, at) }
  self = Bitmap.trimmed(rows, @size)
}

simd fn count_ones(rows: [Row]) -> Size {
  require rows.size <= segments.full_size / positions_per_row

  claim result == count_below(rows, rows.size * positions_per_row) by { counting_by_word(rows) }

  simd512.enable()
  var counts = [0; columns]
  for _index, row in rows {
    invariant counts.sum() == by_word(rows, _index * columns).size

    for k in 0..columns {
      invariant counts.sum() == by_word(rows, _index * columns + k).size

      proof counting_word(row[k], _index * positions_per_row + k, columns, 64)
      counts[k] += row[k].count_ones()
    }
  }

  counts.sum()
}

// Whether it has the first few of another's positions, and no others.
pub spec fn Bitmap.is_start_of(self, whole: Bitmap) -> Bool {
  @size == whole.size and every at in 0..@size {
    if @contains(at) {
      every earlier in 0..at + 1 { @contains(earlier) == whole.contains(earlier) }
    }
  }
}

// Returns the first `count` selected positions. It searches for where they end.
pub fn Bitmap.earliest(self, count: Size) -> Bitmap {
  require count <= @count

  claim result.count == count and result.is_start_of(self)

  var kept = Bitmap.empty(@size), low = 0, high = @size
  while kept.count < count {
    middle = high - (high - low) / 2
    tried = @before(middle)
    if tried.count <= count { (kept, low) = (tried, middle) } else { high = middle - 1 }
  }

  kept
}

// Returns the selected positions that are below `end`.
fn Bitmap.before(self, end: SegmentSize) -> Bitmap {
  claim result.size == @size
  claim every at in 0..@size { result.contains(at) == (at < end and @contains(at)) }

  var rows = Bitmap.trimmed(copy @rows, end).rows
  rows.grow_to(@rows.size, zero_row)
  Bitmap.trimmed(rows, @size)
}
