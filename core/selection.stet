// A set of an array's positions, at one bit each.
//
// Its layout doesn't depend on any lane width, so one array's matches can select from another.
import masks
import ./storage { Row, columns, zero_row }

const positions_per_row = 64 * columns

// A row covers 64 groups, and bit g of its word k stands for the value k of the group g. `size` is
// the size of the array, and no bit is set for a position beyond it.
pub type Selection { rows: List<Row>, pub readonly size: Size }

Selection is Equal

// Selects the given positions, in any order, of an array that has `size` values.
pub fn Selection.of(size: Size, positions: [Int]) -> Selection {
  require positions.all(position => 0 <= position < size)

  var rows = List.filled(rows_needed(size), zero_row)
  for position in positions {
    rows[position / positions_per_row][position % columns] |= bit_of(position)
  }

  Selection { rows, size }
}

// Makes a selection from a bitmap, without its bits for positions from `size` on. An unused lane
// holds 0, and can pass a test like any other, so this is what keeps it out of a match.
internal fn Selection.trimmed(take rows: List<Row>, size: Size) -> Selection {
  rows.truncate(rows_needed(size))
  in_last_row = size % positions_per_row
  if in_last_row > 0 {
    edit last = rows[size / positions_per_row]
    for k in 0..columns {
      used_bits = (in_last_row + columns - 1 - k) / columns
      if used_bits < 64 { last[k] &= (u64(1) << used_bits) - 1 }
    }
  }

  Selection { rows, size }
}

fn rows_needed(size: Size) -> Size { size.ceil_div(positions_per_row) }

fn bit_of(position: Size) -> u64 { u64(1) << (position / columns % 64) }

pub fn Selection.has(self, position: Int) -> Bool {
  if position < 0 or position >= @size { return false }
  @rows[position / positions_per_row][position % columns] & bit_of(position) != 0
}

// Returns the bits of 64 groups, starting with the given one.
internal inline fn Selection.bits_from(self, group: Size) -> Row {
  first = @rows[group / 64]
  second = if group / 64 + 1 < @rows.size { @rows[group / 64 + 1] } else { zero_row }
  shift = group % 64
  var bits = zero_row

  // The second row takes two shifts, since one can't be by 64.
  for k in 0..columns {
    bits[k] = (first[k] >> shift) | ((second[k] <<% 1) <<% (63 - shift))
  }

  bits
}

// How many positions are selected.
pub simd fn Selection.count(self) -> Int {
  var count = 0
  for row in @rows {
    for bits in row { count += bits.count_ones() }
  }

  count
}

// The selected positions, in rising order.
pub fn Selection.positions(self) -> List<Int> {
  var positions = List<Int>()
  positions.reserve(@count())
  for index, row in @rows {
    for part, part_bits in in_order(row) {
      var bits = part_bits
      while bits != 0 {
        positions.push(index * positions_per_row + part * 64 + masks.first_set_bit(bits))
        bits = masks.clear_first_set_bit(bits)
      }
    }
  }

  positions
}

// Rearranges a row so that bit b of its word w stands for its position 64 * w + b.
simd fn in_order(row: Row) -> Row {
  var ordered = zero_row
  for k in 0..columns {
    for part in 0..columns {
      ordered[part] |= one_bit_per_byte(row[k] >> (8 * part)) <<% k
    }
  }

  ordered
}

// Moves each bit n of a word's lowest byte to bit 8 * n.
inline fn one_bit_per_byte(word: u64) -> u64 {
  byte = word & 0xff
  fours = (byte | (byte <<% 28)) & 0x0000_000f_0000_000f
  pairs = (fours | (fours <<% 14)) & 0x0003_0003_0003_0003
  (pairs | (pairs <<% 7)) & 0x0101_0101_0101_0101
}

// The positions that are in both selections.
pub simd fn Selection.intersection(take self, other: Selection) -> Selection {
  require other.size == @size

  for index, row in other.rows {
    for k in 0..columns { @rows[index][k] &= row[k] }
  }

  self
}

// The positions that are in either selection.
pub simd fn Selection.union(take self, other: Selection) -> Selection {
  require other.size == @size

  for index, row in other.rows {
    for k in 0..columns { @rows[index][k] |= row[k] }
  }

  self
}

// The array's positions that aren't selected.
pub simd fn Selection.complement(take self) -> Selection {
  for edit row in @rows {
    for k in 0..columns { row[k] = ~row[k] }
  }

  Selection.trimmed(take @rows, @size)
}
