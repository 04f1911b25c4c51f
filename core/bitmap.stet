// A set of one segment's positions, at one bit each.
//
// Its layout doesn't depend on any lane width, so one array's matches can select from another.
part proofs/bitmap, proofs/listing

import masks
import cpu/simd512
import ./proofs/sums
import ./segments { Offset, SegmentSize }
import ./storage { Row, columns, zero_row }

const positions_per_row = 64 * columns

// A row covers 64 groups, and bit g of its word k stands for the value k of the group g. No bit is
// set for a position beyond the segment's end. The bits are counted whenever they change,
// since they're in the nearest cache then.
pub type Bitmap { rows: List<Row>, pub readonly size: SegmentSize, pub readonly count: Size }
  claim @rows.size == (@size + positions_per_row - 1) / positions_per_row
  claim every at in @size..@rows.size * positions_per_row { not is_set(@rows, at) }
  claim @count == count_below(@rows, @rows.size * positions_per_row)

Bitmap is Equal

pub spec fn Bitmap.contains(self, at: Int) -> Bool { is_set(@rows, at) }

// Its positions in rising order, for a segment that begins at `start`.
pub spec fn Bitmap.positions(self, start: Int) -> [Int] {
  members(@rows, start, @rows.size * positions_per_row)
}

pub fn Bitmap.empty(size: SegmentSize) -> Bitmap {
  claim result.size == size and every at in 0..size { not result.contains(at) }

  rows = List.filled(rows_needed(size), zero_row)
  Bitmap { rows, size, count: 0 }
}

// Makes a bitmap of the rows, without their bits for positions from `size` on. An unused lane holds
// 0, and can pass a test like any other, so this is what keeps it out of a match.
pub fn Bitmap.trimmed(take rows: List<Row>, size: SegmentSize) -> Bitmap {
  require rows.size >= rows_needed(size)

  claim result.size == size
  claim every at in 0..size { result.contains(at) == is_set(rows, at) }

  rows.truncate(rows_needed(size))
  in_last_row = size % positions_per_row
  if in_last_row > 0 { trim_row(edit rows[size / positions_per_row], in_last_row) }

  count = count_ones(rows)
  Bitmap { rows, size, count }
}

// Clears all but a row's first `used` positions.
inline fn trim_row(edit row: Row, used: Size) {
  claim every k in 0..columns {
    every b in 0..64 {
      has_bit(row[k], b) == (b * columns + k < used and has_bit((old row)[k], b))
    }
  }

  for k in 0..columns {
    row[k] = first_bits(row[k], (used + columns - 1 - k) / columns)
  }
}

inline fn first_bits(bits: u64, count: Size) -> u64 {
  claim every b in 0..64 { has_bit(result, b) == (b < count and has_bit(bits, b)) }

  if count < 64 { bits & ((u64(1) << count) - 1) } else { bits }
}

fn rows_needed(size: SegmentSize) -> Size { size.ceil_div(positions_per_row) }

fn bit_of(offset: Offset) -> u64 { u64(1) << (offset / columns % 64) }

pub fn Bitmap.add(edit self, offset: Offset) {
  require offset < @size

  claim every at in 0..@rows.size * positions_per_row {
    @contains(at) == (at == offset or (old self).contains(at))
  }

  @count += Int(not @has(offset))
  @rows[offset / positions_per_row][offset % columns] |= bit_of(offset)
  proof counting_one_more(old @rows, @rows, offset, @rows.size * positions_per_row)
}

pub fn Bitmap.has(self, offset: Offset) -> Bool {
  require offset < @size

  claim result == @contains(offset)

  @rows[offset / positions_per_row][offset % columns] & bit_of(offset) != 0
}

// Returns a word whose bit k stands for the value k of a group.
pub inline fn Bitmap.group_bits(self, group: Size) -> u64 {
  claim every k in 0..64 {
    has_bit(result, k) == (k < columns and @contains(group * columns + k))
  }

  row = @rows[group / 64]
  u64(masks.bitmask_x16(k => (row[k] >> (group % 64)) & 1 != 0))
}

// Returns the bits of 64 groups, starting with the given one.
pub inline fn Bitmap.bits_from(self, group: Size) -> Row {
  claim @has_bits(result, group, 64)

  @rows.prefetch(group / 64 + 4)
  first = @rows[group / 64]
  second = if group / 64 + 1 < @rows.size { @rows[group / 64 + 1] } else { zero_row }
  shift = group % 64
  var bits = zero_row

  // The second row takes two shifts, since one can't be by 64.
  for k in 0..columns {
    bits[k] = (first[k] >> shift) | ((second[k] <<% 1) <<% (63 - shift))
  }

  prove every k in 0..columns {
    every b in 0..64 { has_bit(bits[k], b) == @contains((group + b) * columns + k) }
  } by {
    straddling(first[k], second[k], shift, b)
  }

  bits
}

simd fn count_ones(rows: [Row]) -> Size {
  require rows.size <= segments.full_size / positions_per_row

  claim result == count_below(rows, rows.size * positions_per_row) by { counting_by_word(rows) }

  simd512.enable()
  var counts = [0; columns]
  for _index, row in rows {
    invariant counts.sum() == by_word(rows, _index * columns).size

    for k in 0..columns {
      invariant counts.sum() == by_word(rows, _index * columns + k).size

      proof counting_word(row[k], _index * positions_per_row + k, columns, 64)
      counts[k] += row[k].count_ones()
    }
  }

  counts.sum()
}

// Calls `visit(done, offset)` for each selected position, in no particular order, where `done`
// counts the earlier calls. It's quick if few words have any.
pub inline fn Bitmap.each_unordered(self, visit: fn(Int, Offset)) {
  var done = 0
  spec all = @unordered()
  spec var visited: List<Int> = []
  for index, row in @rows {
    invariant visited == by_word(@rows, index * columns) and done == visited.size

    storage.read_ahead(@rows, index)
    var words = u64(masks.bitmask_x16(k => row[k] != 0))
    spec var next = 0
    while words != 0 {
      invariant 0 <= next <= columns and visited == by_word(@rows, index * columns + next)
      invariant every k in 0..64 { has_bit(words, k) == (next <= k < columns and row[k] != 0) }

      k = masks.first_set_bit(words)
      first = index * positions_per_row + k
      proof skipping(@rows, index, next, k)
      proof starting_with(@rows, index * columns + k + 1, @rows.size * columns)
      var bits = row[k]
      while bits != 0 {
        invariant visited + set_bits(bits, first, columns, 64)
          == by_word(@rows, index * columns + k + 1)
        invariant done == visited.size

        proof lowest_bit(bits, first, columns, 64)
        offset = first + masks.first_set_bit(bits) * columns
        prove done < all.size and all[done] == offset
        visit(done, offset)
        done += 1
        spec visited = visited + [offset]
        bits = masks.clear_first_set_bit(bits)
      }

      proof lowest_bit(0, first, columns, 64)
      spec next = k + 1
      words = masks.clear_first_set_bit(words)
    }

    proof skipping(@rows, index, next, columns)
  }
}

// Maps the selected positions in no particular order. It's quick if few words have any.
pub inline fn Bitmap.map_unordered<T: Plain>(self, convert: pure fn(Offset) -> T) -> List<T> {
  claim result.size == @unordered().size
  claim every i, at in @unordered() {
    0 <= at < segments.full_size and identical(result[i], convert(at))
  }

  var items = List<T>()
  items.reserve_exact(@count)
  @each_unordered((_done, offset) => {
    invariant items.size == _done and _done <= @unordered().size
    invariant every i, at in @unordered()[.._done] {
      0 <= at < segments.full_size and identical(items[i], convert(at))
    }

    items.push(convert(offset))
  })

  items
}

// Returns the selected positions that pass a test. It's quick if few words have any.
pub inline fn Bitmap.filter(self, passes: pure fn(Offset) -> Bool) -> Bitmap {
  claim result.size == @size
  claim every at in 0..@size { result.contains(at) == (@contains(at) and passes(at)) }

  var rows = List.filled(@rows.size, zero_row)
  for index, row in @rows {
    invariant rows.size == @rows.size and every i in 0..index {
      every k in 0..columns {
        is_filtered(rows[i][k], @rows[i][k], i * positions_per_row + k, passes)
      }
    }

    var words = u64(masks.bitmask_x16(k => row[k] != 0)), kept = zero_row
    while words != 0 {
      invariant every k in columns..64 { not has_bit(words, k) }
      invariant every k in 0..columns {
        has_bit(words, k) or is_filtered(kept[k], row[k], index * positions_per_row + k, passes)
      }

      k = masks.first_set_bit(words)
      kept[k] = filter_word(row[k], index * positions_per_row + k, passes)
      words = masks.clear_first_set_bit(words)
    }

    rows[index] = kept
  }

  Bitmap.trimmed(rows, @size)
}

// Bit 0 of the word stands for the position `first`.
inline fn filter_word(word: u64, first: Offset, passes: pure fn(Offset) -> Bool) -> u64 {
  claim is_filtered(result, word, first, passes)

  var bits = word, kept = u64(0)
  while bits != 0 {
    invariant every b in 0..64 {
      if has_bit(bits, b) { has_bit(word, b) }
    }

    invariant every b in 0..64 {
      has_bit(kept, b)
        == (has_bit(word, b) and not has_bit(bits, b) and is_passed(first + b * columns, passes))
    }

    bit = masks.first_set_bit(bits)
    kept |= u64(passes(first + bit * columns)) << bit
    bits = masks.clear_first_set_bit(bits)
  }

  kept
}

// `list` writes this many positions at a time, which saves most of its unpredictable branches.
const burst = 4

// Fills `positions` with the selected ones, in rising order. The segment begins at `start`.
pub simd fn Bitmap.list(self, start: Size, edit positions: [Int]) {
  require positions.size == @count

  claim positions == @positions(start)

  var done: Size = 0
  for index, row in @rows {
    for word_index, bits in in_order(row) {
      invariant positions[..done]
        == members(@rows, start, index * positions_per_row + word_index * 64)

      offset = index * positions_per_row + word_index * 64
      proof listing_word(@rows, start, offset, bits, 64)
      done = list_word(bits, start + offset, edit positions, done)
    }
  }
}

// Lists a word's bits from `positions[start]` on, and returns where they end. Bit 0 stands for the
// position `first`.
inline fn list_word(word: u64, first: Int, edit positions: [Int], start: Size) -> Size {
  proved require start <= positions.size

  claim result <= positions.size
  claim positions[..result] == (old positions)[..start] + set_bits(word, first, 1, 64)

  end = start + word.count_ones()
  var bits = word, done = start

  // What a burst writes beyond `end` is replaced by the next words' positions.
  while done < end and done + burst <= positions.size {
    invariant bits == cleared(word, done - start)
    invariant has_listed(word, first, old positions, positions, start, done)

    for at in 0..burst {
      invariant bits == cleared(word, done + at - start)
      invariant has_listed(word, first, old positions, positions, start, done + at)

      positions[done + at] = first + masks.first_set_bit(bits)
      bits = masks.clear_first_set_bit(bits)
    }

    done += burst
  }

  while bits != 0 {
    invariant bits == cleared(word, done - start)
    invariant has_listed(word, first, old positions, positions, start, done)

    positions[done] = first + masks.first_set_bit(bits)
    bits = masks.clear_first_set_bit(bits)
    done += 1
  }

  proof {
    counting_word(word, first, 1, 64)
    clearing(word, first, done - start)
    prove every i in start..end { positions[i] == set_bits(word, first, 1, 64)[i - start] } by {
      clearing(word, first, i - start)
    }
  }

  end
}

// Rearranges a row so that bit b of its word w stands for its position 64 * w + b.
//
// Call the four bits of a word's number k3 to k0, and the six of a group's g5 to g0. The comments
// say what picks the word, and then what picks the bit in it.
inline fn in_order(row: Row) -> Row {
  claim every w in 0..16 {
    every b in 0..64 {
      has_bit(result[w], b) == has_bit(row[b % 16], 4 * w + b / 16)
    }
  } by bits

  var bits = exchanged(row, 1, 1)
  bits = exchanged(bits, 2, 2)
  bits = exchanged(bits, 4, 4)
  bits = exchanged(bits, 8, 8)  // g3 g2 g1 g0, and g5 g4 k3 k2 k1 k0
  bits = exchanged(bits, 1, 16)
  bits = exchanged(bits, 2, 32)  // g3 g2 g5 g4, and g1 g0 k3 k2 k1 k0

  var ordered = zero_row
  for k in 0..columns { ordered[k] = bits[k % 4 * 4 + k / 4] }
  ordered
}

// Swaps the bit of each word's number that's worth `words` with the bit of each position in a word
// that's worth `bits`.
inline fn exchanged(row: Row, words: Size, bits: Size) -> Row {
  low = u64.max_value() / ((u64(1) << bits) + 1)
  var partner = zero_row, swapped = zero_row
  for k in 0..columns { partner[k] = row[k ^ words] }
  for k in 0..columns {
    kept = if k & words == 0 { low } else { ~low }
    moved = ((partner[k] & low) <<% bits) | ((partner[k] >> bits) & low)
    swapped[k] = (row[k] & kept) | (moved & ~kept)
  }

  swapped
}

pub simd fn Bitmap.intersect(edit self, other: Bitmap) {
  require other.size == @size

  claim every at in 0..@size {
    @contains(at) == ((old self).contains(at) and other.contains(at))
  }

  for index, row in other.rows {
    invariant index <= @rows.size and every i in 0..@rows.size {
      every k in 0..columns {
        @rows[i][k]
          == if i < index { (old @rows)[i][k] & other.rows[i][k] } else { (old @rows)[i][k] }
      }
    }

    storage.read_ahead(@rows, index)
    storage.read_ahead(other.rows, index)
    for k in 0..columns { @rows[index][k] &= row[k] }
  }

  @count = count_ones(@rows)
}

pub simd fn Bitmap.unite(edit self, other: Bitmap) {
  require other.size == @size

  claim every at in 0..@size {
    @contains(at) == ((old self).contains(at) or other.contains(at))
  }

  for index, row in other.rows {
    invariant index <= @rows.size and every i in 0..@rows.size {
      every k in 0..columns {
        @rows[i][k]
          == if i < index { (old @rows)[i][k] | other.rows[i][k] } else { (old @rows)[i][k] }
      }
    }

    storage.read_ahead(@rows, index)
    storage.read_ahead(other.rows, index)
    for k in 0..columns { @rows[index][k] |= row[k] }
  }

  @count = count_ones(@rows)
}

pub simd fn Bitmap.invert(edit self) {
  claim @size == old @size and every at in 0..@size { @contains(at) != (old self).contains(at) }

  var rows = @rows.take()
  for _index, edit row in rows {
    invariant every i in 0..rows.size {
      every k in 0..columns {
        rows[i][k] == if i < _index { ~(old @rows)[i][k] } else { (old @rows)[i][k] }
      }
    }

    for k in 0..columns { row[k] = ~row[k] }
  }

  prove every at in 0..rows.size * positions_per_row { is_set(rows, at) != is_set(old @rows, at) }
  self = Bitmap.trimmed(rows, @size)
}

// Whether it has the first few of another's positions, and no others.
pub spec fn Bitmap.is_start_of(self, whole: Bitmap) -> Bool {
  @size == whole.size and every at in 0..@size {
    if @contains(at) {
      every earlier in 0..at + 1 { @contains(earlier) == whole.contains(earlier) }
    }
  }
}

// Returns the first `count` selected positions. It searches for where they end.
pub fn Bitmap.earliest(self, count: Size) -> Bitmap {
  require count <= @count

  claim result.count == count and result.is_start_of(self)

  var kept = Bitmap.empty(@size), low = 0, high = @size
  while kept.count < count {
    middle = high - (high - low) / 2
    tried = @before(middle)
    if tried.count <= count { (kept, low) = (tried, middle) } else { high = middle - 1 }
  }

  kept
}

// Returns the selected positions that are below `end`.
fn Bitmap.before(self, end: SegmentSize) -> Bitmap {
  claim result.size == @size
  claim every at in 0..@size { result.contains(at) == (at < end and @contains(at)) }

  var rows = Bitmap.trimmed(copy @rows, end).rows
  rows.grow_to(@rows.size, zero_row)
  Bitmap.trimmed(rows, @size)
}
