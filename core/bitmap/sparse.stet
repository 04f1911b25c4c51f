// Walks a bitmap that has few positions, and skips its words that have none.
part of bitmap

// Calls `visit(done, offset)` for each selected position, in no particular order, where `done`
// counts the earlier calls. It's quick if few words have any.
pub inline fn Bitmap.each_unordered(self, visit: fn(Int, Offset)) {
  var done = 0
  spec all = @unordered()
  spec var visited: List<Int> = []
  for index, row in @rows {
    invariant visited == by_word(@rows, index * columns) and done == visited.size

    storage.read_ahead(@rows, index)
    var words = u64(masks.bitmask_x16(k => row[k] != 0))
    spec var next = 0
    while words != 0 {
      invariant 0 <= next <= columns and visited == by_word(@rows, index * columns + next)
      invariant every k in 0..64 { has_bit(words, k) == (next <= k < columns and row[k] != 0) }

      k = masks.first_set_bit(words)
      first = index * positions_per_row + k
      proof skipping(@rows, index, next, k)
      proof starting_with(@rows, index * columns + k + 1, @rows.size * columns)
      var bits = row[k]
      while bits != 0 {
        invariant visited + set_bits(bits, first, columns, 64)
          == by_word(@rows, index * columns + k + 1)
        invariant done == visited.size

        proof lowest_bit(bits, first, columns, 64)
        offset = first + masks.first_set_bit(bits) * columns
        prove done < all.size and all[done] == offset
        visit(done, offset)
        done += 1
        spec visited = visited + [offset]
        bits = masks.clear_first_set_bit(bits)
      }

      proof lowest_bit(0, first, columns, 64)
      spec next = k + 1
      words = masks.clear_first_set_bit(words)
    }

    proof skipping(@rows, index, next, columns)
  }
}

// Maps the selected positions in no particular order. It's quick if few words have any.
pub inline fn Bitmap.map_unordered<T: Plain>(self, convert: pure fn(Offset) -> T) -> List<T> {
  claim result.size == @unordered().size
  claim every i, at in @unordered() {
    0 <= at < segments.full_size and identical(result[i], convert(at))
  }

  var items = List<T>()
  items.reserve_exact(@count)
  @each_unordered((_done, offset) => {
    invariant items.size == _done and _done <= @unordered().size
    invariant every i, at in @unordered()[.._done] {
      0 <= at < segments.full_size and identical(items[i], convert(at))
    }

    items.push(convert(offset))
  })

  items
}

// Returns the selected positions that pass a test. It's quick if few words have any.
pub inline fn Bitmap.filter(self, passes: pure fn(Offset) -> Bool) -> Bitmap {
  claim result.size == @size
  claim every at in 0..@size { result.contains(at) == (@contains(at) and passes(at)) }

  var rows = List.filled(@rows.size, zero_row)
  for index, row in @rows {
    invariant rows.size == @rows.size and every i in 0..index {
      every k in 0..columns {
        is_filtered(rows[i][k], @rows[i][k], i * positions_per_row + k, passes)
      }
    }

    var words = u64(masks.bitmask_x16(k => row[k] != 0)), kept = zero_row
    while words != 0 {
      invariant every k in columns..64 { not has_bit(words, k) }
      invariant every k in 0..columns {
        has_bit(words, k) or is_filtered(kept[k], row[k], index * positions_per_row + k, passes)
      }

      k = masks.first_set_bit(words)
      kept[k] = filter_word(row[k], index * positions_per_row + k, passes)
      words = masks.clear_first_set_bit(words)
    }

    rows[index] = kept
  }

  Bitmap.trimmed(rows, @size)
}

// Bit 0 of the word stands for the position `first`.
inline fn filter_word(word: u64, first: Offset, passes: pure fn(Offset) -> Bool) -> u64 {
  claim is_filtered(result, word, first, passes)

  var bits = word, kept = u64(0)
  while bits != 0 {
    invariant every b in 0..64 {
      if has_bit(bits, b) { has_bit(word, b) }
    }

    invariant every b in 0..64 {
      has_bit(kept, b)
        == (has_bit(word, b) and not has_bit(bits, b) and is_passed(first + b * columns, passes))
    }

    bit = masks.first_set_bit(bits)
    kept |= u64(passes(first + bit * columns)) << bit
    bits = masks.clear_first_set_bit(bits)
  }

  kept
}
