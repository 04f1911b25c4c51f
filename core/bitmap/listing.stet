// Lists a bitmap's positions in rising order, which isn't the order of its bits.
part of bitmap

// `list` writes this many positions at a time, which saves most of its unpredictable branches.
const burst = 4

// Fills `positions` with the selected ones, in rising order. The segment begins at `start`.
pub simd fn Bitmap.list(self, start: Size, edit positions: [Int]) {
  require positions.size == @count

  claim positions == @positions(start)

  var done: Size = 0
  for index, row in @rows {
    for word_index, bits in in_order(row) {
      invariant positions[..done]
        == members(@rows, start, index * positions_per_row + word_index * 64)

      offset = index * positions_per_row + word_index * 64
      proof listing_word(@rows, start, offset, bits, 64)
      done = list_word(bits, start + offset, edit positions, done)
    }
  }
}

// Lists a word's bits from `positions[start]` on, and returns where they end. Bit 0 stands for the
// position `first`.
inline fn list_word(word: u64, first: Int, edit positions: [Int], start: Size) -> Size {
  proved require start <= positions.size

  claim result <= positions.size
  claim positions[..result] == (old positions)[..start] + set_bits(word, first, 1, 64)

  end = start + word.count_ones()
  var bits = word, done = start

  // What a burst writes beyond `end` is replaced by the next words' positions.
  while done < end and done + burst <= positions.size {
    invariant bits == cleared(word, done - start)
    invariant has_listed(word, first, old positions, positions, start, done)

    for at in 0..burst {
      invariant bits == cleared(word, done + at - start)
      invariant has_listed(word, first, old positions, positions, start, done + at)

      positions[done + at] = first + masks.first_set_bit(bits)
      bits = masks.clear_first_set_bit(bits)
    }

    done += burst
  }

  while bits != 0 {
    invariant bits == cleared(word, done - start)
    invariant has_listed(word, first, old positions, positions, start, done)

    positions[done] = first + masks.first_set_bit(bits)
    bits = masks.clear_first_set_bit(bits)
    done += 1
  }

  proof {
    counting_word(word, first, 1, 64)
    clearing(word, first, done - start)
    prove every i in start..end { positions[i] == set_bits(word, first, 1, 64)[i - start] } by {
      clearing(word, first, i - start)
    }
  }

  end
}

// Rearranges a row so that bit b of its word w stands for its position 64 * w + b.
//
// Call the four bits of a word's number k3 to k0, and the six of a group's g5 to g0. The comments
// say what picks the word, and then what picks the bit in it.
inline fn in_order(row: Row) -> Row {
  claim every w in 0..16 {
    every b in 0..64 {
      has_bit(result[w], b) == has_bit(row[b % 16], 4 * w + b / 16)
    }
  } by bits

  var bits = exchanged(row, 1, 1)
  bits = exchanged(bits, 2, 2)
  bits = exchanged(bits, 4, 4)
  bits = exchanged(bits, 8, 8)  // g3 g2 g1 g0, and g5 g4 k3 k2 k1 k0
  bits = exchanged(bits, 1, 16)
  bits = exchanged(bits, 2, 32)  // g3 g2 g5 g4, and g1 g0 k3 k2 k1 k0

  var ordered = zero_row
  for k in 0..columns { ordered[k] = bits[k % 4 * 4 + k / 4] }
  ordered
}

// Swaps the bit of each word's number that's worth `words` with the bit of each position in a word
// that's worth `bits`.
inline fn exchanged(row: Row, words: Size, bits: Size) -> Row {
  low = u64.max_value() / ((u64(1) << bits) + 1)
  var partner = zero_row, swapped = zero_row
  for k in 0..columns { partner[k] = row[k ^ words] }
  for k in 0..columns {
    kept = if k & words == 0 { low } else { ~low }
    moved = ((partner[k] & low) <<% bits) | ((partner[k] >> bits) & low)
    swapped[k] = (row[k] & kept) | (moved & ~kept)
  }

  swapped
}
