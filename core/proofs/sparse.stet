// Why going through a bitmap a word at a time reaches each of its positions once.
part of bitmap

// The selected positions, in the order that `each_unordered` takes them.
pub spec fn Bitmap.unordered(self) -> [Int] { by_word(@rows, @rows.size * columns) }

// That order has each selected position once, so it gives the same sums as any other.
pub proof fn summing(bitmap: Bitmap, terms: [Int]) {
  require every at, value in terms { bitmap.contains(at) or value == 0 }

  claim every at in bitmap.unordered() { bitmap.contains(at) }
  claim if bitmap.size == terms.size {
    bitmap.unordered().sum(at => sums.term(terms, at)) == terms.sum()
  }

  words_list_members(bitmap.rows, bitmap.rows.size * columns)
  summing_rows(bitmap.rows, bitmap.rows.size, terms)
  sums.in_order(terms, bitmap.rows.size * positions_per_row)
}

proof fn skipping(rows: [Row], index: Int, from: Int, to: Int) {
  require 0 <= index < rows.size,
    0 <= from <= to <= columns,
    every k in from..to { rows[index][k] == 0 }
  decreases to

  claim by_word(rows, index * columns + to) == by_word(rows, index * columns + from)

  if to == from { return }
  skipping(rows, index, from, to - 1)
  lowest_bit(0, index * positions_per_row + to - 1, columns, 64)
}

proof fn starting_with(rows: [Row], fewer: Int, words: Int) {
  require 0 <= fewer <= words <= rows.size * columns
  decreases words

  claim by_word(rows, fewer).is_prefix_of(by_word(rows, words))

  if words > fewer { starting_with(rows, fewer, words - 1) }
}

spec fn is_passed(at: Int, passes: fn(Offset) -> Bool) -> Bool {
  0 <= at < segments.full_size and passes(at)
}

// Whether `kept` has just those of a word's bits whose positions pass a test.
spec fn is_filtered(kept: u64, word: u64, first: Int, passes: fn(Offset) -> Bool) -> Bool {
  every b in 0..64 {
    has_bit(kept, b) == (has_bit(word, b) and is_passed(first + b * columns, passes))
  }
}
