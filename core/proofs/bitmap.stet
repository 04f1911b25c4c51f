// Which positions a bitmap's rows stand for, and why counting their bits counts those positions.
part of bitmap

pub spec fn is_set(rows: [Row], at: Int) -> Bool {
  0 <= at < rows.size * positions_per_row
    and has_bit(rows[at / positions_per_row][at % columns], at / columns % 64)
}

spec fn count_below(rows: [Row], end: Int) -> Int {
  decreases end
  claim 0 <= result <= max(end, 0)

  if end <= 0 { 0 } else { count_below(rows, end - 1) + Int(is_set(rows, end - 1)) }
}

// A word's set bits below `end`, in rising order. Bit b is listed as `start + b * step`.
spec fn set_bits(bits: u64, start: Int, step: Int, end: Int) -> [Int] {
  decreases end

  if end <= 0 { return [] }
  earlier = set_bits(bits, start, step, end - 1)
  if has_bit(bits, end - 1) { earlier + [start + (end - 1) * step] } else { earlier }
}

// The positions that are set in the first `words` words, a word at a time.
spec fn by_word(rows: [Row], words: Int) -> [Int] {
  decreases words

  if words <= 0 or words > rows.size * columns { return [] }
  (index, k) = ((words - 1) / columns, (words - 1) % columns)
  by_word(rows, words - 1) + set_bits(rows[index][k], index * positions_per_row + k, columns, 64)
}

proof fn counting_word(bits: u64, start: Int, step: Int, end: Int) {
  require 0 <= end <= 64
  decreases end

  claim set_bits(bits, start, step, end).size == first_bits(bits, end).count_ones()

  if end > 0 {
    counting_word(bits, start, step, end - 1)
    one_more_bit(bits, end - 1)
  }
}

proof fn one_more_bit(bits: u64, at: Int) {
  require 0 <= at < 64

  claim first_bits(bits, at + 1).count_ones()
    == first_bits(bits, at).count_ones() + Int(has_bit(bits, at))
}

proof fn summing_word(bits: u64, start: Int, end: Int, terms: [Int]) {
  require every b in 0..end {
    has_bit(bits, b) or sums.term(terms, start + b * columns) == 0
  }

  decreases end

  claim set_bits(bits, start, columns, end).sum(at => sums.term(terms, at))
    == sums.strided(terms, start, columns, end)

  if end > 0 { summing_word(bits, start, end - 1, terms) }
}

proof fn summing_row(rows: [Row], index: Int, words: Int, terms: [Int]) {
  require 0 <= index < rows.size, 0 <= words <= columns
  require every at, value in terms { is_set(rows, at) or value == 0 }
  decreases words

  spec start = index * positions_per_row
  claim by_word(rows, index * columns + words).sum(at => sums.term(terms, at))
    == by_word(rows, index * columns).sum(at => sums.term(terms, at))
      + sums.grid(terms, start, 1, words, columns, 64)

  if words > 0 {
    summing_row(rows, index, words - 1, terms)
    summing_word(rows[index][words - 1], start + words - 1, 64, terms)
  }
}

// Going a word at a time visits each position that's set, once.
proof fn summing_rows(rows: [Row], count: Int, terms: [Int]) {
  require 0 <= count <= rows.size, every at, value in terms { is_set(rows, at) or value == 0 }
  decreases count

  claim by_word(rows, count * columns).sum(at => sums.term(terms, at))
    == sums.strided(terms, 0, 1, count * positions_per_row)

  if count > 0 {
    start = (count - 1) * positions_per_row
    summing_rows(rows, count - 1, terms)
    summing_row(rows, count - 1, columns, terms)
    sums.interleaving(terms, start, 1, columns, 64)
    sums.joining(terms, 0, 1, start, positions_per_row)
  }
}

proof fn word_lists_members(rows: [Row], index: Int, k: Int, end: Int) {
  require 0 <= index < rows.size, 0 <= k < columns, end <= 64
  decreases end

  claim every at in set_bits(rows[index][k], index * positions_per_row + k, columns, end) {
    is_set(rows, at)
  }

  if end > 0 { word_lists_members(rows, index, k, end - 1) }
}

proof fn words_list_members(rows: [Row], words: Int) {
  require words <= rows.size * columns
  decreases words

  claim every at in by_word(rows, words) { is_set(rows, at) }

  if words > 0 {
    words_list_members(rows, words - 1)
    word_lists_members(rows, (words - 1) / columns, (words - 1) % columns, 64)
  }
}

proof fn counting_flags(rows: [Row], flags: [Int], end: Int) {
  require end <= flags.size, every at, flag in flags { flag == Int(is_set(rows, at)) }
  decreases end

  claim count_below(rows, end) == sums.strided(flags, 0, 1, end)

  if end > 0 { counting_flags(rows, flags, end - 1) }
}

proof fn counting_by_word(rows: [Row]) {
  claim by_word(rows, rows.size * columns).size == count_below(rows, rows.size * positions_per_row)

  flags = range_list(0, rows.size * positions_per_row).map(at => Int(is_set(rows, at)))
  summing_rows(rows, rows.size, flags)
  words_list_members(rows, rows.size * columns)
  counting_flags(rows, flags, flags.size)
  sum_bounds(by_word(rows, rows.size * columns), at => sums.term(flags, at), 1, 1)
}

proof fn counting_one_more(before: [Row], after: [Row], added: Int, end: Int) {
  require added >= 0,
    every at in 0..end { is_set(after, at) == (at == added or is_set(before, at)) }
  decreases end

  claim count_below(after, end)
    == count_below(before, end) + Int(added < end and not is_set(before, added))

  if end > 0 { counting_one_more(before, after, added, end - 1) }
}

// Whether the lowest `count` bits of each word are those of the groups from `group` on.
pub spec fn Bitmap.has_bits(self, bits: Row, group: Int, count: Int) -> Bool {
  every k in 0..columns {
    every b in 0..count { has_bit(bits[k], b) == @contains((group + b) * columns + k) }
  }
}

proof fn straddling(first: u64, second: u64, shift: Int, bit: Int) {
  require 0 <= shift < 64, 0 <= bit < 64

  claim has_bit((first >> shift) | ((second <<% 1) <<% (63 - shift)), bit)
    == if bit + shift < 64 {
      has_bit(first, bit + shift)
    } else {
      has_bit(second, bit + shift - 64)
    } by bits
}

pub proof fn shifting(bitmap: Bitmap, before: Row, after: Row, group: Int, count: Int) {
  require count <= 64,
    bitmap.has_bits(before, group, count),
    every k in 0..columns { after[k] == before[k] >> 1 }

  claim bitmap.has_bits(after, group + 1, count - 1)
}

pub proof fn equality(a: Bitmap, b: Bitmap, size: Int) {
  require size >= 0,
    a.size == size,
    b.size == size,
    every at in 0..size { a.contains(at) == b.contains(at) }

  claim a == b

  prove every i in 0..a.rows.size {
    every k in 0..columns { a.rows[i][k] == b.rows[i][k] }
  } by {
    bit = masks.first_set_bit(a.rows[i][k] ^ b.rows[i][k])
    prove bit < 64 and has_bit(a.rows[i][k], bit) != has_bit(b.rows[i][k], bit)
    at = i * positions_per_row + bit * columns + k
    prove a.contains(at) != b.contains(at)
  }
}

pub proof fn emptiness(bitmap: Bitmap) {
  claim (bitmap.count == 0) == every at in 0..bitmap.size { not bitmap.contains(at) }
}

proof fn counting_subset(some_rows: [Row], all_rows: [Row], end: Int) {
  require every at in 0..end { is_set(all_rows, at) or not is_set(some_rows, at) }
  decreases end

  claim count_below(some_rows, end) <= count_below(all_rows, end)
  claim if count_below(some_rows, end) == count_below(all_rows, end) {
    every at in 0..end { is_set(some_rows, at) == is_set(all_rows, at) }
  }

  if end > 0 { counting_subset(some_rows, all_rows, end - 1) }
}

pub proof fn keeping_all(kept: Bitmap, whole: Bitmap) {
  require kept.is_start_of(whole), kept.count == whole.count

  claim every at in 0..whole.size { kept.contains(at) == whole.contains(at) }

  counting_subset(kept.rows, whole.rows, whole.rows.size * positions_per_row)
}
