// Counts and totals visit positions by row, column and lane. These lemmas put the terms back in
// order. A list of terms is read as if zeros followed it.
import ../segments { full_size }

pub spec fn term(terms: [Int], at: Int) -> Int { terms.get(at) else 0 }

// The sum of `count` terms that are `step` apart.
pub spec fn strided(terms: [Int], start: Int, step: Int, count: Int) -> Int {
  decreases count

  if count <= 0 { return 0 }
  strided(terms, start, step, count - 1) + term(terms, start + (count - 1) * step)
}

// The total of several strided sums, whose starts are `gap` apart.
pub spec fn grid(terms: [Int], start: Int, gap: Int, lines: Int, step: Int, count: Int) -> Int {
  decreases lines

  if lines <= 0 { return 0 }
  grid(terms, start, gap, lines - 1, step, count)
    + strided(terms, start + (lines - 1) * gap, step, count)
}

pub proof fn joining(terms: [Int], start: Int, step: Int, first: Int, second: Int) {
  require first >= 0, second >= 0
  decreases second

  claim strided(terms, start, step, first + second)
    == strided(terms, start, step, first) + strided(terms, start + first * step, step, second)

  if second > 0 { joining(terms, start, step, first, second - 1) }
}

proof fn longer_lines(terms: [Int], start: Int, gap: Int, lines: Int, step: Int, count: Int) {
  require count >= 0
  decreases lines

  claim grid(terms, start, gap, lines, step, count + 1)
    == grid(terms, start, gap, lines, step, count)
      + strided(terms, start + count * step, gap, lines)

  if lines > 0 { longer_lines(terms, start, gap, lines - 1, step, count) }
}

// Lines that interleave exactly have each term once.
pub proof fn interleaving(terms: [Int], start: Int, gap: Int, lines: Int, count: Int) {
  require lines >= 0, count >= 0
  decreases count

  claim grid(terms, start, gap, lines, gap * lines, count)
    == strided(terms, start, gap, count * lines)

  if count == 0 {
    empty_lines(terms, start, gap, lines, gap * lines)
    return
  }

  interleaving(terms, start, gap, lines, count - 1)
  longer_lines(terms, start, gap, lines, gap * lines, count - 1)
  joining(terms, start, gap, (count - 1) * lines, lines)
}

pub proof fn empty_lines(terms: [Int], start: Int, gap: Int, lines: Int, step: Int) {
  decreases lines

  claim grid(terms, start, gap, lines, step, 0) == 0

  if lines > 0 { empty_lines(terms, start, gap, lines - 1, step) }
}

pub proof fn in_order(terms: [Int], count: Int) {
  require count >= 0
  decreases count

  claim strided(terms, 0, 1, count) == terms[..min(count, terms.size)].sum()

  if count > 0 { in_order(terms, count - 1) }
}

pub proof fn bounding(terms: [Int], start: Int, step: Int, count: Int, limit: Int) {
  require count >= 0, limit >= 0, every value in terms { 0 <= value <= limit }
  decreases count

  claim 0 <= strided(terms, start, step, count) <= count * limit

  if count > 0 { bounding(terms, start, step, count - 1, limit) }
}

pub spec fn piece(terms: [Int], index: Int) -> [Int] {
  require index >= 0

  terms[min(index * full_size, terms.size)..min((index + 1) * full_size, terms.size)]
}

// The totals of the first `count` segments add up to that of their terms.
pub proof fn by_segment(terms: [Int], totals: [i128], count: Int) {
  require 0 <= count <= totals.size, every i, total in totals { total == piece(terms, i).sum() }
  decreases count

  claim totals[..count].sum() == terms[..min(count * full_size, terms.size)].sum()

  if count > 0 { by_segment(terms, totals, count - 1) }
}
