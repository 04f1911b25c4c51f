// Why taking each word's lowest bit in turn lists a bitmap's positions in order.
part of bitmap

// The positions below `end` that are set, in rising order, and each with `start` added.
spec fn members(rows: [Row], start: Int, end: Int) -> [Int] {
  decreases end
  claim result.size == count_below(rows, end)

  if end <= 0 { return [] }
  earlier = members(rows, start, end - 1)
  if is_set(rows, end - 1) { earlier + [start + end - 1] } else { earlier }
}

// A word without its lowest `count` set bits.
spec fn cleared(bits: u64, count: Int) -> u64 {
  decreases count

  if count <= 0 { bits } else { masks.clear_first_set_bit(cleared(bits, count - 1)) }
}

// Whether `after` starts with the first `done` items of `before`, and then lists a word's bits up
// to `end`.
spec fn has_listed(
  bits: u64,
  first: Int,
  before: [Int],
  after: [Int],
  done: Int,
  end: Int,
) -> Bool {
  done <= end <= after.size and before.size == after.size and every i in 0..end {
    after[i]
      == if i < done { before[i] } else { first + masks.first_set_bit(cleared(bits, i - done)) }
  }
}

proof fn lowest_bit(bits: u64, first: Int, step: Int, end: Int) {
  require 0 <= end <= 64
  decreases end

  spec lowest = masks.first_set_bit(bits)
  spec rest = set_bits(masks.clear_first_set_bit(bits), first, step, end)
  claim if lowest < end {
    set_bits(bits, first, step, end) == [first + lowest * step] + rest
  }

  claim if lowest >= end {
    set_bits(bits, first, step, end).size == 0 and rest.size == 0
  }

  if end > 0 { lowest_bit(bits, first, step, end - 1) }
}

proof fn clearing(bits: u64, first: Int, count: Int) {
  require count >= 0
  decreases count

  spec all = set_bits(bits, first, 1, 64)
  claim set_bits(cleared(bits, count), first, 1, 64) == all[min(count, all.size)..]
  claim (cleared(bits, count) == 0) == (count >= all.size)
  claim if count < all.size {
    all[count] == first + masks.first_set_bit(cleared(bits, count))
  }

  if count > 0 {
    clearing(bits, first, count - 1)
    lowest_bit(cleared(bits, count - 1), first, 1, 64)
  }

  lowest_bit(cleared(bits, count), first, 1, 64)
}

proof fn listing_word(rows: [Row], start: Int, offset: Int, bits: u64, end: Int) {
  require offset >= 0,
    0 <= end <= 64,
    every b in 0..64 { has_bit(bits, b) == is_set(rows, offset + b) }
  decreases end

  claim members(rows, start, offset + end)
    == members(rows, start, offset) + set_bits(bits, start + offset, 1, end)

  if end > 0 { listing_word(rows, start, offset, bits, end - 1) }
}

// A bitmap that stands for a stretch of an array lists that stretch's chosen positions.
pub proof fn listing_stretch(bitmap: Bitmap, start: Int, size: Int, is_chosen: fn(Int) -> Bool) {
  require size >= 0,
    bitmap.size == size,
    every at in 0..size { bitmap.contains(at) == is_chosen(start + at) }

  claim bitmap.positions(start) == range_list(start, start + size).filter(is_chosen)
  claim bitmap.positions(start).size == bitmap.count

  end = bitmap.rows.size * positions_per_row
  prove every n in 0..size + 1 {
    members(bitmap.rows, start, n) == range_list(start, start + n).filter(is_chosen)
  }

  prove every n in size..end + 1 {
    members(bitmap.rows, start, n) == members(bitmap.rows, start, size)
  }
}
