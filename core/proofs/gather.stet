// Where each guard bit has got to, as a block's rows slide together and join the bitmap.
part of gather

// Whether each word's bits are the answers for `count` groups, and then zeros.
spec fn has_answers(row: Row, answers: [Bool], first_group: Int, count: Int) -> Bool {
  every k in 0..columns {
    every b in 0..64 {
      has_bit(row[k], b) == (b < count and passes(answers, (first_group + b) * columns + k))
    }
  }
}

// Whether a bit is one of the top `count` in its lane, counting the guard bit.
spec fn is_in_top(layout: Layout, bit: Int, count: Int) -> Bool {
  opaque

  0 <= bit < block_groups(layout) and bit % (layout.width + 1) + count > layout.width
}

// Whether `found` has the answers from the first `count` rows of the block at the row `start`.
pub spec fn has_slid(layout: Layout, found: Row, answers: [Bool], start: Int, count: Int) -> Bool {
  opaque

  start >= 0 and every k in 0..columns {
    every b in 0..64 {
      has_bit(found[k], b)
        == (is_in_top(layout, b, count)
          and passes(answers, position_of(layout, start, k, b + count - layout.width - 1)))
    }
  }
}

proof fn top_bits(layout: Layout, bit: Shift, count: Int) {
  require 0 <= count <= layout.width

  spec is_guard = bit >= layout.width and starts_lane(layout, bit - layout.width)
  claim not is_in_top(layout, bit, 0) and not is_in_top(layout, 64, count)
  claim is_in_top(layout, bit, layout.width + 1) == (bit < block_groups(layout))
  claim is_in_top(layout, bit, count + 1) == (is_guard or is_in_top(layout, bit + 1, count))
}

proof fn sliding_bit(found: u64, passed: u64, bit: Shift) {
  claim has_bit((found >> 1) | passed, bit)
    == (has_bit(found, bit + 1) or has_bit(passed, bit)) by bits
}

pub proof fn sliding(
  layout: Layout,
  found: Row,
  passed: Row,
  answers: [Bool],
  start: Int,
  count: Int,
) {
  require storage.starts_block(layout, start), 0 <= count <= layout.width
  require has_slid(layout, found, answers, start, count),
    marks(layout, passed, answers, start + count)

  spec both = slid(found, passed)
  claim has_slid(layout, both, answers, start, count + 1)

  unfold has_slid(layout, found, answers, start, count)
  storage.row_in_block(layout, start, count)
  prove every k in 0..columns {
    every b in 0..64 {
      has_bit(both[k], b)
        == (is_in_top(layout, b, count + 1)
          and passes(answers, position_of(layout, start, k, b + count - layout.width)))
    }
  } by {
    sliding_bit(found[k], passed[k], b)
    top_bits(layout, b, count)
    word.guard_bit(layout, passed[k], b)
  }
}

proof fn whole_block(layout: Layout, found: Row, answers: [Bool], start: Int) {
  require start >= 0, has_slid(layout, found, answers, start, layout.width + 1)

  claim has_answers(found, answers, storage.first_group_of(layout, start), block_groups(layout))
}

proof fn joining(
  pending: Row,
  found: Row,
  both: Row,
  answers: [Bool],
  first: Int,
  used: Shift,
  count: Int,
) {
  require count >= 0,
    has_answers(pending, answers, first, used),
    has_answers(found, answers, first + used, count)
  require every k in 0..columns { both[k] == pending[k] | (found[k] <<% used) }

  claim every k in 0..columns {
    every b in 0..64 {
      has_bit(both[k], b) == (b < used + count and passes(answers, (first + b) * columns + k))
    }
  }
}

proof fn spilling(found: Row, rest: Row, answers: [Bool], first: Int, used: Shift, count: Int) {
  require count <= 64, has_answers(found, answers, first + used, count)
  require every k in 0..columns { rest[k] == (found[k] >> 1) >> (63 - used) }

  claim every k in 0..columns {
    every b in 0..64 {
      has_bit(rest[k], b)
        == (b < used + count - 64 and passes(answers, (first + 64 + b) * columns + k))
    }
  }
}
