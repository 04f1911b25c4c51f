// Splits a few selected values at a limit, and reads only the words that hold one.
part proofs/split

import ./bitmap { Bitmap }
import ./proofs/sums { term }
import ./storage { Row, stored }
import ./word { Layout, Value }

// `count` of the values are at most `lower`, and the rest are at least `upper`.
pub data Split { count: Int = 0, lower: Value = 0, upper: Value = Int.max_value() }

pub simd fn of_segment(layout: Layout, rows: [Row], selected: Bitmap, limit: Value) -> Split {
  require limit < Int.max_value()

  claim result.lower <= limit < result.upper
  claim every bound in result.lower..result.upper {
    result.count == flags_at_most(layout, rows, selected, bound).sum()
  } by {
    counting(layout, rows, selected, bound)
  }

  spec offsets = selected.unordered()
  var split = Split {}
  selected.each_unordered((_done, offset) => {
    invariant split.lower <= limit < split.upper and 0 <= _done <= offsets.size
    invariant every bound in split.lower..split.upper {
      split.count == count_at_most(layout, rows, offsets[.._done], bound)
    }

    value = storage.value_at(layout, rows, offset)
    one = if value <= limit { Split { count: 1, lower: value } } else { Split { upper: value } }
    split = joined(split, one)
  })

  split
}

// They all have to be split at the same limit.
pub fn all_joined(splits: [Split]) -> Split {
  claim result.count == splits.sum(split => split.count)
  claim every split in splits { split.lower <= result.lower and result.upper <= split.upper }
  claim result.lower == 0 or any split in splits { split.lower == result.lower }
  claim result.upper == Int.max_value() or any split in splits { split.upper == result.upper }

  var all = Split {}
  for split in splits { all = joined(all, split) }
  all
}

// Both have to be split at the same limit.
inline fn joined(a: Split, b: Split) -> Split {
  Split { count: a.count + b.count, lower: max(a.lower, b.lower), upper: min(a.upper, b.upper) }
}
