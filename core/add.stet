// Adds two segments of the same size, a word at a time. Both are read in the given layout.
part proofs/add

import ./segments { SegmentSize }
import ./storage {
  Row, Segment, columns, is_clean_row, is_segment, position_of, row_of, rows_for, shift_of, stored,
  zero_row,
}
import ./widen { Reader }
import ./word { Layout, Value, is_clean, lane, starts_lane, value_mask }

// If there's a carry at all, there's usually one early on, so the search stops to look this often.
const rows_per_look = 32

// Whether any sum is too large for its lane.
pub simd fn has_carry(layout: Layout, take a: Reader, take b: Reader, size: SegmentSize) -> Bool {
  spec are_sound = (old a).has_read(layout, size, 0) and (old b).has_read(layout, size, 0)
  claim if are_sound { result == carries(layout, a, b, size) }

  proof searching_all_rows(layout, a, b, size)
  count = storage.rows_needed(layout, size)
  var all_bits = zero_row
  for rows_left in reverse 0..count {
    spec done = count - rows_left

    // A guard bit is set just when a sum so far has carried.
    invariant if are_sound {
      has_guard_set(layout, all_bits) == carries_in_rows(layout, old a, old b, size, done)
    }

    invariant if rows_left == 0 { not has_guard_set(layout, all_bits) }

    spec before = all_bits
    (a_row, b_row) = (a.next(), b.next())
    for k in 0..columns { all_bits[k] |= a_row[k] +% b_row[k] }
    proof if are_sound {
      searching_row(
        layout,
        old a,
        old b,
        size,
        a_row,
        b_row,
        count - rows_left - 1,
        before,
        all_bits,
      )
    }

    if rows_left % rows_per_look == 0 and all_bits.any(bits => bits & layout.guards() != 0) {
      return true
    }
  }

  false
}

pub spec fn carries(layout: Layout, a: Reader, b: Reader, size: Int) -> Bool {
  any at in 0..size { a.value(at) + b.value(at) > value_mask(layout) }
}

// Returns the sums, each stopped at `cap`. That may be too large for a lane only if no sum is.
pub simd fn capped_sums(
  layout: Layout,
  take a: Reader,
  take b: Reader,
  size: SegmentSize,
  cap: Value,
) -> Segment {
  spec are_sound = (old a).has_read(layout, size, 0) and (old b).has_read(layout, size, 0)
  claim if are_sound { is_segment(layout, result, size) }
  claim if are_sound {
    every at in 0..size {
      stored(layout, result, at) == capped_sum(a, b, min(cap, layout.largest()), at)
    }
  }

  limit = min(cap, layout.largest())
  caps = layout.repeated(limit)
  count = storage.rows_needed(layout, size)
  var sums = storage.with_room_for(count)
  for _done in 0..count {
    // Each lane so far has its own position's sum.
    invariant if are_sound {
      every i, row in sums { is_row_of_sums(layout, old a, old b, limit, row, i) }
    }

    var row = a.next()
    b_row = b.next()
    spec a_row = row
    for k in 0..columns { row[k] = layout.capped_sums(row[k], b_row[k], caps) }
    proof if are_sound {
      adding_row(layout, old a, old b, size, a_row, b_row, _done, limit, row)
    }

    storage.push_row(edit sums, row)
  }

  proof if are_sound { adding_all_rows(layout, old a, old b, size, limit, sums) }
  sums
}

pub spec fn capped_sum(a: Reader, b: Reader, cap: Int, position: Int) -> Int {
  min(a.value(position) + b.value(position), cap)
}
