// Tests all of a segment's lanes, and returns the answers as a Bitmap.
//
// `between` and `equal` each keep the same two loops, around the steps that they share in
// gather.stet. With the loops in a helper that took the test as a closure, their claims weren't
// proved. With one flat loop, and the Gatherer counting a block's rows, they took up to 30% longer.
part proofs/scan

import ./bitmap { Bitmap }
import ./gather { Gatherer, has_slid, marks }
import ./segments { SegmentSize }
import ./storage { Row, columns, is_segment, position_of, rows_for, starts_block, stored, zero_row }
import ./widen { Reader }
import ./word { Layout, Value, is_guard_set, starts_lane, value_mask }

pub simd fn between(
  layout: Layout,
  rows: [Row],
  size: SegmentSize,
  low: Value,
  high: Value,
) -> Bitmap {
  spec is_sound = is_segment(layout, rows, size)
  claim if is_sound { result.size == size }
  claim if is_sound {
    every at in 0..size {
      result.contains(at) == (low <= stored(layout, rows, at) <= high)
    }
  }

  spec answers = range_answers(layout, rows, low, high)
  lows = layout.repeated(low)
  highs = layout.repeated(high)
  guards = layout.guards()
  var gatherer = Gatherer.new(layout, rows.size, proof_only(answers)), start = 0
  while start < rows.size {
    invariant if is_sound { start <= rows.size }
    invariant if is_sound { gatherer.has_gathered(start) }

    proof storage.next_block(layout, size, start)
    var found = zero_row
    for index in start..start + layout.stride() {
      invariant if is_sound { has_slid(layout, found, answers, start, index - start) }

      storage.read_ahead(rows, index)
      var row = rows[index]
      for k in 0..columns { row[k] = word.between(row[k], lows, highs, guards) }
      proof if is_sound {
        testing_range(layout, rows, size, low, high, index, row)
        gather.sliding(layout, found, row, answers, start, index - start)
      }

      found = gather.slid(found, row)
    }

    gatherer.add_block(found)
    start += layout.stride()
  }

  gatherer.finish(size)
}

// Keeps the selected positions whose values are from `low` to `high`, which have to fit in a lane.
pub simd fn between_within(
  layout: Layout,
  rows: [Row],
  selected: Bitmap,
  low: Value,
  high: Value,
) -> Bitmap {
  spec is_sound = is_segment(layout, rows, selected.size)
  claim if is_sound { result.size == selected.size }
  claim if is_sound {
    every at in 0..selected.size {
      result.contains(at) == (selected.contains(at) and low <= stored(layout, rows, at) <= high)
    }
  }

  // Testing one value takes about as long as scanning two rows.
  if selected.count * 2 < rows.size {
    return selected.filter(offset => low <= storage.value_at(layout, rows, offset) <= high)
  }

  var kept = between(layout, rows, selected.size, low, high)
  kept.intersect(selected)
  kept
}

pub simd fn equal(layout: Layout, take a: Reader, take b: Reader, size: SegmentSize) -> Bitmap {
  spec are_sound = (old a).has_read(layout, size, 0) and (old b).has_read(layout, size, 0)
  claim if are_sound { result.size == size }
  claim if are_sound {
    every at in 0..size { result.contains(at) == (a.value(at) == b.value(at)) }
  }

  spec answers = equality_answers(a, b)
  guards = layout.guards()
  count = storage.rows_needed(layout, size)
  var gatherer = Gatherer.new(layout, count, proof_only(answers)), start = 0
  while start < count {
    invariant starts_block(layout, start) and start <= count
    invariant if are_sound { gatherer.has_gathered(start) }
    invariant if are_sound {
      a.has_read(layout, size, start) and b.has_read(layout, size, start)
    }

    proof storage.next_block(layout, size, start)
    var found = zero_row
    for _index in start..start + layout.stride() {
      invariant if are_sound { has_slid(layout, found, answers, start, _index - start) }

      var row = a.next()
      b_row = b.next()
      spec a_row = row
      for k in 0..columns { row[k] = word.equal(row[k], b_row[k], guards) }
      proof if are_sound {
        testing_equality(layout, old a, old b, size, a_row, b_row, _index, row)
        gather.sliding(layout, found, row, answers, start, _index - start)
      }

      found = gather.slid(found, row)
    }

    gatherer.add_block(found)
    start += layout.stride()
  }

  gatherer.finish(size)
}
