// From what a test does in one word to what it does at each position. The lists of answers go well
// past a segment's end, since its unused lanes are tested too.
part of scan

spec fn range_answers(layout: Layout, rows: [Row], low: Int, high: Int) -> List<Bool> {
  opaque

  claim result.size == 2 * segments.full_size
  claim every at, answer in result { answer == (low <= stored(layout, rows, at) <= high) }

  range_list(0, 2 * segments.full_size).map(at => low <= stored(layout, rows, at) <= high)
}

spec fn equality_answers(a: Reader, b: Reader) -> List<Bool> {
  opaque

  claim result.size == 2 * segments.full_size
  claim every at, answer in result { answer == (a.value(at) == b.value(at)) }

  range_list(0, 2 * segments.full_size).map(at => a.value(at) == b.value(at))
}

proof fn testing_range(
  layout: Layout,
  rows: [Row],
  size: Int,
  low: Value,
  high: Value,
  index: Int,
  passed: Row,
) {
  require is_segment(layout, rows, size), 0 <= index < rows.size
  require low <= value_mask(layout), high <= value_mask(layout)
  require every k in 0..columns {
    passed[k]
      == word.between(rows[index][k], layout.repeated(low), layout.repeated(high), layout.guards())
  }

  spec answers = range_answers(layout, rows, low, high)
  claim marks(layout, passed, answers, index)

  storage.row_is_needed(layout, size, index)

  prove every k in 0..columns {
    every shift in 0..64 {
      if starts_lane(layout, shift) {
        is_guard_set(layout, passed[k], shift)
          == gather.passes(answers, position_of(layout, index, k, shift))
      }
    }
  } by {
    word.range_test(layout, rows[index][k], low, high, shift)
    storage.stored_in_lane(layout, rows, index, k, shift)
  }
}

proof fn testing_equality(
  layout: Layout,
  a: Reader,
  b: Reader,
  size: Int,
  a_row: Row,
  b_row: Row,
  index: Int,
  passed: Row,
) {
  require a.has_read(layout, size, 0), b.has_read(layout, size, 0)
  require a.has_row(a_row, index), b.has_row(b_row, index), index < rows_for(layout, size)
  require every k in 0..columns { passed[k] == word.equal(a_row[k], b_row[k], layout.guards()) }

  spec answers = equality_answers(a, b)
  claim marks(layout, passed, answers, index)

  storage.row_is_needed(layout, size, index)

  prove every k in 0..columns {
    every shift in 0..64 {
      if starts_lane(layout, shift) {
        is_guard_set(layout, passed[k], shift)
          == gather.passes(answers, position_of(layout, index, k, shift))
      }
    }
  } by {
    word.equality(layout, a_row[k], b_row[k], shift)
  }
}
