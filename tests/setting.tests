// Setting all the selected positions to one value.
import guardbits { NegativeValue, PackedInts, Selection }
import /core/segments { full_size }
import ./samples { edge_sizes, fares, largest_of, long_cycle, sample, sample_positions, width_of }

// Checks `set_at` against setting each position of a plain list.
fn expect_plain_result(values: [Int], positions: [Int], value: Int) {
  var packed = PackedInts.of(values), expected = copy values
  packed.set_at(Selection.of(values.size, positions), value)
  for position in positions { expected[position] = value }
  expect packed.to_list() == expected
  expect packed.width() == max(width_of(values), width_of(expected))

  // A total reads the unused lanes too, so it would show a value that had strayed into one.
  expect packed.total() == expected.sum(each => i128(each))
}

test "capping the fares leaves the selection and an earlier copy as they were" {
  var packed = fares()
  before = copy packed
  too_high = packed.above(30)
  packed.set_at(too_high, 30)
  expect packed.to_list() == [30, 7, 25, 7, 30, 25, 25, 3]
  expect packed.total() == 152 and packed.width() == 7
  expect too_high.positions() == [0, 4]
  expect before.to_list() == [40, 7, 25, 7, 90, 25, 25, 3]
}

test "the selection can come from an array of another width" {
  var packed = fares()
  zones = PackedInts.of([2, 9, 2, 0, 9, 9, 2, 5])
  packed.set_at(zones.equal_to(9), 0)
  expect packed.to_list() == [40, 0, 25, 7, 0, 0, 25, 3]
  expect packed.total() == 100 and packed.equal_to(0).positions() == [1, 4, 5]
}

test "an array's own top rows can be set, and later reports see the new values" {
  var packed = fares()
  packed.set_at(packed.top(3), 0)
  expect packed.to_list() == [0, 7, 0, 7, 0, 25, 25, 3] and packed.width() == 7
  expect packed.percentile(1, 2) == 3
  expect packed.top(1).positions() == [5] and packed.bottom(2).positions() == [0, 2]
}

test "the lanes widen just as far as the value needs" {
  (value, width, total) = each(
    (127, 7, i128(528)),
    (128, 8, i128(531)),
    (Int.max_value(), 63, i128(27_670_116_110_564_327_568)),
  )
  var packed = fares()
  packed.set_at(packed.equal_to(25), value)
  expect packed.to_list() == [40, 7, value, 7, 90, value, value, 3]
  expect packed.width() == width and packed.total() == total
}

test "setting every position leaves the unused lanes empty" {
  var packed = PackedInts.of([1, 0, 1])
  packed.set_at(Selection.of(3, [0, 1, 2]), 5)
  expect packed.to_list() == [5, 5, 5] and packed.width() == 3 and packed.total() == 15
  packed.push(0)
  expect packed.to_list() == [5, 5, 5, 0]
}

test "setting every position doesn't narrow the lanes" {
  var packed = fares()
  packed.set_at(packed.at_least(0), 0)
  expect packed.to_list() == List.filled(8, 0) and packed.width() == 7
}

test "an empty selection stores nothing, so the lanes don't widen" {
  before = each(PackedInts.new(), fares())
  var packed = copy before
  packed.set_at(packed.above(90), Int.max_value())
  expect packed.to_list() == before.to_list() and packed.width() == before.width()
}

test "setting an empty selection doesn't raise the default cap on a sum" {
  var packed = PackedInts.of([20, 30])
  packed.set_at(packed.above(30), 1000)
  expect packed.width() == 5 and packed.saturating_add(packed).to_list() == [31, 31]
}

test "a negative value is refused whatever the selection, and changes nothing" {
  var packed = fares()
  selected = each(packed.above(30), packed.above(90), packed.at_least(0))
  value = each(-1, Int.min_value())
  expect packed.set_at(selected, value) fails NegativeValue(refusal) and refusal.value == value
  expect packed.to_list() == fares().to_list() and packed.width() == 7
}

test "setting a selection matches setting each position, at every width" {
  width = each(1..=63)
  for size in edge_sizes(width) {
    values = sample(width, size)
    for positions in [sample_positions(size), List.filled_by(size, i => i)] {
      for value in [0, largest_of(width), largest_of(width).saturating_add(1)] {
        expect_plain_result(values, positions, value)
      }
    }
  }
}

test "a few positions can be set, at every width" {
  values = sample(each(1..=63), 5000)
  for step in [1, 16, 1601] {
    expect_plain_result(values, List.filled_by(4, i => values.size - 1 - i * step), 1)
  }
}

test "values are set on both sides of a segment's edge" {
  var packed = long_cycle()
  packed.set_at(packed.equal_to(2), 1000)
  expect packed.width() == 10 and packed.total() == 200_800_000
  expect packed.get(262_143) == 1 and packed.get(262_144) == 1000 and packed.get(262_145) == 3
}

test "a segment with nothing selected keeps its values, and widens with the rest" {
  expect_plain_result(sample(4, full_size + 600), [each(full_size - 1, full_size)], each(9, 1000))
}
