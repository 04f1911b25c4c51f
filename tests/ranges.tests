import guardbits { PackedInts }
import ./samples { edge_sizes, largest_of, positions_where, sample }

test "a range includes both of its ends" {
  packed = PackedInts.of([2, 3, 9, 10, 31, 0])
  expect packed.between(3, 9).positions() == [1, 2]
  expect packed.between(9, 3).count() == 0
}

test "a range test matches testing each value, at every width" {
  width = each(1..=63)
  largest = largest_of(width)
  for size in edge_sizes(width) {
    values = sample(width, size)
    packed = PackedInts.of(values)
    for (low, high) in [(0, 0), (1, largest - 1), (largest / 3, largest / 2), (largest, largest)] {
      expected = positions_where(size, i => low <= values[i] <= high)
      expect packed.between(low, high).positions() == expected
    }
  }
}

test "a bound needn't fit in a lane" {
  values = each(sample(5, 50), sample(63, 50))
  packed = PackedInts.of(values)
  bounds = [Int.min_value(), -1, 0, 1, 30, 31, 32, 64, Int.max_value()]
  for bound in bounds {
    expect packed.below(bound).positions() == positions_where(50, i => values[i] < bound)
    expect packed.at_most(bound).positions() == positions_where(50, i => values[i] <= bound)
    expect packed.equal_to(bound).positions() == positions_where(50, i => values[i] == bound)
    expect packed.at_least(bound).positions() == positions_where(50, i => values[i] >= bound)
    expect packed.above(bound).positions() == positions_where(50, i => values[i] > bound)
    for high in bounds {
      expected = positions_where(50, i => bound <= values[i] <= high)
      expect packed.between(bound, high).positions() == expected
    }
  }
}

test "unused lanes don't match 0, wherever the array ends" {
  largest = largest_of(each(1, 5, 21, 32, 63))
  var packed = PackedInts.new()
  for size in 0..=2049 {
    expect packed.equal_to(0).count() == 0 and packed.below(1).count() == 0
    expect packed.at_least(0).count() == size
    packed.push(largest)
  }
}
