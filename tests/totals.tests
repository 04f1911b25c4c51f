import guardbits { PackedInts, Selection }
import /core/segments
import ./samples { edge_sizes, largest_of, sample, sample_positions }

test "one array's matches select from another, of a different width" {
  hours = PackedInts.of([8, 23, 9, 17])
  cents = PackedInts.of([250, 9000, 1200, 75])
  expect cents.total_at(hours.between(9, 17)) == 1275
  expect cents.total_at(hours.above(23)) == 0
  expect cents.total() == 10_525
}

test "a total matches adding each value, at every width" {
  width = each(1..=63)
  for size in edge_sizes(width) + [5000] {
    values = sample(width, size)
    positions = sample_positions(size)
    packed = PackedInts.of(values)
    expect packed.total() == values.sum(value => i128(value))
    expect packed.total_at(Selection.of(size, positions)) == positions.sum(i => i128(values[i]))
  }
}

test "a total is right however few positions are selected, at every width" {
  values = sample(each(1..=63), 20_000)
  packed = PackedInts.of(values)

  // Positions that are 16 apart share a word of the selection.
  for step in [1, 16, 37] {
    for count in [0, 1, 2, 20, 100, 500] {
      positions = List.filled_by(count, i => values.size - 1 - i * step)
      selected = Selection.of(values.size, positions)
      expect packed.total_at(selected) == positions.sum(i => i128(values[i]))
    }
  }
}

test "a long array of the largest value loses no carry" {
  width = each(1..=63)

  // Wide lanes are summed a whole segment at a time, and narrow ones in many runs.
  size = segments.full_size + 17_000 * (64 / (width + 1))
  packed = PackedInts.of(List.filled(size, largest_of(width)))
  expected = i128(largest_of(width)) * size
  expect packed.total() == expected
  expect packed.total_at(packed.at_least(0)) == expected
}
