import guardbits { PackedInts, Selection }
import /core/segments { full_size }
import ./samples { edge_sizes, fares, largest_of, long_cycle, sample, sample_positions }

test "the least and the greatest are of the selected values, or else of them all" {
  usual = fares().between(5, 50)
  expect fares().least() == 3 and fares().greatest() == 90
  expect fares().least(usual) == 7 and fares().greatest(within: usual) == 40
}

test "with nothing selected there's no value, which differs from 0" {
  (empty, pair, nothing) = (PackedInts.new(), PackedInts.of([4, 5]), Selection.of(2, []))
  expect empty.least() is none and empty.greatest() is none
  expect pair.least(nothing) is none and pair.greatest(nothing) is none
  expect empty.value_at_rank(0) is none and pair.value_at_rank(0, nothing) is none
  for part in [0, 50, 100] {
    expect empty.percentile(part, 100) is none and pair.percentile(part, 100, nothing) is none
  }

  zeros = PackedInts.of([0, 0])
  expect zeros.least() == 0 and zeros.greatest() == 0
}

test "the least and the greatest match a plain list's, at every width" {
  width = each(1..=63)
  for size in edge_sizes(width) {
    values = sample(width, size)
    packed = PackedInts.of(values)
    expect packed.least() == values.min() and packed.greatest() == values.max()

    // Both ends of the lanes' range are common, and would hide any other answer.
    positions = sample_positions(size).filter(i => 1 < values[i] < largest_of(width) - 1)
    (selected, chosen) = (Selection.of(size, positions), positions.map(i => values[i]))
    expect packed.least(selected) == chosen.min() and packed.greatest(selected) == chosen.max()
  }
}

test "an unused lane is never the least" {
  width = each(1..=63)
  for size in edge_sizes(width)[1..] {
    expect PackedInts.of(List.filled(size, largest_of(width))).least() == largest_of(width)
  }
}

test "a lone least or greatest is found in any segment, unless it isn't selected" {
  var packed = PackedInts.of(List.filled(2 * full_size + 9, 5))
  position = each(0, full_size - 1, full_size, 2 * full_size + 8)
  alone = Selection.of(packed.size, [position])
  for value in [4, 6] {
    packed.set(position, value)
    expect packed.least() == min(value, 5) and packed.greatest() == max(value, 5)
    expect packed.least(alone) == value and packed.greatest(alone) == value
    expect packed.least(alone.complement()) == 5 and packed.greatest(alone.complement()) == 5
  }
}

test "ranks count from 0 through the selected values, repeats included" {
  usual = fares().between(5, 50)
  for rank, value in [7, 7, 25, 25, 25, 40] { expect fares().value_at_rank(rank, usual) == value }
  for rank in [Int.min_value(), -1, 6, Int.max_value()] {
    expect fares().value_at_rank(rank, usual) is none
  }
}

test "a percentile is the least value that covers its share" {
  (part, whole, value) =
    each((0, 100, 7), (1, 3, 7), (34, 100, 25), (5, 6, 25), (84, 100, 40), (100, 100, 40))
  expect fares().percentile(part, whole, fares().between(5, 50)) == value
}

test "a share is exact, however large its numbers" {
  pair = PackedInts.of([10, 20])
  expect pair.percentile(1, 2) == 10
  expect pair.percentile((1 << 62) - 1, Int.max_value()) == 10
  expect pair.percentile(1 << 62, Int.max_value()) == 20
}

test "a rank's value matches a sorted list's, at every width" {
  width = each(1..=63)
  for size in edge_sizes(width) {
    values = sample(width, size)
    positions = sample_positions(size)
    (packed, selected) = (PackedInts.of(values), Selection.of(size, positions))
    (all, chosen) = (values.sorted(), positions.map(i => values[i]).sorted())
    for rank in [0, size / 4, chosen.size - 1, chosen.size, size - 1, size] {
      expect packed.value_at_rank(rank) == all.get(rank)
      expect packed.value_at_rank(rank, selected) == chosen.get(rank)
    }
  }
}

test "every rank is right when few positions are selected, at every width" {
  values = sample(each(1..=63), 20_000)

  // Positions that are 16 apart share a word of the selection.
  for step in [1, 16, 1237] {
    positions = List.filled_by(15, i => values.size - 1 - i * step)
    (packed, selected) = (PackedInts.of(values), Selection.of(values.size, positions))
    for rank, value in positions.map(i => values[i]).sorted() {
      expect packed.value_at_rank(rank, selected) == value
    }
  }
}

test "every rank is right among values that are bunched in wide lanes" {
  starts = [0, 1 << 40, (1 << 62) - 2, Int.max_value() - 4]
  values = List.filled_by(60, i => starts[i % 4] + i % 5)
  packed = PackedInts.of(values)
  for rank, value in values.sorted() { expect packed.value_at_rank(rank) == value }
}

test "ranks count through every segment" {
  packed = long_cycle()
  expect packed.least() == 1
  expect packed.value_at_rank(199_999) == 1 and packed.value_at_rank(200_000) == 2
}
