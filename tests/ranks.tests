import guardbits { PackedInts, Selection }
import /core/segments { full_size }
import ./samples { edge_sizes, fares, largest_of, sample, sample_positions }

test "the least and the greatest are of the selected values, or else of them all" {
  usual = fares().between(5, 50)
  expect fares().least() == 3 and fares().greatest() == 90
  expect fares().least(usual) == 7 and fares().greatest(within: usual) == 40
}

test "with nothing selected there's no value, which differs from 0" {
  (empty, pair, nothing) = (PackedInts.new(), PackedInts.of([4, 5]), Selection.of(2, []))
  expect empty.least() is none and empty.greatest() is none
  expect pair.least(nothing) is none and pair.greatest(nothing) is none

  zeros = PackedInts.of([0, 0])
  expect zeros.least() == 0 and zeros.greatest() == 0
}

test "the least and the greatest match a plain list's, at every width" {
  width = each(1..=63)
  for size in edge_sizes(width) {
    values = sample(width, size)
    packed = PackedInts.of(values)
    expect packed.least() == values.min() and packed.greatest() == values.max()

    // Both ends of the lanes' range are common, and would hide any other answer.
    positions = sample_positions(size).filter(i => 1 < values[i] < largest_of(width) - 1)
    (selected, chosen) = (Selection.of(size, positions), positions.map(i => values[i]))
    expect packed.least(selected) == chosen.min() and packed.greatest(selected) == chosen.max()
  }
}

test "an unused lane is never the least" {
  width = each(1..=63)
  for size in edge_sizes(width)[1..] {
    expect PackedInts.of(List.filled(size, largest_of(width))).least() == largest_of(width)
  }
}

test "a lone least or greatest is found in any segment, unless it isn't selected" {
  var packed = PackedInts.of(List.filled(2 * full_size + 9, 5))
  position = each(0, full_size - 1, full_size, 2 * full_size + 8)
  alone = Selection.of(packed.size, [position])
  for value in [4, 6] {
    packed.set(position, value)
    expect packed.least() == min(value, 5) and packed.greatest() == max(value, 5)
    expect packed.least(alone) == value and packed.greatest(alone) == value
    expect packed.least(alone.complement()) == 5 and packed.greatest(alone.complement()) == 5
  }
}
