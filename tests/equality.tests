import guardbits { PackedInts }
import ./samples { SampleSize, Width, edge_sizes, long_cycle, positions_where, sample }

test "a difference in any one bit is found, at every width" {
  width = each(1..=63)
  for size in edge_sizes(width) {
    a = sample(width, size)
    b = List.filled_by(size, i => if i % 2 == 0 { a[i] } else { a[i] ^ (1 << (i / 2 % width)) })
    found = PackedInts.of(a).matching(PackedInts.of(b))
    expect found.positions() == positions_where(size, i => i % 2 == 0)
  }
}

test "arrays of any two widths are compared by value" (
  first: Width,
  second: Width,
  size: SampleSize,
) {
  a = sample(first, size, seed: 1)
  b = sample(second, size, seed: 2)
  found = PackedInts.of(a).matching(PackedInts.of(b))
  expect found.positions() == positions_where(size, i => a[i] == b[i])
}

test "a wide value doesn't match a narrow one that has the same low bits" {
  narrow = PackedInts.of([5, 5])
  wide = PackedInts.of([5 + 8, 5])
  expect narrow.matching(wide).positions() == [1] and wide.matching(narrow).positions() == [1]
}

test "== looks at the values and not the width" {
  var widened = PackedInts.of([1, 1000])
  widened.set(1, 2)
  expect widened == PackedInts.of([1, 2])
  expect widened != PackedInts.of([1, 3])
  expect widened != PackedInts.of([1, 2, 0])
  expect PackedInts.new() == PackedInts.of([])
}

test "a long copy that widens leaves the original alone, and equals it once it's set back" {
  original = long_cycle()
  var changed = copy original
  changed.set(599_999, 1000)
  expect original.width() == 2 and original.total() == 1_200_000
  expect changed.width() == 10 and changed.total() == 1_200_997
  expect changed != original and changed.matching(original).complement().positions() == [599_999]

  changed.set(599_999, 3)
  expect changed == original and changed.width() == 10
}
