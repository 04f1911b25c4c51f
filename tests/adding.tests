import guardbits { PackedInts }
import ./samples { SampleSize, Width, largest_of, sample, width_of }

test "by default, sums stop at the most that the wider array's lanes hold" {
  sums = PackedInts.of([1, 7, 0, 7]).saturating_add(PackedInts.of([2, 31, 0, 24]))
  expect sums.to_list() == [3, 31, 0, 31] and sums.width() == 5
}

test "equal arrays of different widths have different default caps" {
  var wide = PackedInts.of([20, 30])
  wide.set(1, 1000)
  wide.set(1, 30)
  expect wide.width() == 10 and wide.saturating_add(wide).to_list() == [40, 60]

  narrow = PackedInts.of(wide.to_list())
  expect narrow == wide and narrow.width() == 5
  expect narrow.saturating_add(narrow).to_list() == [31, 31]
  expect narrow.saturating_add(wide).to_list() == [40, 60]
  expect wide.saturating_add(narrow).to_list() == [40, 60]
}

test "a high cap widens the lanes only if a sum needs it" {
  levels = PackedInts.of([30, 1])
  expect levels.saturating_add(PackedInts.of([1, 30]), cap: 1000).width() == 5

  sums = levels.saturating_add(levels, cap: 50)
  expect sums.to_list() == [50, 2] and sums.width() == 6
}

fn expect_plain_sums(a: [Int], b: [Int], cap: Int) {
  expected = List.filled_by(a.size, i => Int(min(i128(a[i]) + b[i], cap)))
  sums = PackedInts.of(a).saturating_add(PackedInts.of(b), cap)
  expect sums.to_list() == expected
  expect sums.width() == width_of(a + b + expected)

  // A guard bit that was left set wouldn't show in the list, but would in these.
  expect sums == PackedInts.of(expected)
  expect sums.total() == expected.sum(sum => i128(sum))
}

test "sums match adding each pair, at every width" {
  width = each(1..=63)
  largest = largest_of(width)
  for cap in [0, 1, largest / 2, largest - 1, largest, largest.saturating_add(1), Int.max_value()] {
    expect_plain_sums(sample(width, 1061, seed: 1), sample(width, 1061, seed: 2), cap)
  }
}

test "arrays of any two widths can be added" (
  first: Width,
  second: Width,
  cap_width: Width,
  size: SampleSize,
  seed: Int,
) {
  cap = sample(cap_width, 1, seed)[0]
  expect_plain_sums(sample(first, size, seed: 1), sample(second, size, seed: 2), cap)
}
