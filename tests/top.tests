import guardbits { PackedInts, Selection }
import /core/segments { full_size }
import ./samples { edge_sizes, fares, long_cycle, positions_where, sample, sample_positions }

test "earlier positions win a tie, for the top and the bottom alike" {
  usual = fares().between(5, 50)
  expect fares().top(3, usual).positions() == [0, 2, 5]
  expect fares().bottom(3, usual).positions() == [1, 2, 3]
  expect fares().bottom(1, usual).positions() == [1]
}

test "a top N is a selection like any other" {
  usual = fares().between(5, 50)
  expect fares().total_at(fares().top(3, usual)) == 90
  expect fares().top(0, usual) == Selection.of(8, [])
  expect fares().top(100, usual) == usual
  expect fares().top(2) == Selection.of(8, [0, 4])
  expect fares().bottom(1, fares().top(2)).positions() == [0]
}

test "with nothing selected, a top or bottom N selects nothing" {
  (empty, pair, nothing) = (PackedInts.new(), PackedInts.of([4, 5]), Selection.of(2, []))
  expect empty.top(5) == Selection.of(0, []) and empty.bottom(5) == Selection.of(0, [])
  expect pair.top(5, nothing) == nothing and pair.bottom(5, nothing) == nothing
}

test "a top or bottom N matches a stable sort, at every width" {
  width = each(1..=63)
  for size in edge_sizes(width) {
    values = sample(width, size)
    positions = sample_positions(size)
    (packed, selected) = (PackedInts.of(values), Selection.of(size, positions))
    (rising, falling) = (positions.sorted_by(i => values[i]), positions.sorted_by(i => -values[i]))
    for count in [0, 1, size / 4, max(positions.size - 1, 0), positions.size, size + 1] {
      expect packed.top(count, selected) == Selection.of(size, falling.first_items(count))
      expect packed.bottom(count, selected) == Selection.of(size, rising.first_items(count))
    }
  }
}

test "a top or bottom N of a few scattered rows matches a stable sort, at every width" {
  width = each(1..=63)
  values = sample(width, 24_001)
  packed = PackedInts.of(values)
  for gap in [12_000, 1200, 1024, 400] {
    positions = positions_where(values.size, i => i % gap == 0)
    selected = Selection.of(values.size, positions)
    (rising, falling) = (positions.sorted_by(i => values[i]), positions.sorted_by(i => -values[i]))
    for count in 0..=positions.size {
      expect packed.top(count, selected).positions() == falling[..count].sorted()
      expect packed.bottom(count, selected).positions() == rising[..count].sorted()
    }
  }
}

test "a tie can be cut anywhere, and never takes an unused lane" {
  zeros = PackedInts.of(List.filled(2 * full_size + 9, 0))
  count = each(1, 17, 1024, full_size - 1, full_size, full_size + 1, 2 * full_size + 8)
  first = Selection.of(zeros.size, positions_where(count, _ => true))
  expect zeros.top(count) == first and zeros.bottom(count) == first
}

test "a top N takes its ties from as many segments as it needs" {
  packed = long_cycle()
  expect packed.top(100_000).positions() == positions_where(300_000, i => i % 3 == 2)
}
