import guardbits { KeySummary, PackedInts, Selection }
import /core/segments { full_size }
import ./samples {
  edge_sizes, fares, long_cycle, plain_breakdown, positions_where, sample, sample_positions,
}

fn entry(key: Int, count: Int, total: i128, least: Int, greatest: Int) -> KeySummary {
  KeySummary { key, count, total, least, greatest }
}

fn expect_plain_answer(values: [Int], keys: [Int], positions: [Int]) {
  found = PackedInts.of(values).breakdown(PackedInts.of(keys), Selection.of(values.size, positions))
  expect found == plain_breakdown(values, keys, positions)
}

test "a breakdown has just the keys at selected positions, in rising order" {
  zones = PackedInts.of([2, 9, 2, 0, 9, 9, 2, 5])
  expect fares().breakdown(zones, fares().between(5, 50))
    == [entry(0, 1, 7, 7, 7), entry(2, 3, 90, 25, 40), entry(9, 2, 32, 7, 25)]
  expect fares().breakdown(zones) == [
    entry(0, 1, 7, 7, 7),
    entry(2, 3, 90, 25, 40),
    entry(5, 1, 3, 3, 3),
    entry(9, 3, 122, 7, 90),
  ]
}

test "an array can be its own keys, within a selection of its own" {
  packed = fares()
  expect packed.breakdown(packed, packed.bottom(5))
    == [entry(3, 1, 3, 3, 3), entry(7, 2, 14, 7, 7), entry(25, 2, 50, 25, 25)]
}

test "keys may be huge and far apart, and a total may outgrow an Int" {
  most = Int.max_value()
  (values, keys) = (PackedInts.of([most, 0, most, 1]), PackedInts.of([most, 0, most, 1 << 40]))
  expect values.breakdown(keys) == [
    entry(0, 1, 0, 0, 0),
    entry(1 << 40, 1, 1, 1, 1),
    entry(most, 2, 18_446_744_073_709_551_614, most, most),
  ]
}

test "with nothing selected, a breakdown has no entries" {
  (empty, pair) = (PackedInts.new(), PackedInts.of([4, 5]))
  expect empty.breakdown(empty).is_empty()
  expect pair.breakdown(pair, Selection.of(2, [])).is_empty()
}

test "a breakdown matches a plain one, at every width of values and of keys" {
  width = each(1..=63)
  for size in edge_sizes(width) {
    (a, b) = (sample(width, size), sample(4, size, seed: 2))
    for positions in [sample_positions(size), positions_where(size, _ => true)] {
      expect_plain_answer(a, b, positions)
      expect_plain_answer(b, a, positions)
    }
  }
}

test "keys that are close together leave out those between them, however large they are" {
  lowest = each(0, 1000, Int.max_value() - 9)
  keys = List.filled_by(each(9, 10, 11), i => lowest + i % 4 * 3)
  expect_plain_answer(sample(63, keys.size), keys, positions_where(keys.size, _ => true))
}

test "a key's values are gathered from every segment" {
  values = long_cycle()
  keys = PackedInts.of(List.filled_by(values.size, i => i % 2))
  expect values.breakdown(keys)
    == [entry(0, 300_000, 600_000, 1, 3), entry(1, 300_000, 600_000, 1, 3)]
}

test "segments may share all, some or none of their keys, or have nothing selected" {
  size = 3 * full_size + 900
  modulus = each(7, 5003, size)
  keys = List.filled_by(size, i => (size - i) % modulus)
  positions = positions_where(size, i => i % 101 == 0 and i / full_size != 1)
  expect_plain_answer(List.filled_by(size, i => i * i % 1009), keys, positions)
}
