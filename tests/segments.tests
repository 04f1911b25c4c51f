// Arrays that are long enough to be cut into segments, checked against plain lists.
import guardbits { PackedInts, Selection }
import /core/segments { full_size }
import ./samples { positions_where, sample, sample_positions }

test "values come back from either side of a segment's edge, however they were added" {
  values = sample(5, 2 * full_size + 9)
  first = each(full_size - 3, full_size, full_size + 1)
  var packed = PackedInts.of(values[..first])
  packed.extend(values[first..2 * full_size - 9])
  for value in values[2 * full_size - 9..] { packed.push(value) }
  expect packed.to_list() == values
  for edge in [full_size, 2 * full_size] {
    for position in edge - 10..edge + 10 { expect packed.get(position) == values.get(position) }
  }
}

test "a value in one segment widens them all" {
  var values = sample(4, full_size + 600)
  var packed = PackedInts.of(values)
  for (position, value) in [(full_size, 16), (full_size - 1, 1000)] {
    packed.set(position, value)
    values[position] = value
    expect packed.to_list() == values
  }
}

test "tests, sums and totals cover every segment" {
  size = each(full_size, full_size + 531)
  a = sample(5, size, seed: 1)
  b = sample(each(3, 5, 14), size, seed: 2)
  (packed_a, packed_b) = (PackedInts.of(a), PackedInts.of(b))

  small = packed_a.at_most(9)
  expected = positions_where(size, i => a[i] <= 9)
  expect small.positions() == expected and small.count() == expected.size
  expect packed_b.total_at(small) == expected.sum(i => b[i])
  expect packed_b.total() == b.sum()
  expect packed_a.matching(packed_b).positions() == positions_where(size, i => a[i] == b[i])

  sums = List.filled_by(size, i => min(a[i] + b[i], 35))
  expect packed_a.saturating_add(packed_b, cap: 35).to_list() == sums
}

test "one sum that outgrows its lane widens the result, in whichever segment it is" {
  var values = List.filled(full_size + 5, 3)
  values[each(0, full_size - 1, full_size + 4)] = 4
  packed = PackedInts.of(values)
  sums = packed.saturating_add(packed, cap: 100)
  expect sums.width() == 4 and sums.to_list() == values.map(value => 2 * value)
}

test "selections combine in every segment" {
  size = each(full_size, full_size + 531)
  positions = sample_positions(size)
  a = Selection.of(size, positions)
  b = Selection.of(size, sample_positions(size, seed: 2))
  expect positions_where(size + 1, i => a.has(i)) == positions
  expect a.intersection(b).positions() == positions_where(size, i => a.has(i) and b.has(i))
  expect a.union(b).positions() == positions_where(size, i => a.has(i) or b.has(i))
  expect a.complement().positions() == positions_where(size, i => not a.has(i))
}
