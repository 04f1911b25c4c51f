import guardbits { Selection }
import ./samples { SampleSize, fares, positions_where, sample_positions }

test "positions may be given in any order, and more than once" {
  chosen = Selection.of(1000, [999, 3, 512, 3])
  expect chosen.size == 1000 and chosen.count() == 3
  expect chosen.positions() == [3, 512, 999]
}

test "a selection has just the positions that it was given" (size: SampleSize, seed: Int) {
  positions = sample_positions(size, seed)
  chosen = Selection.of(size, positions)
  expect chosen.positions() == positions and chosen.count() == positions.size
  expect positions_where(size + 600, position => chosen.has(position)) == positions
  expect not chosen.has(-1)
}

test "selections combine as sets do" (size: SampleSize, seed: Int, other_seed: Int) {
  a = Selection.of(size, sample_positions(size, seed))
  b = Selection.of(size, sample_positions(size, other_seed))
  expect a.intersection(b).positions() == positions_where(size, i => a.has(i) and b.has(i))
  expect a.union(b).positions() == positions_where(size, i => a.has(i) or b.has(i))
  expect a.complement().positions() == positions_where(size, i => not a.has(i))
  expect a.complement().complement() == a
  for combined in [a.intersection(b), a.union(b), a.complement()] {
    expect combined.count() == positions_where(size, i => combined.has(i)).size
  }
}

test "a complement stops at the array's end, wherever that is in a row" {
  for size in 0..=2049 { expect Selection.of(size, []).complement().count() == size }
}

test "selections with the same positions are one key" {
  seen = Set.of([Selection.of(3, [0, 2]), Selection.of(3, [1]).complement(), Selection.of(3, [1])])
  expect seen.size == 2
}

test "a selection keeps its positions when the array that it came from changes and widens" {
  var packed = fares()
  high = packed.above(30)
  packed.set(0, 1000)
  packed.set(1, 500)
  expect packed.width() == 10 and high.positions() == [0, 4]
  expect packed.total_at(high) == 1090 and packed.least(high) == 90
  expect packed.top(1, high).positions() == [0]
}
