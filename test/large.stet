// Checks every operation against plain loops, on ten million values. Only a built program
// like this one runs the segments on several cores at once.
import guardbits { PackedInts, Selection }
import random
import ./support/checks { verify }

// It isn't a round number, so the last word has unused lanes.
const size = 10_000_003

fn positions_where(passes: fn(Int) -> Bool) -> List<Int> {
  var positions = List<Int>()
  for position in 0..size {
    if passes(position) { positions.push(position) }
  }

  positions
}

fn verify_all(a: [Int], b: [Int], limit: Int) {
  var packed_a = PackedInts.of(a)
  packed_b = PackedInts.of(b)
  verify("to_list", packed_a.to_list() == a)
  verify("total", packed_b.total() == b.sum(value => i128(value)))

  small = packed_a.at_most(limit)
  expected = positions_where(i => a[i] <= limit)
  verify("at_most", small.positions() == expected and small.count() == expected.size)
  verify("total_at", packed_b.total_at(small) == expected.sum(i => i128(b[i])))
  verify("matching", packed_a.matching(packed_b).positions() == positions_where(i => a[i] == b[i]))

  few = small.intersection(packed_b.at_most(limit / 1024))
  both = expected.filter(i => b[i] <= limit / 1024)
  verify("intersection", few.positions() == both and few.count() == both.size)
  verify("total_at a few", packed_a.total_at(few) == both.sum(i => i128(a[i])))
  verify("get", both.all(i => packed_a.get(i) == a[i]))
  verify("union", few.union(small.complement()).count() == size - expected.size + both.size)

  cap = 3 * limit
  sums = List.filled_by(size, i => min(a[i] + b[i], cap))
  verify("saturating_add", packed_a.saturating_add(packed_b, cap).to_list() == sums)

  packed_a.push(Int.max_value())
  verify("push", packed_a.to_list() == a + [Int.max_value()])
}

// Sets about half of the positions, and then a few to a value that widens the lanes.
fn verify_setting(a: [Int], b: [Int], limit: Int) {
  var packed = PackedInts.of(b), expected = copy b
  few = List.filled_by(1000, i => size - 1 - i * 9973)
  for (positions, value) in [(positions_where(i => a[i] < limit), 1), (few, Int.max_value())] {
    packed.set_at(Selection.of(size, positions), value)
    for position in positions { expected[position] = value }
    verify("set_at {value}", packed.to_list() == expected)
    verify("total after set_at {value}", packed.total() == expected.sum(each => i128(each)))
  }
}

// The search for a carry goes by stretches of segments, and has to find one in any of them.
fn verify_lone_carries() {
  var packed = PackedInts.of(List.filled(size, 3))
  packed.set(1, 4)
  others = PackedInts.of(List.filled(size, 2))
  verify("no carry", packed.saturating_add(others, cap: 100).width() == 3)
  for position in 0..size by 250_000 {
    packed.set(position, 6)
    sums = packed.saturating_add(others, cap: 100)
    verify("a carry at {position}", sums.width() == 4 and sums.get(position) == 8)
    packed.set(position, 3)
  }
}

fn main() {
  verify_lone_carries()
  var rng = random.new(1)
  for (a_width, b_width) in [(1, 1), (5, 4), (5, 5), (14, 3), (5, 21), (62, 62)] {
    Console.print("widths {a_width} and {b_width}")
    a = List.filled_by(size, _ => rng.below(1 << a_width))
    b = List.filled_by(size, _ => rng.below(1 << b_width))
    verify_all(a, b, 1 << (a_width - 1))
    verify_setting(a, b, 1 << (a_width - 1))
  }
}
