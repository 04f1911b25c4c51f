// Times the package on ten million values, beside plain loops over a list of Ints. Its argument is
// the values' width, which is 5 by default.
import guardbits { PackedInts }
import random
import extra/timing

const size = 10_000_000

// The plain loops have no branches, and may be vectorized, so that the comparison is fair.
simd fn count_between(values: [Int], low: Int, high: Int) -> Int {
  var count = 0
  for value in values { count += Int((value >= low) & (value <= high)) }
  count
}

simd fn count_equal(a: [Int], b: [Int]) -> Int {
  require a.size == b.size

  var count = 0
  for i, value in a { count += Int(value == b[i]) }
  count
}

simd fn total_between(keys: [Int], values: [Int], low: Int, high: Int) -> Int {
  require keys.size == values.size

  var total = 0
  for i, key in keys { total +%= values[i] & -Int((key >= low) & (key <= high)) }
  total
}

simd fn capped_sums(a: [Int], b: [Int], cap: Int) -> List<Int> {
  require a.size == b.size

  var sums = List<Int>()
  sums.reserve(a.size)
  for i, value in a { sums.push(min(value +% b[i], cap)) }
  sums
}

fn push_each(values: [Int]) -> PackedInts {
  var packed = PackedInts.new()
  for value in values { packed.push(value) }
  packed
}

fn compare(width: Int) -> timing.Report {
  largest = (1 << width) - 1
  var rng = random.new(1)
  a = List.filled_by(size, _ => rng.below(largest + 1))
  b = List.filled_by(size, _ => rng.below(largest + 1))
  packed_a = PackedInts.of(a)
  packed_b = PackedInts.of(b)
  half = packed_a.at_most(largest / 2)

  limits = timing.inputs([largest / 2])
  timing.run(timing.Options { rounds: 10 }, (edit bench) => {
    bench.time("count a range, plain", limits, high => count_between(a, high / 2, high))
    bench.time("count a range, packed", limits, high => packed_a.between(high / 2, high).count())
    bench.time("count equal pairs, plain", limits, _ => count_equal(a, b))
    bench.time("count equal pairs, packed", limits, _ => packed_a.matching(packed_b).count())
    bench.time("select and total, plain", limits, high => total_between(a, b, high / 2, high))
    bench.time("select and total, packed", limits, high => {
      packed_b.total_at(packed_a.between(high / 2, high))
    })

    bench.time("add, plain", limits, cap => capped_sums(a, b, cap))
    bench.time("add, packed", limits, cap => packed_a.saturating_add(packed_b, cap))
    bench.time("total", limits, _ => packed_a.total())
    bench.time("list half the positions", limits, _ => half.positions())
    bench.time("pack", limits, _ => PackedInts.of(a))
    bench.time("push each", limits, _ => push_each(a))
    bench.time("unpack", limits, _ => packed_a.to_list())
    bench.time_with_setup(
      "widen",
      limits,
      _ => copy packed_a,
      (take packed) => {
        packed.set(0, largest + 1)
        packed
      },
    )
  })
}

fn main() -> u8 {
  width = match Env.args() {
    [] => some(5)
    [argument] => argument.to_int()
    else => none
  }

  // Above 39 bits, the plain total could overflow.
  if width is some(bits) and 1 <= bits <= 39 {
    Console.print(compare(bits).text())
    return 0
  }

  Log.line("usage: bench [WIDTH], where WIDTH is from 1 to 39")
  2
}
