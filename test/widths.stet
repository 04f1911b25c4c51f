// Combines every pair of widths in a built program, at sizes on either side of each point where the
// plan for lining them up changes. The claims about these calls say nothing of one that panics.
import guardbits { PackedInts }
import random { Rng }
import ./support/checks { verify }

fn largest_of(width: Int) -> Int { Int.max_value() >> (63 - width) }

fn block_size(width: Int) -> Int { 16 * (64 - 64 % (width + 1)) }

// Every third value is the largest, starting with the first.
fn sample(width: Int, size: Size, edit rng: Rng) -> List<Int> {
  List.filled_by(size, i => if i % 3 == 0 {
    largest_of(width)
  } else {
    rng.below(largest_of(width))
  })
}

// Checks each operation against a plain loop.
fn verify_pair(narrow: Int, wide: Int, size: Size, edit rng: Rng) {
  inputs = "{size} values of widths {narrow} and {wide}"
  a = sample(narrow, size, edit rng)
  var b = sample(wide, size, edit rng)
  for i in 1..size by 4 { b[i] = a[i] }
  var packed_a = PackedInts.of(a)
  packed_b = PackedInts.of(b)

  same = packed_a.matching(packed_b)
  expected = List.filled_by(size, i => i).filter(i => a[i] == b[i])
  verify("matching, {inputs}", same.positions() == expected and packed_b.matching(packed_a) == same)
  verify("total_at, {inputs}", packed_b.total_at(same) == expected.sum(i => i128(b[i])))

  sums = List.filled_by(size, i => a[i].saturating_add(b[i]))
  packed_sums = packed_a.saturating_add(packed_b, cap: Int.max_value())
  verify("saturating_add, {inputs}", packed_sums.to_list() == sums)
  verify("total, {inputs}", packed_sums.total() == sums.sum(sum => i128(sum)))

  // A batch is ORed into the unused lanes that repacking left.
  packed_a.extend(b)
  verify("extend, {inputs}", packed_a.to_list() == a + b)
}

fn main() {
  var rng = random.new(1)
  for wide in 1..=63 {
    for narrow in 1..=wide {
      (narrow_block, wide_block) = (block_size(narrow), block_size(wide))
      period = narrow_block / narrow_block.gcd(wide_block) * wide_block
      edges = [1, 16, narrow_block, wide_block].flat_map(edge => [edge - 1, edge, edge + 1])
      for size in edges + [period, period + 1] { verify_pair(narrow, wide, size, edit rng) }
    }
  }
}
