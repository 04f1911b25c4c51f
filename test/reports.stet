// Checks every report against plain loops, on ten million values. Only a built program like this
// one runs the segments on several cores at once.
import guardbits { KeySummary, PackedInts, Selection }
import random
import ./support/checks { verify }

// It isn't a round number, so the last word has unused lanes.
const size = 10_000_003

fn verify_ranks(values: [Int], positions: [Int], within: Selection?) {
  packed = PackedInts.of(values)
  var rising = copy positions, falling = copy positions
  rising.sort_by_int(i => values[i])
  falling.sort_by_int(i => -values[i])
  verify("least", packed.least(within) == values[rising[0]])
  verify("greatest", packed.greatest(within) == values[falling[0]])
  verify("median", packed.percentile(1, 2, within) == values[rising[(rising.size - 1) / 2]])
  for count in [1, 100, positions.size / 3, positions.size - 1] {
    verify("rank {count}", packed.value_at_rank(count, within) == values[rising[count]])
    verify("top {count}", packed.top(count, within) == Selection.of(size, falling[..count]))
    verify("bottom {count}", packed.bottom(count, within) == Selection.of(size, rising[..count]))
  }
}

fn verify_breakdown(values: [Int], keys: [Int], positions: [Int], within: Selection?) {
  var pairs = positions.map(i => (keys[i], values[i]))
  pairs.sort_by_int(((_, value)) => value)
  pairs.sort_by_int(((key, _)) => key)
  expected = pairs.chunks_by(((key, _)) => key).map(run => KeySummary {
    key: run[0].0,
    count: run.size,
    total: run.sum(((_, value)) => i128(value)),
    least: run[0].1,
    greatest: run[run.size - 1].1,
  })

  verify("breakdown", PackedInts.of(values).breakdown(PackedInts.of(keys), within) == expected)
}

fn main() {
  var rng = random.new(1)
  all = List.filled_by(size, i => i)
  half = all.filter(_ => rng.below(2) == 0)
  few = all.filter(_ => rng.below(5000) == 0)

  // The keys are close together, then few and far apart, and then all different.
  for (width, key_count, key_gap) in [(5, 5000, 1), (20, 7, 1 << 60), (62, 1 << 62, 1)] {
    Console.print("width {width}")
    values = List.filled_by(size, _ => rng.below(1 << width))
    keys = List.filled_by(size, _ => rng.below(key_count) * key_gap)
    verify_ranks(values, all, none)
    verify_ranks(values, half, Selection.of(size, half))
    verify_ranks(values, few, Selection.of(size, few))
    verify_breakdown(values, keys, all, none)
    verify_breakdown(values, keys, half, Selection.of(size, half))
  }
}
