// Times the reports on half of ten million rows, beside plain loops over lists of Ints.
import guardbits { KeySummary, PackedInts }
import random
import sorted
import extra/timing

const size = 10_000_000
const key_count = 5000
const top_count = 100

// The plain loops are given the selected positions ready-made, as the package is its selection.
fn least(values: [Int], positions: [Int]) -> Int {
  var found = Int.max_value()
  for position in positions { found = min(found, values[position]) }
  found
}

fn value_at_rank(values: [Int], positions: [Int], rank: Int) -> Int {
  var chosen = positions.map(position => values[position])
  sorted.select_nth(edit chosen, rank, (a, b) => a < b)
  chosen[rank]
}

fn top(values: [Int], positions: [Int]) -> List<Int> {
  var best = Heap<(Int, Int)>(), cut = -1
  for position in positions {
    if values[position] <= cut { continue }
    best.push((values[position], -position), (a, b) => a < b)
    if best.size > top_count and best.pop((a, b) => a < b) is some((value, _)) { cut = value }
  }

  best.unordered().map(((_, negated)) => -negated).sorted()
}

fn no_values(key: Int) -> KeySummary {
  KeySummary { key, count: 0, total: 0, least: Int.max_value(), greatest: 0 }
}

inline fn add(edit summary: KeySummary, value: Int) {
  summary.count += 1
  summary.total += value
  summary.least = min(summary.least, value)
  summary.greatest = max(summary.greatest, value)
}

fn by_small_keys(values: [Int], keys: [Int], positions: [Int]) -> List<KeySummary> {
  var slots = List.filled_by(key_count, no_values)
  for position in positions { add(edit slots[keys[position]], values[position]) }
  slots.filter(slot => slot.count > 0)
}

fn by_any_keys(values: [Int], keys: [Int], positions: [Int]) -> List<KeySummary> {
  var found = Map<Int, KeySummary>()
  for position in positions {
    add(edit found.get_or_insert(keys[position], no_values(keys[position])), values[position])
  }

  var summaries = found.values()
  summaries.sort_by_int(summary => summary.key)
  summaries
}

fn main() {
  var rng = random.new(1)
  half = PackedInts.of(List.filled_by(size, _ => rng.below(2))).equal_to(1)
  positions = half.positions()
  middle = timing.inputs([(positions.size - 1) / 2])

  for width in [5, 40] {
    values = List.filled_by(size, _ => rng.below(1 << width))
    packed = PackedInts.of(values)
    report = timing.run(timing.Options { rounds: 10 }, (edit bench) => {
      bench.time("least, plain", middle, _ => least(values, positions))
      bench.time("least, packed", middle, _ => packed.least(half))
      bench.time("median, plain", middle, rank => value_at_rank(values, positions, rank))
      bench.time("median, packed", middle, _ => packed.percentile(1, 2, half))
      bench.time("top, plain", middle, _ => top(values, positions))
      bench.time("top, packed", middle, _ => packed.top(top_count, half))
    })

    Console.print("Values of {width} bits\n{report.text()}")
  }

  values = List.filled_by(size, _ => rng.below(32))
  packed = PackedInts.of(values)
  for (count, gap) in [(key_count, 1), (key_count, 1_000_000_007), (1 << 62, 1)] {
    keys = List.filled_by(size, _ => rng.below(count) * gap)
    packed_keys = PackedInts.of(keys)
    report = timing.run(timing.Options { rounds: 5 }, (edit bench) => {
      bench.time("breakdown, plain", middle, _ => if count * gap == key_count {
        by_small_keys(values, keys, positions)
      } else {
        by_any_keys(values, keys, positions)
      })

      bench.time("breakdown, packed", middle, _ => packed.breakdown(packed_keys, half))
    })

    Console.print("{count} possible keys, {gap} apart\n{report.text()}")
  }
}
