// Inputs for the tests. Generated lists are short, and seldom suit one particular width.
import guardbits { KeySummary, PackedInts }
import random

pub type Width = Int where 1 <= it <= 63

// Enough values to fill several blocks at any width.
pub type SampleSize = Int where 0 <= it <= 3200

pub fn largest_of(width: Width) -> Int { (2.pow(width - 1) - 1) * 2 + 1 }

// The fewest bits that hold all the values.
pub fn width_of(values: [Int]) -> Int {
  largest = values.max() else 0
  var width = 1
  while largest > largest_of(width) { width += 1 }
  width
}

// Sizes that end at and around the edges of a group, a block and a selection's row.
pub fn edge_sizes(width: Width) -> List<Int> {
  block = 16 * (64 / (width + 1)) * (width + 1)
  [0, 1, 7, 8, 9, 15, 16, 17, block - 1, block, block + 1, 512, 513, 1024, 1025, 3 * block + 5]
}

// Values of up to `width` bits. Half are at the ends of that range, where carries and borrows
// start.
pub fn sample(width: Width, size: Size, seed: Int = 1) -> List<Int> {
  largest = largest_of(width)
  extremes = [0, 1, largest - 1, largest]
  var rng = random.new(seed)
  List.filled_by(size, _ => {
    if rng.below(2) == 0 { return extremes[rng.below(4)] }
    ((rng.below(1 << 31) << 32) | rng.below(1 << 32)) & largest
  })
}

// The positions below `size` that pass a test, found one at a time.
pub fn positions_where(size: Size, passes: fn(Int) -> Bool) -> List<Int> {
  List.filled_by(size, position => position).filter(position => passes(position))
}

// About half of the positions below `size`.
pub fn sample_positions(size: Size, seed: Int = 1) -> List<Int> {
  var rng = random.new(seed)
  positions_where(size, _ => rng.below(2) == 0)
}

// Those from 5 to 50 are at positions 0, 1, 2, 3, 5 and 6.
pub fn fares() -> PackedInts { PackedInts.of([40, 7, 25, 7, 90, 25, 25, 3]) }

// The values 1, 2, 3, 1, 2, 3 and so on. There are 600,000, which reach into a third segment.
pub fn long_cycle() -> PackedInts { PackedInts.of(List.filled_by(600_000, at => 1 + at % 3)) }

// A breakdown of plain lists, made the slow and obvious way.
pub fn plain_breakdown(values: [Int], keys: [Int], positions: [Int]) -> List<KeySummary> {
  summaries = positions.group_by(i => keys[i]).map((key, with_key) => {
    sorted = with_key.map(i => values[i]).sorted()
    total = sorted.sum(value => i128(value))
    KeySummary {
      key,
      count: sorted.size,
      total,
      least: sorted[0],
      greatest: sorted[sorted.size - 1],
    }
  })

  summaries.sorted_by(summary => summary.key)
}
