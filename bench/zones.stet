// Times the top few rows of one small zone of ten million rows, beside the zone's median, and
// beside listing its rows and sorting them.
import guardbits { PackedInts, Selection }
import random
import extra/timing

const size = 10_000_000

fn top_by_hand(packed: PackedInts, count: Size, zone: Selection) -> List<Int> {
  var rows = zone.positions().map(position => (packed.get(position) else never, position))
  rows.sort_by_int(((value, _)) => -value)
  rows.first_items(count).map(((_, position)) => position)
}

fn main() {
  var rng = random.new(1)
  for width in [5, 40] {
    packed = PackedInts.of(List.filled_by(size, _ => rng.below(1 << width)))
    for (rows, wanted) in [(2, 1), (2003, 3), (20_000, 3)] {
      zone = Selection.of(size, List.filled_by(rows, _ => rng.below(size)))
      counts = timing.inputs([wanted])
      report = timing.run(timing.Options { rounds: 10 }, (edit bench) => {
        bench.time("median", counts, _ => packed.percentile(1, 2, zone))
        bench.time("top", counts, count => packed.top(count, zone))
        bench.time("bottom", counts, count => packed.bottom(count, zone))
        bench.time("top, by hand", counts, count => top_by_hand(packed, count, zone))
      })

      Console.print("{wanted} of {rows} rows, with values of {width} bits\n{report.text()}")
    }
  }
}
