// Times setting some of ten million rows to one value, beside listing the positions and setting
// each.
import guardbits { PackedInts, Selection }
import random
import extra/timing

const size = 10_000_000

fn set_each(edit packed: PackedInts, selected: Selection, value: Int) {
  for position in selected.positions() { packed.set(position, value) }
}

fn main() {
  var rng = random.new(1)
  for width in [5, 40] {
    original = PackedInts.of(List.filled_by(size, _ => rng.below(1 << width)))
    var packed = copy original
    for one_in in [2, 1000, 100_000] {
      selected = PackedInts.of(List.filled_by(size, _ => rng.below(one_in))).equal_to(0)
      values = timing.inputs([7])
      report = timing.run(timing.Options { rounds: 10 }, (edit bench) => {
        bench.time("set each", values, value => set_each(edit packed, selected, value))
        bench.time("set_at", values, value => packed.set_at(selected, value))
        bench.time_with_setup(
          "set_at, widening",
          values,
          _ => copy original,
          (take narrow) => {
            narrow.set_at(selected, 1 << width)
            narrow
          },
        )
      })

      Console.print("Values of {width} bits, with one in {one_in} selected\n{report.text()}")
    }
  }
}
