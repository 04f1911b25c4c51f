// Checks the top and the bottom few rows of small selections, on ten million values. They should
// take no more than twice what the same selection's median does. test/small_top.sh runs this.
import cores
import guardbits { PackedInts, Selection }
import random
import unix
import ./checks { verify }

const size = 10_000_000

data TooSlow { times: Text }

// How the values are spread decides how long a search takes, and not equally for every rank.
type Shape = wide | narrow | close | tied_at_top | tied_at_bottom | mostly_zero | skewed | equal

fn Shape.draw(self, edit rng: random.Rng) -> Int {
  match self {
    :wide => rng.below(1 << 40)
    :narrow => rng.below(1 << 10)
    :close => (1 << 39) + rng.below(1000)
    :tied_at_top => min(rng.below(1 << 40), 1_000_000_000_000)
    :tied_at_bottom => max(rng.below(1 << 40), 100_000_000_000)
    :mostly_zero => if rng.below(10) < 7 { 0 } else { rng.below(1 << 40) }
    :skewed => rng.below(1 << (1 + rng.below(62)))
    :equal => 1 << 39
  }
}

fn cpu_micros() -> Int {
  :ok(user, system, _) = Process.resource_usage() else panic("a process can read its own usage")
  user + system
}

// The other scripts share the machine, so this compares CPU times, and the best of several rounds.
fn verify_time(name: Str, packed: PackedInts, zone: Selection, count: Size) {
  var median = Int.max_value(), top = Int.max_value(), bottom = Int.max_value()
  for _ in 0..30 {
    start = cpu_micros()
    verify("median", packed.percentile(1, 2, zone) is not none)
    after_median = cpu_micros()
    verify("top", packed.top(count, zone).count() == count)
    after_top = cpu_micros()
    verify("bottom", packed.bottom(count, zone).count() == count)
    bottom = min(bottom, cpu_micros() - after_top)
    top = min(top, after_top - after_median)
    median = min(median, after_median - start)
  }

  times = "{name}, {count} of {zone.count()}: median {median} us, top {top} us, bottom {bottom} us"
  Console.print(times)
  if max(top, bottom) > 2 * median { fail TooSlow { times } }
}

pub fn run() {
  close = PackedInts.of(List.filled_by(size, position => (1 << 39) + position % 1000))
  five = Selection.of(size, [5, 1005, 262_144, 9_000_007, 9_999_999])
  verify("top 3", close.top(3, five).positions() == [262_144, 9_000_007, 9_999_999])
  verify("top 4", close.top(4, five).positions() == [5, 262_144, 9_000_007, 9_999_999])
  verify("bottom 1", close.bottom(1, five).positions() == [5])
  verify("bottom 3", close.bottom(3, five).positions() == [5, 1005, 9_000_007])

  // Idle cores would add to the CPU time as they wait for work.
  cores.at_most(1)
  var rng = random.new(1)
  for shape in Shape.all {
    packed = PackedInts.of(List.filled_by(size, _ => shape.draw(edit rng)))
    for (rows, count) in [(2, 1), (100, 50), (2003, 3), (12_000, 3)] {
      zone = Selection.of(size, List.filled_by(rows, _ => rng.below(size)))
      verify_time(shape.name, packed, zone, count)
    }
  }
}
