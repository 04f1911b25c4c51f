// Checks that a breakdown of ten million rows stays within the README's limit on memory.
import cores
import guardbits { KeySummary, PackedInts }
import unix
import ./support/checks { verify }

const size = 10_000_000

data TooLarge { usage: Text }

fn limit_for(key_count: Size) -> Int {
  25_000_000 * cores.count() + min(600 * key_count * cores.count(), 100 * size)
}

fn peak_bytes() -> Int {
  :ok(_, _, bytes) = Process.resource_usage() else panic("a process can read its own usage")
  bytes
}

// A list of all the values would leave a peak that hid the breakdown's.
fn packed_by(value_at: fn(Int) -> Int) -> PackedInts {
  var packed = PackedInts.new()
  for position in 0..size { packed.push(value_at(position)) }
  packed
}

fn main() {
  values = packed_by(at => at % 2 * 7)

  // The peak never falls, so these are in rising order of their limits.
  all_keys = [
    packed_by(at => at % 2 * 262_000),
    packed_by(at => at % 100 * (if at / 262_144 % 2 == 0 { 2600 } else { 1 << 30 })),
    packed_by(at => at % 20_000 * 13),
    packed_by(at => at % 262_144),
    packed_by(at => at),
  ]

  before = peak_bytes()
  expected = [
    KeySummary { key: 0, count: 5_000_000, total: 0, least: 0, greatest: 0 },
    KeySummary { key: 262_000, count: 5_000_000, total: 35_000_000, least: 7, greatest: 7 },
  ]
  verify("two keys", values.breakdown(all_keys[0]) == expected)

  for keys in all_keys {
    key_count = values.breakdown(keys).size
    used = peak_bytes() - before
    usage = "{key_count} keys took {used} bytes, of {limit_for(key_count)}"
    Console.print(usage)
    if used > limit_for(key_count) { fail TooLarge { usage } }
  }
}
