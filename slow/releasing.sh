#!/bin/sh
# Small programs that have a `must` line are released, and print what they should. Each is a program
# of its own, since what a release can prove of one call depends on the others that it makes.
. test/support/importer.sh

release_prints() {
  stet release
  test "$(out/main)" = "$1"
}

cat > src/careful.stet <<'END'
must not panic

import local/guardbits { PackedInts }

pub fn first(packed: PackedInts) -> Int? { packed.get(0) }
END

cat > src/main.stet <<'END'
import local/guardbits { PackedInts }
import ./careful

fn main() { Console.print("{careful.first(PackedInts.of([8])) else -1}") }
END
release_prints 8

cat > src/main.stet <<'END'
import local/guardbits { PackedInts }
import ./careful

fn main() {
  var packed = PackedInts.new()
  packed.push(8)
  Console.print("{careful.first(packed) else -1}")
}
END
release_prints 8

cat > src/careful.stet <<'END'
must not panic

import local/guardbits { PackedInts, Selection }

pub fn count_all(packed: PackedInts) -> Int {
  Selection.of(packed.size, []).complement().union(Selection.of(packed.size, [])).count()
}
END

cat > src/main.stet <<'END'
import local/guardbits { PackedInts }
import ./careful

fn main() { Console.print("{careful.count_all(PackedInts.of([8, 3]))}") }
END
release_prints 2

rm src/careful.stet
{ echo "must only panic explicitly"; echo; readme_example 1; } > src/main.stet
release_prints "[2, 3]
1275
[10, 23, 9, 23]
2
7"

cat > src/main.stet <<'END'
must only panic explicitly

import local/guardbits { PackedInts }

fn main() {
  hours = PackedInts.of([8, 23, 9, 17])
  Console.print("{hours.total_at(hours.between(9, 17))}")
}
END
release_prints 26
