#!/bin/sh
# The README's first example stores, compares and adds values. It's ready to release under
# `must only panic explicitly`, beside a module that's under `must not panic`.
# slow/every_example_and_call.sh has the rest of the package's calls.
. test/support/importer.sh
. "$package/test/support/careful.sh"

cat > src/main.stet <<END
must only panic explicitly

import ./careful
$(readme_example 1 | sed 's/^fn main/fn example/')

fn main() {
  example()
  packed = PackedInts.of([8, 3])
  _ = careful.run(packed, packed.above(5), 0)
}
END

stet prove
