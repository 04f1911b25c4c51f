#!/bin/sh
# A program that makes every call, and has all of the README's examples, is released with both
# `must` lines. Under `must only panic explicitly`, it has to prove that the sizes match wherever it
# passes an array or a selection to a call, and the package's claims are enough for that.
. test/support/importer.sh
. "$package/test/support/careful.sh"
. "$package/test/support/every_call.sh"

# The first example is a whole program, and the others are only a main's lines.
others=$(seq 2 "$(grep -c '^```stet' "$package/README.md")")

cat > src/main.stet <<END
must only panic explicitly

import ./careful
import ./every_call
$(readme_example 1 | sed 's/^fn main/fn example_1/')
$(for number in $others; do
  printf '\nfn example_%s() {\n%s\n}\n' "$number" "$(readme_example "$number" | sed 's/^./  &/')"
done)

fn main() {
$(printf '  example_%s()\n' 1 $others)
  every_call.run()
  packed = PackedInts.of([8, 3])
  _ = careful.run(packed, packed.above(5), 0)
}
END

stet release
