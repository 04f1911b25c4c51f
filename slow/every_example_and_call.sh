#!/bin/sh
# A program that makes every call, and has all of the README's examples, is released with both
# `must` lines. Under `must only panic explicitly`, it has to prove that the sizes match wherever it
# passes an array or a selection to a call, and the package's claims are enough for that.
. test/support/importer.sh
. "$package/test/support/careful.sh"
. "$package/test/support/every_call.sh"

# Each example is a whole program, so its main gets another name, and their imports are pooled.
examples=$(for number in $readme_examples; do
  readme_example "$number" | sed "s/^fn main/fn example_$number/"
done)

cat > src/main.stet <<END
must only panic explicitly

import ./careful
import ./every_call
$(printf '%s\n' "$examples" | grep '^import' | sort -u)
$(printf '%s\n' "$examples" | grep -v '^import')

fn main() {
$(printf '  example_%s()\n' $readme_examples)
  every_call.run()
  packed = PackedInts.of([8, 3])
  _ = careful.run(packed, packed.above(5), 0)
}
END

stet release
