#!/bin/sh
# Under `must only panic explicitly`, a program has to prove that the sizes match wherever it passes
# an array or a selection to a call. The package's claims are enough for that, with no checks by
# hand, in all of the README's examples and in a program that makes every call.
. test/support/importer.sh
. "$package/test/support/every_call.sh"

# The first example is a whole program, and the others are only a main's lines.
examples=$(seq 2 "$(grep -c '^```stet' "$package/README.md")")
{
  printf 'must only panic explicitly\n\nimport ./every_call\n'
  readme_example 1 | sed 's/^fn main/fn example_1/'
  for number in $examples; do
    printf '\nfn example_%s() {\n%s\n}\n' "$number" "$(readme_example "$number" | sed 's/^./  &/')"
  done

  printf '\nfn main() {\n  every_call.run()\n'
  printf '  example_%s()\n' 1 $examples
  echo '}'
} > src/main.stet

stet prove --thorough
