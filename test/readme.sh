#!/bin/sh
# Each of README.md's examples runs as it's shown, and prints what the comments on its prints say.
. test/support/importer.sh

test -n "$readme_examples"
for number in $readme_examples; do
  readme_example "$number" > src/main.stet
  sed -n 's|.*Console\.print(.*)  // ||p' src/main.stet > expected.txt
  test -s expected.txt
  stet run > printed.txt
  diff expected.txt printed.txt
done
