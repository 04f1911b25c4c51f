#!/bin/sh
# A program that imports the package is released without proving the package's claims again. One
# `proved require` on a `pub fn` would undo that, and cost each importer minutes.
. test/support/importer.sh
. "$package/test/support/every_call.sh"

cat > src/main.stet <<'END'
import ./every_call

fn main() { every_call.run() }
END

stet release > release.log 2>&1 || { cat release.log; exit 1; }
if grep '^Proved' release.log; then
  echo "the importer's release had to prove some of the package's claims"
  exit 1
fi

test "$(out/main)" = "$every_call_prints"
