#!/bin/sh
# Code that's under `must not panic` can make the calls that claim never to panic. That line doesn't
# go by the claim: each guard has to be proved in the function that holds it.
set -eu

package=$PWD
app=$(mktemp -d)
trap 'rm -rf "$app"' EXIT
cd "$app"

stet new . tool empty
stet add "$package" local/guardbits
rm -f src/main.tests
cat > src/careful.stet <<'END'
must not panic

import local/guardbits { PackedInts, Selection }

pub fn value_at(packed: PackedInts, position: Int) -> Int? { packed.get(position) }

pub fn count_of(selected: Selection) -> Int { selected.count() }
END

stet prove --thorough
