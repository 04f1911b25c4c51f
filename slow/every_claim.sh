#!/bin/sh
# Like test/relying.sh, for the claims of proved.stet. Between them, those rely on every call.
. test/support/importer.sh

sed 's|^import ./guardbits|import local/guardbits|' "$package/proved.stet" > src/harms.stet

stet prove --thorough
