#!/bin/sh
# Runs the timed checks of support/small_top.stet in an optimized build. A .stet script here would
# get a development build, whose times aren't the ones that users see.
set -eu

# The module has no main of its own, or stet would report it as a script that wasn't run.
mkdir -p tmp
cat > tmp/time_small_top.stet <<'END'
import /test/support/small_top

fn main() { small_top.run() }
END

stet build tmp/time_small_top.stet -o tmp/time_small_top
tmp/time_small_top
