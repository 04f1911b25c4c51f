#!/bin/sh
# A .stet script here would get a development build, whose times aren't the ones that users see.
set -eu

built=$(mktemp -d)
trap 'rm -rf "$built"' EXIT
stet build bench/small_top.stet -o "$built/small_top"
"$built/small_top"
