#!/bin/sh
# A script in Stet wouldn't be optimized, so this one builds the program that times the histogram.
set -eu

work=$(mktemp -d)
trap 'rm -rf "$work"' EXIT

stet build timing/main.stet -o "$work/timing"
"$work/timing" "$@"
