#!/bin/sh
# Draws long lassos along a million points on one line, in an optimized build. The program checks
# its answers, and fails if a lasso takes over half a second.
set -eu

folder=$(mktemp -d)
trap 'rm -rf "$folder"' EXIT
stet build bench/lines.stet -o "$folder/lines"
"$folder/lines"
