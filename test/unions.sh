#!/bin/sh
# Combines a million sets or lists of ids in an optimized build. The program checks its answers, and
# fails if anything is over its time limit.
set -eu

folder=$(mktemp -d)
trap 'rm -rf "$folder"' EXIT
stet build bench/unions.stet -o "$folder/unions"
"$folder/unions"
