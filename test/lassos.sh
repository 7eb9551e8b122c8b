#!/bin/sh
# Draws lassos and selections on a million points in an optimized build. The program compares some
# with a full scan, and fails if they typically take over 5 ms.
set -eu

folder=$(mktemp -d)
trap 'rm -rf "$folder"' EXIT
stet build bench/lassos.stet -o "$folder/lassos"
"$folder/lassos"
