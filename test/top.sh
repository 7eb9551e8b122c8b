#!/bin/sh
# Asks for the top k of a million points in an optimized build, from k = 1 to all of them. The
# program compares some answers with a full scan, and fails if any k typically takes over 5 ms.
set -eu

folder=$(mktemp -d)
trap 'rm -rf "$folder"' EXIT
stet build bench/top.stet -o "$folder/top"
"$folder/top"
