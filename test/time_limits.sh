#!/bin/sh
# Runs the benchmarks that have time limits, on a million items in optimized builds. Each checks its
# own answers, and fails if it's too slow.
set -eu

folder=$(mktemp -d)
trap 'rm -rf "$folder"' EXIT

# Notes each one that fails, and goes on to the next.
run() {
  for name in "$@"; do
    stet build "bench/$name.stet" -o "$folder/$name" && "$folder/$name" ||
      echo "bench/$name.stet failed" >> "$folder/failures"
  done
}

# The first takes about as long as the others together.
run lines &
run lassos top unions
wait

[ ! -e "$folder/failures" ] || { cat "$folder/failures"; exit 1; }
