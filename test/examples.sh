#!/bin/sh
# Adds the package to a new project, as README.md says to. Each example in the pages has to run
# there, and print just what's shown after it.
set -eu

package=$PWD
folder=$(mktemp -d)
trap 'rm -rf "$folder"' EXIT
awk -v folder="$folder" -f test/examples.awk README.md REFERENCE.md COSTS.md
stet new "$folder/caller" tool empty
cd "$folder/caller"
stet add "$package" local/slant

for example in "$folder"/example_*.stet; do
  cp "$example" src/main.stet
  stet run > output
  diff "${example%.stet}.txt" output
done
