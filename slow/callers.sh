#!/bin/sh
# Adds the package to a new project, as README.md says to, and releases a program that uses it. A
# caller's release checks the package's generic code again, by other rules than ours does.
# Run it from the project's top.
set -eu

package=$PWD
folder=$(mktemp -d)
trap 'rm -rf "$folder"' EXIT

# A caller has neither our saved proofs nor our cache.
export STET_CACHE="$folder/cache"
stet new "$folder/caller" tool empty
cd "$folder/caller"
stet add "$package" local/slant

awk '/^```/ { is_code = /stet/; next } is_code' "$package/README.md" > src/main.stet
stet release
printf '2 items, total 30\n1 1 1\n2\n' > expected
out/main | diff expected -
