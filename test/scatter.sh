#!/bin/sh
# Runs the whole scatter plot through an optimized build, on one core and on all of them. The
# checksums of its answers and work are those that the plain version gave.
set -eu

folder=$(mktemp -d)
trap 'rm -rf "$folder"' EXIT
stet build bench/scatter.stet -o "$folder/scatter"

cat > "$folder/expected" <<'END'
half_plane: Checksums { answers: 11099765818696354242, work: 13842168124690048254, opened: 7621952, tested: 130731356 }
split: Checksums { answers: 10661627995981985264, work: 14223396738199883828, opened: 1910264, tested: 32805464 }
triangle: Checksums { answers: 10463203020514683180, work: 18246192563445883779, opened: 4739725, tested: 84192354 }
polygon: Checksums { answers: 6658203469834459848, work: 16771772760950709479, opened: 3771489, tested: 65205548 }
hull: Checksums { answers: 4392086103865605932, work: 6852255731137774035, opened: 1944793, tested: 33516503 }
END

"$folder/scatter" | diff "$folder/expected" -
STET_CORES=1 "$folder/scatter" | diff "$folder/expected" -
