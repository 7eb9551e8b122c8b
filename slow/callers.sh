#!/bin/sh
# Adds the package to a new project, as README.md says to, and releases programs that use it. A
# caller's release checks the package's generic code again, for its own types and by other rules
# than ours does. Run it from the project's top.
set -eu

package=$PWD
folder=$(mktemp -d)
trap 'rm -rf "$folder"' EXIT

# A caller has neither our saved proofs nor our cache.
export STET_CACHE="$folder/cache"
stet new "$folder/caller" tool empty
cd "$folder/caller"
stet add "$package" local/slant

failed=
expect_release() {
  name=$1 expected=$2
  stet release && out/main > output && [ "$(cat output)" = "$expected" ] || failed="$failed $name"
}

as_caller() { sed -E 's|^import (\./)?slant|import local/slant|' "$package/$1"; }

# The pages' examples, as the modules of one program.
awk -v folder="$folder" -f "$package/test/examples.awk" "$package/README.md" "$package/REFERENCE.md"
imports= calls=
for example in "$folder"/example_*.stet; do
  module=$(basename "$example" .stet)
  sed 's/^fn main(/pub fn run(/' "$example" > "src/$module.stet"
  imports="${imports}import ./$module\n" calls="$calls  $module.run()\n"
done
printf '%b\nfn main() {\n%b}\n' "$imports" "$calls" > src/main.stet
expect_release examples "$(cat "$folder"/example_*.txt)"
rm src/example_*.stet

as_caller demo/main.stet > src/main.stet
expect_release records "$(cd "$package" && stet run demo/main.stet)"

# Values that own memory or aren't equal to themselves, each with just one kind of query.
cat > src/main.stet <<'END'
import local/slant { Index, Item, Line, Point, Region }

fn joined(take a: List<Text>, b: List<Text>) -> List<Text> { a + b }
fn larger(a: F64, b: F64) -> F64 { max(a, b) }

fn main() {
  points = [Point(0, 0), Point(4, 0), Point(0, 4), Point(1, 1)]
  names = points.map(point => Item<List<Text>> { point, value: ["({point.x}, {point.y})"] })
  inside = Index<List<Text>>.new(names, joined).total(Region.hull_of(points, :open))
  sizes = Index<F64>.new(points.map(point => Item { point, value: F64(point.x) }), larger)
  sides = sizes.split(Line { a: 1, b: 1, c: 4 })
  Console.print("{(inside.total else []).join(" ")} {sides.on.total else 0.0}")
}
END
expect_release owned '(1, 1) 4'

# A caller that only draws, and keeps its selections for undo.
cat > src/main.stet <<'END'
import local/slant { Index, Item, Lasso, Point, Selection }

fn joined(take a: List<Text>, b: List<Text>) -> List<Text> { a + b }
fn larger(a: F64, b: F64) -> F64 { max(a, b) }

fn main() {
  points = [Point(0, 0), Point(4, 0), Point(1, 1), Point(0, 4)]
  names = points.map(point => Item<List<Text>> { point, value: ["({point.x}, {point.y})"] })
  sizes = Index<F64>.new(points.map(point => Item { point, value: F64(point.x) }), larger)
  dart = Lasso.new(points, :closed)
  first = Selection.new(:lasso(dart))
  history = [first, first.cut(:lasso(Lasso.new([points[0], points[1], points[3]], :open)))]
  counts = history.map(selection => sizes.count_selection(selection).count)
  last = Index<List<Text>>.new(names, joined).total_selection(history[1])
  Console.print("{counts} {(last.total else []).size} {sizes.total_lasso(dart).total else 0.0}")
}
END
expect_release selections '[4, 3] 3 4'

# A caller that only asks for the top k, and tells its refusals apart.
cat > src/main.stet <<'END'
import local/slant { Index, Item, Point }

fn joined(take a: List<Text>, b: List<Text>) -> List<Text> { a + b }
fn larger(a: F64, b: F64) -> F64 { max(a, b) }

fn describe(names: Index<List<Text>>, k: Int) -> Text {
  top = names.top(1, -1, k) catch e {
    return match e {
      :nothing_to_take => "nothing"
      :too_large => "{e}"
    }
  }

  (top.total else []).join(" ")
}

fn main() {
  points = [Point(0, 0), Point(4, 0), Point(1, 1), Point(0, 4)]
  items = points.map(point => Item<List<Text>> { point, value: ["({point.x}, {point.y})"] })
  names = Index<List<Text>>.new(items, joined)
  sizes = Index<F64>.new(points.map(point => Item { point, value: F64(point.x) }), larger)
  top = sizes.top(-1, 0, 3)
  Console.print("{describe(names, 1)} {describe(names, 0)} {top.cutoff} {top.total else 0.0}")
}
END
expect_release top '(4, 0) nothing -1 1'

# A caller whose own claims rely on ours.
as_caller proved.stet > src/rules.stet
cat > src/main.stet <<'END'
import local/slant { Item, Lasso, Line, Point, Region, Selection }

import ./rules {
  count_above, count_both, size_of, split_by, sum_in, sum_selected, tally_in_lasso, top_of,
}

fn main() {
  items = [Item { point: Point(1, 3), value: 10 }, Item { point: Point(2, 2), value: 20 }]
  line = Line { a: -1, b: 1, c: 0 }
  (count, sum) = (count_above(items, line, :open), sum_in(items, Region.above(line, :closed)))
  lasso = Lasso.new([Point(0, 0), Point(4, 0), Point(2, 2)], :closed)
  selected = sum_selected(items, Selection.new(:lasso(lasso)))
  both = count_both(items, :lasso(lasso), :region(Region.above(line, :closed)))
  drawn = "{tally_in_lasso(items, lasso)} {selected} {both} {top_of(items, 1, 0, 1).cutoff}"
  Console.print("{size_of(items)} {count} {sum} {split_by(items, line).on.count} {drawn}")
}
END
expect_release claims '2 1 30 1 (1, 20) 20 (2, 1) 2'

[ -z "$failed" ] || { echo "These callers failed:$failed"; exit 1; }
