#!/bin/sh
# Adds the package to a new web page, which keeps an index in a variable and replaces it.
set -eu

package=$PWD
folder=$(mktemp -d)
trap 'rm -rf "$folder"' EXIT
stet new "$folder/page" web
cd "$folder/page"
stet add "$package" local/slant

cat > site/src/app.stet <<'PAGE'
import local/slant { Index, Item, Line, Point, Region }

var index: Index<Int>? = none

fn add(a: Int, b: Int) -> Int { a + b }

fn grid() -> List<Item<Int>> {
  List.filled_by(100, value => Item { point: Point(value / 10, value % 10), value })
}

fn pair() -> List<Item<Int>> {
  [Item { point: Point(9, 0), value: 1 }, Item { point: Point(0, 0), value: 2 }]
}

view Page() {
  <main>
    <button on.click={@index = Index<Int>.new(grid(), add)}>"Load the grid"</button>
    <button on.click={@index = Index<Int>.new(pair(), add)}>"Load the pair"</button>
    if @index is some(index) {
      answer = index.total(Region.above(Line { a: 1, b: 1, c: 9 }, :closed))
      <p>"count {answer.count}, total {answer.total else 0}"</p>
    } else {
      <p>"no index"</p>
    }
  </main>
}
PAGE

# A variable can't hold a borrow, even in a field that's only for proofs. Only a page checks for
# that, so this one has a variable of each type that the package has, apart from those for claims.
{
  echo "import local/slant"
  sed -nE '/^pub type Recipe/d; s/^pub (type|data) ([A-Za-z]+)(<?).*/\2\3/p' "$package/slant.stet" |
    sed 's/<$/<Set<Text>>/' | awk '{ print "pub var kept_" NR ": slant." $0 "? = none" }'
} > site/src/kept.stet
grep -q 'slant.Index<' site/src/kept.stet

cat > site/src/app.tests <<'TESTS'
import test_tabs { css, open_tab }

test "a page keeps an index, and replaces it at the next load" with test_tabs {
  tab = open_tab("/")
  expect tab.texts(css("p")) == ["no index"]
  tab.click("Load the grid")
  expect tab.texts(css("p")) == ["count 55, total 3630"]
  tab.click("Load the pair")
  expect tab.texts(css("p")) == ["count 1, total 1"]
}
TESTS

stet check site/src/kept.stet
stet test
