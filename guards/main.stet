// Has `stet prove` show that nothing in the library panics, apart from its own calls of `panic`.
// Generic code is only checked where it's used, so this makes each of an index's calls.

// This covers all that the file imports. It can't be in a file that callers import, since their
// releases would then refuse each guard in generic code whose proof needs a claim.
must only panic explicitly

import ../slant { Index, Lasso, Line, Point, Region, Selection }

fn larger(a: Int, b: Int) -> Int { max(a, b) }

fn main() {
  index = Index<Int>.new([], larger)
  line = Line { a: 1, b: 1, c: 0 }
  region = Region.above(line, :closed)
  _ = (index.size(), index.count(region), index.total(region), index.split(line))

  lasso = Lasso.new([Point(0, 0), Point(1, 0), Point(0, 1)], :closed)
  selection = Selection.new(:lasso(lasso)).keep(:region(region))
  _ = (index.count_lasso(lasso), index.count_selection(selection))
  _ = (index.total_lasso(lasso), index.total_selection(selection))
  _ = index.top(1, 1, 1) catch _ { return }
}
