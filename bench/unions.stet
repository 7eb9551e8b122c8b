// Times building and totaling where each item's value is a set or a list of its id, so that
// combining two costs as much as they're large. It panics if an answer is wrong, and fails if
// anything is too slow.

import slant { Index, Item, Lasso, Line, Point, Region, Selection }

import ./ids { Ids, Union, merged, on_grid, on_ratings, origin, unite }
import ./report { Report }

// The limits for a lasso or a selection, and for a half-plane or the top k.
table limits_for(union: Union) -> (Duration, Duration) {
  :into_new or :into_second => (500ms, 200ms)
  :into_first               => (100ms, 100ms)
}

const side = 1000
const item_count = side * side
const build_limit = 3s

fn build(edit report: Report, name: Str, union: Union, point_of: fn(Int) -> Point) -> Index<Ids> {
  items = List.filled_by(item_count, id => Item { point: point_of(id), value: Set.of([id]) })
  report.time("{union.name}, {name}", build_limit, () => Index<Ids>.new(items, unite(_, _, union)))
}

fn check(count: Int, total: Ids?, right_count: Int, right_sum: Int) {
  ids = total else panic("there's no total")
  if (count, ids.size, ids.keys().sum()) != (right_count, right_count, right_sum) {
    panic("the answer is wrong")
  }
}

fn time_shared_points(edit report: Report, union: Union) {
  rated = build(edit report, "ratings", union, on_ratings)
    .total(Region.above(Line { a: 2, b: -3, c: 0 }, :closed))
  check(rated.count, rated.total, 400_000, 199_997_440_000)

  crowd =
    build(edit report, "one crowded point", union, id => on_grid(id, side, 100_000)).total(origin())
  check(crowd.count, crowd.total, 100_000, 4_999_950_000)
}

fn time_sorted_lists(edit report: Report) {
  items = List.filled_by(item_count, id => Item<List<Int>> {
    point: on_grid(id, side, 300_000),
    value: [id],
  })

  index = report.time("sorted lists", build_limit, () => Index<List<Int>>.new(items, merged))
  if index.total(origin()).total != List.filled_by(300_000, id => id) {
    panic("the answer is wrong")
  }
}

fn time_queries(edit report: Report, union: Union) {
  (name, index) =
    (union.name, build(edit report, "distinct points", union, id => on_grid(id, side)))
  (lasso_limit, plane_limit) = limits_for(union)
  path = [Point(0, 0), Point(999, 20), Point(400, 500), Point(980, 999), Point(10, 950)]
  lasso = Lasso.new(path, :closed)
  drawn = report.time("{name}, lasso", lasso_limit, () => index.total_lasso(lasso))
  check(drawn.count, drawn.total, 661_063, 319_442_295_505)

  line = Line { a: 2, b: -3, c: -500 }
  region = Region.above(line, :closed)
  half = report.time("{name}, half-plane", plane_limit, () => index.total(region))
  check(half.count, half.total, 500_333, 143_740_434_889)

  top = report.time("{name}, top k", plane_limit, () => index.top(2, -3, 500_333))
  check(top.count, top.total, 500_333, 143_740_434_889)

  // A split totals twice as many items.
  sides = report.time("{name}, split", 2 * plane_limit, () => index.split(line))
  check(sides.below.count, sides.below.total, 499_667, 356_259_065_111)

  selection = Selection.new(:lasso(lasso)).add(:region(region)).keep(:lasso(lasso))
  kept = report.time("{name}, selection", lasso_limit, () => index.total_selection(selection))
  check(kept.count, kept.total, 661_063, 319_442_295_505)
}

fn main() -> u8 {
  var report = Report.new()
  for union in Union.all {
    time_shared_points(edit report, union)
    time_queries(edit report, union)
  }

  time_sorted_lists(edit report)
  report.exit_code()
}
