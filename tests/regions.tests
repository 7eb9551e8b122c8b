// Half-planes, polygons and splits.

import ../slant { Answer, Border, Index, Item, Line, Point, Region, Split, Tally, Work }
import ./support/indexes { add, grid }

fn no_items() -> Tally<Int> { Tally { count: 0, total: none } }

test "a repeated corner has its last copy's border" {
  (first, last, count, total) =
    each((Border.open, Border.closed, 15, 220), (Border.closed, Border.open, 10, 120))
  corners: List<(Point, Border)> = [
    (Point(0, 0), first),
    (Point(0, 0), last),
    (Point(4, 0), :closed),
    (Point(0, 4), :closed),
  ]
  answer = grid().total(Region.polygon_with_borders(corners))
  expect (answer.count, answer.total) == (count, total)
}

test "a line whose a and b are both 0 has every item on one side" {
  (all, work) = (Tally<Int> { count: 100, total: 4950 }, Work { accepted_groups: 1 })
  line = Line { a: 0, b: 0, c: 0 }
  expect grid().split(Line { ..line, c: 1 })
    == Split { below: all, on: no_items(), above: no_items(), work }
  expect grid().split(line) == Split { below: no_items(), on: all, above: no_items(), work }
  expect grid().split(Line { ..line, c: -1 })
    == Split { below: no_items(), on: no_items(), above: all, work }

  expect grid().total(Region.above(line, :closed)) == Answer { count: 100, total: 4950, work }
  expect grid().total(Region.above(line, :open))
    == Answer { count: 0, total: none, work: Work { rejected_groups: 1 } }
}

test "a total of 0 is still a total, and an empty side has none" {
  items = [Item { point: Point(0, 0), value: 5 }, Item { point: Point(1, 0), value: -5 }]
  axis = Line { a: 0, b: 1, c: 0 }
  Split { below, on, above, .. } = Index<Int>.new(items, add).split(axis)
  expect (below, on, above) == (no_items(), Tally { count: 2, total: 0 }, no_items())
  expect Index<Int>.new([], add).split(axis)
    == Split { below: no_items(), on: no_items(), above: no_items(), work: Work {} }
}
