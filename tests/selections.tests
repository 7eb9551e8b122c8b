// Lassos and selections whose answers were worked out by hand.

import ../slant {
  Answer, Border, Count, Index, Item, Lasso, Line, Point, Region, Selection, Shape, Work,
}
import ./support/indexes { add, grid, grid_items, larger }
import ./support/small_grid { path_of }

// Returns the count and the total, after checking that every way to ask gives the same.
fn selected(selection: Selection, items: [Item<Int>]) -> (Int, Int?) {
  index = Index<Int>.new(items, add)
  Answer { count, total, work } = index.total_selection(selection)
  expect index.count_selection(selection) == Count { count, work }
  expect items.count(item => selection.has(item.point)) == count
  (count, total)
}

fn on_grid(selection: Selection) -> (Int, Int?) { selected(selection, grid_items()) }

fn lassoed(path: [Point], border: Border, items: [Item<Int>]) -> (Int, Int?) {
  (index, lasso) = (Index<Int>.new(items, add), Lasso.new(path, border))
  Answer { count, total, work } = index.total_lasso(lasso)
  expect index.count_lasso(lasso) == Count { count, work }
  expect selected(Selection.new(:lasso(lasso)), items) == (count, total)
  (count, total)
}

fn expect_lasso(path: [Point], closed: (Int, Int?), open: (Int, Int?)) {
  expect lassoed(path, :closed, grid_items()) == closed
  expect lassoed(path, :open, grid_items()) == open
}

fn dent() -> List<Point> {
  path_of([(0, 0), (8, 0), (8, 8), (6, 8), (4, 2), (2, 8), (0, 8)])
}

test "a lasso may have a dent, run backward or repeat its points" {
  path = each(dent(), dent().reversed(), dent().flat_map(point => [point, point]))
  expect_lasso(path, (69, 3009), (37, 1613))
  expect Region.polygon(path, each(Border.all)) fails :not_convex
}

test "both loops of a figure eight are in" {
  expect_lasso(path_of([(0, 0), (8, 8), (8, 0), (0, 8)]), (49, 2156), (18, 792))
}

test "a second lap takes nothing twice, and a lap back leaves just the path" {
  square = path_of([(1, 1), (7, 1), (7, 7), (1, 7)])
  expect_lasso(square + square, (49, 2156), (25, 1100))
  expect_lasso(square + path_of([(1, 1), (1, 7), (7, 7), (7, 1)]), (24, 1056), (0, none))
}

test "a loop inside is a hole only if it's drawn the other way" {
  outer = path_of([(0, 0), (8, 0), (8, 8), (0, 8), (0, 0)])
  inner = path_of([(2, 2), (6, 2), (6, 6), (2, 6), (2, 2)])
  expect_lasso(outer + inner, (81, 3564), (32, 1441))
  expect_lasso(outer + inner.reversed(), (72, 3168), (23, 1045))
}

fn a() -> Shape {
  :lasso(Lasso.new(path_of([(0, 0), (5, 0), (5, 5), (0, 5)]), :closed))
}

fn b(border: Border = :closed) -> Shape {
  :region(Region.polygon(path_of([(3, 3), (8, 3), (8, 8), (3, 8)]), border))
}

test "a step adds, keeps or cuts, and the earlier selection can still be asked about" {
  first = Selection.new(a())
  expect on_grid(first.add(b())) == (63, 2772)
  expect on_grid(first.keep(b())) == (9, 396)
  expect on_grid(first.cut(b())) == (27, 594)
  expect on_grid(first.cut(b(:open))) == (32, 792)
  expect on_grid(first.cut(a())) == (0, none)
  expect on_grid(first) == (36, 990)
}

test "steps are taken in order, and one may be a threshold" {
  first = Selection.new(a())
  expect on_grid(first.cut(b()).add(b())) == (63, 2772)
  expect on_grid(first.add(b()).cut(b())) == (27, 594)

  threshold = Region.below(Line { a: 1, b: 1, c: 10 }, :open)
  expect on_grid(first.add(b()).keep(:region(threshold))) == (37, 1034)
}

test "a cut can lower a maximum" {
  index = Index<Int>.new(grid_items(), larger)
  expect index.total_selection(Selection.new(a())).total == 55
  expect index.total_selection(Selection.new(a()).cut(b())).total == 52
}

test "a lasso can reach the very ends of Int's range" {
  (low, high) = (Int.min_value(), Int.max_value())
  points = path_of([(high - 1, high - 1), (high - 1, high - 2), (high - 2, high - 1)])
    + path_of([(0, 0), (0, 1), (0, -1), (-1, 1), (-1, 0)])
  items = List.filled_by(points.size, i => Item { point: points[i], value: 1 << i })
  path = path_of([(low, low), (high, low), (high, high), (0, 0), (low, high)])
  expect lassoed(path, :closed, items) == (5, 171)
  expect lassoed(path, :open, items) == (3, 162)
}

fn everything() -> Answer<Int> {
  Answer { count: 100, total: 4950, work: Work { accepted_groups: 1 } }
}

fn nothing() -> Answer<Int> {
  Answer { count: 0, total: none, work: Work { rejected_groups: 1 } }
}

test "a lasso that only grazes the points opens no group" {
  index = grid()
  around = path_of([(0, 0), (20, 0), (20, 9), (9, 9), (9, 20), (0, 20)])
  beside = path_of([(9, 0), (20, 0), (20, 20), (0, 20), (0, 9), (9, 9)])
  expect index.total_lasso(Lasso.new(around, :closed)) == everything()
  expect index.total_lasso(Lasso.new(beside, :open)) == nothing()
}

test "a step that settles everything opens no group" {
  index = grid()
  lasso = Shape.lasso(Lasso.new(dent(), :closed))
  right = Shape.region(Region.above(Line { a: 1, b: 0, c: 0 }, :closed))
  left = Shape.region(Region.below(Line { a: 1, b: 0, c: 0 }, :open))
  expect index.total_selection(Selection.new(lasso).add(right)) == everything()
  expect index.total_selection(Selection.new(lasso).cut(right)) == nothing()
  expect index.total_selection(Selection.new(lasso).keep(left)) == nothing()
  expect index.total_selection(Selection.new(right).add(lasso)) == everything()
}

test "an empty index has nothing selected, and does no work" {
  (index, lasso) = (Index<Int>.new([], add), Lasso.new(dent(), :closed))
  expect index.total_lasso(lasso) == Answer { count: 0, total: none, work: Work {} }
  expect index.count_lasso(lasso) == Count {}
}

// The items are on a line, and the path's points are `step` apart along it, at these heights.
// bench/lines.stet times the same paths on a million items.
fn expect_touches(step: Int, heights: [Int], touched: Int) {
  (run, rise) = each((1, 0), (0, 1), (3, -2))
  corners = List.filled_by(heights.size, j => (step * j, heights[j]))
    + [(step * (heights.size - 1), 1000), (0, 1000)]
  path = corners.map(((x, y)) => Point(run * x - rise * y, rise * x + run * y))
  items = List.filled_by(2000, x => Item { point: Point(run * x, rise * x), value: 1 })
  expect lassoed(path, :closed, items) == (touched, touched)
  expect lassoed(path, :open, items) == (0, none)
}

test "a lasso may have a side along the points' line" {
  expect_touches(20, List.filled(100, 0), 1981)
}

test "a lasso may touch the points' line many times" {
  expect_touches(5, List.filled_by(398, j => if j % 100 == 0 { 0 } else { 10 + j % 2 }), 4)
}

test "repeats don't make a path touch itself" {
  path = path_of([(0, 0), (20, 0), (20, 9), (9, 9), (9, 9), (9, 20), (0, 20), (0, 0)])
  expect grid().total_lasso(Lasso.new(path, :closed)) == everything()
}

test "a point is tested once, however many items and shapes it has" {
  items = List.filled_by(128, i => Item { point: Point(i % 8, i / 8 % 8), value: 1 })
  selection = Selection.new(:region(Region.above(Line { a: 1, b: 0, c: 4 }, :closed)))
    .add(:region(Region.above(Line { a: 0, b: 1, c: 6 }, :closed)))
    .cut(:lasso(Lasso.new(path_of([(5, 5), (7, 5), (7, 7), (5, 7)]), :closed)))
  expect Index<Int>.new(items, add).total_selection(selection)
    == Answer { count: 62, total: 62, work: Work { opened_groups: 1, tested_points: 64 } }
}
