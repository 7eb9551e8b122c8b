// Lassos. Answers that were worked out by hand come first, and then those that a scan and the
// models give.

import random

import ../geometry/hull { Hull }
import ../geometry/lasso { legs_of }
import ../geometry/local_lasso { LocalLasso, is_inside }
import ../slant { Answer, Border, Count, Index, Item, Lasso, Point, Region, Selection, Shape }
import ../tree/layout { LeafSize, usual_leaf_size }
import ./support/big_model { hull_meets, segment_bounds }
import ./support/indexes {
  add, everything, expect_scan, grid, grid_items, nothing, numbered, selected,
}
import ./support/layouts { Plot, random_path, random_point }
import ./support/path_model { legs_in }
import ./support/selection_model { random_actions, selection_of, settled_by }
import ./support/small_grid { dent, path_of }
import ./support/work_model { groups_in, model_work }

fn lassoed(path: [Point], border: Border, items: [Item<Int>]) -> (Int, Int?) {
  (index, lasso) = (Index<Int>.new(items, add), Lasso.new(path, border))
  Answer { count, total, work } = index.total_lasso(lasso)
  expect index.count_lasso(lasso) == Count { count, work }
  expect selected(Selection.new(:lasso(lasso)), items) == (count, total)
  (count, total)
}

fn expect_lasso(path: [Point], closed: (Int, Int?), open: (Int, Int?)) {
  expect lassoed(path, :closed, grid_items()) == closed
  expect lassoed(path, :open, grid_items()) == open
}

test "a lasso may have a dent, run backward or repeat its points" {
  path = each(dent(), dent().reversed(), dent().flat_map(point => [point, point]))
  expect_lasso(path, (69, 3009), (37, 1613))
  expect Region.polygon(path, each(Border.all)) fails :not_convex
}

test "both loops of a figure eight are in" {
  expect_lasso(path_of([(0, 0), (8, 8), (8, 0), (0, 8)]), (49, 2156), (18, 792))
}

test "a second lap takes nothing twice, and a lap back leaves just the path" {
  square = path_of([(1, 1), (7, 1), (7, 7), (1, 7)])
  expect_lasso(square + square, (49, 2156), (25, 1100))
  expect_lasso(square + path_of([(1, 1), (1, 7), (7, 7), (7, 1)]), (24, 1056), (0, none))
}

test "a loop inside is a hole only if it's drawn the other way" {
  outer = path_of([(0, 0), (8, 0), (8, 8), (0, 8), (0, 0)])
  inner = path_of([(2, 2), (6, 2), (6, 6), (2, 6), (2, 2)])
  expect_lasso(outer + inner, (81, 3564), (32, 1441))
  expect_lasso(outer + inner.reversed(), (72, 3168), (23, 1045))
}

test "a lasso can reach the very ends of Int's range" {
  (low, high) = (Int.min_value(), Int.max_value())
  points = path_of([(high - 1, high - 1), (high - 1, high - 2), (high - 2, high - 1)])
    + path_of([(0, 0), (0, 1), (0, -1), (-1, 1), (-1, 0)])
  items = List.filled_by(points.size, i => Item { point: points[i], value: 1 << i })
  path = path_of([(low, low), (high, low), (high, high), (0, 0), (low, high)])
  expect lassoed(path, :closed, items) == (5, 171)
  expect lassoed(path, :open, items) == (3, 162)
}

test "a lasso that only grazes the points opens no group" {
  index = grid()
  around = path_of([(0, 0), (20, 0), (20, 9), (9, 9), (9, 20), (0, 20)])
  beside = path_of([(9, 0), (20, 0), (20, 20), (0, 20), (0, 9), (9, 9)])
  expect index.total_lasso(Lasso.new(around, :closed)) == everything()
  expect index.total_lasso(Lasso.new(beside, :open)) == nothing()
}

test "repeats don't make a path touch itself" {
  path = path_of([(0, 0), (20, 0), (20, 9), (9, 9), (9, 9), (9, 20), (0, 20), (0, 0)])
  expect grid().total_lasso(Lasso.new(path, :closed)) == everything()
}

// The items are on a line, and the path's points are `step` apart along it, at these heights.
// bench/lines.stet times the same paths on a million items.
fn expect_touches(step: Int, heights: [Int], touched: Int) {
  (run, rise) = each((1, 0), (0, 1), (3, -2))
  corners = List.filled_by(heights.size, j => (step * j, heights[j]))
    + [(step * (heights.size - 1), 1000), (0, 1000)]
  path = corners.map(((x, y)) => Point(run * x - rise * y, rise * x + run * y))
  items = List.filled_by(2000, x => Item { point: Point(run * x, rise * x), value: 1 })
  expect lassoed(path, :closed, items) == (touched, touched)
  expect lassoed(path, :open, items) == (0, none)
}

test "a lasso may have a side along the points' line" {
  expect_touches(20, List.filled(100, 0), 1981)
}

test "a lasso may touch the points' line many times" {
  expect_touches(5, List.filled_by(398, j => if j % 100 == 0 { 0 } else { 10 + j % 2 }), 4)
}

// It uses no floats, and nothing that was found for a larger group.
fn exact_verdict(lasso: Lasso, points: [Point]) -> Bool? {
  local = LocalLasso.new(lasso, proof_only(points))
    .narrowed(points[0], legs_of(lasso), proof_only(points))
  is_inside(local.judge(Hull.around(points), proof_only(points)))
}

fn expect_lassos_match(layout: Plot, size: Size, leaf_size: LeafSize, edit rng: random.Rng) {
  var points = List.filled_by(size, _ => random_point(layout, edit rng))
  points.append(rng.sample(points, size / 10))
  index = numbered(points, leaf_size)
  actions = random_actions(rng.between(1, 3), edit rng)
  lassos = actions.map(_ => {
    Lasso.new(random_path(points, rng.between(8, 30), edit rng), Border.all[rng.below(2)])
  })

  selection = selection_of(actions, lassos.map(lasso => Shape.lasso(lasso)))
  answer = index.total_selection(selection)
  expect_scan(points, answer.count, answer.total, point => selection.has(point))
  expect answer.work == model_work(groups_in(index), group => {
    settled_by(actions, lassos.map(lasso => exact_verdict(lasso, group)))
  })

  // A region finds the same groups in a selection as it does alone.
  region = Region.hull_of(random_path(points, 5, edit rng), Border.all[rng.below(2)])
  (alone, selected) = (index.total(region), index.total_selection(Selection.new(:region(region))))
  expect_scan(points, selected.count, selected.total, point => region.has(point))
  expect selected.work == alone.work
}

test "floats change no lasso's answer or work, in any layout" (seed: Int) {
  set_time_limit(120s)
  var rng = random.new(seed)
  layout = Plot.all[rng.below(Plot.all.size)]
  expect_lassos_match(layout, rng.between(50, 300), rng.between(1, 20), edit rng)
}

test "floats change no lasso's answer or work, among thousands of points" {
  set_time_limit(120s)
  var rng = random.new(1)
  expect_lassos_match(each(Plot.all), each(515, 3000), usual_leaf_size, edit rng)
}

test "a lasso opens no group whose hull its path misses, in any layout" (seed: Int) {
  set_time_limit(120s)
  var rng = random.new(seed)
  layout = Plot.all[rng.below(Plot.all.size)]
  points = List.filled_by(60, _ => random_point(layout, edit rng))
  (index, path) = (numbered(points, 4), random_path(points, 4, edit rng))
  legs = legs_in(path).map(((from, to)) => segment_bounds(from, to))
  most = model_work(groups_in(index), group => {
    if legs.any(leg => hull_meets(group, leg)) { :open } else { :reject }
  })

  work = index.count_lasso(Lasso.new(path, Border.all[rng.below(2)])).work
  expect work.opened_groups <= most.opened_groups and work.tested_points <= most.tested_points
}
