// The top k. Cutoffs that were worked out by hand come first, and then those that a sort gives.

import big { Integer }
import random

import ../geometry/line { joining }
import ../slant { Coefficient, Index, Item, Lasso, Line, Offset, Point, Region, Selection, Work }
import ../tree/layout { LeafSize, usual_leaf_size }
import ./support/indexes { add, expect_scan, grid, grid_items, larger, numbered }
import ./support/layouts { Plot, random_point }
import ./support/small_grid { Small, points_of }
import ./support/work_model { Nest, groups_in, model_work }

const least = Int.min_value()
const most = Int.max_value()
const heaviest: Coefficient = 0xffff_ffff_ffff_ffff

// The values are 1, 2, 4 and so on.
fn index_of(pairs: [(Int, Int)]) -> Index<Int> {
  items =
    List.filled_by(pairs.size, i => Item { point: Point(pairs[i].0, pairs[i].1), value: 1 << i })
  Index<Int>.new(items, add)
}

// Returns the cutoff, the count and the total, after checking that the half-plane has the same.
fn top_of(index: Index<Int>, a: Coefficient, b: Coefficient, k: Int) -> (Offset, Int, Int?) {
  top = index.top(a, b, k)
  again = index.total(top.region)
  expect (again.count, again.total) == (top.count, top.total)
  (top.cutoff, top.count, top.total)
}

test "the top few" {
  expect top_of(grid(), 10, 1, 5) == (95, 5, 485)
  expect top_of(grid(), 10, 1, 1) == (99, 1, 99)
}

test "the bottom few" { expect top_of(grid(), -10, -1, 3) == (-2, 3, 3) }

test "everything is taken if there are at most k items, and no group is opened" {
  k = each(100, 500, most)
  expect top_of(grid(), 10, 1, k) == (0, 100, 4950)
  expect grid().top(10, 1, k).work == Work { accepted_groups: 1 }
}

test "another tilt, used again" {
  expect top_of(grid(), 1, 10, 12) == (88, 12, 726)
  expect top_of(Index<Int>.new(grid_items(), larger), 1, 10, 12) == (88, 12, 99)

  square = Lasso.new([Point(5, 5), Point(9, 5), Point(9, 9), Point(5, 9)], :closed)
  selection = Selection.new(:lasso(square)).cut(:region(grid().top(1, 10, 12).region))
  left = grid().total_selection(selection)
  expect (left.count, left.total) == (18, 1344)
}

test "k counts items, and not points" {
  index = index_of([(5, 5), (5, 5), (5, 5), (3, 1), (0, 0)])
  expect top_of(index, 1, 1, 4) == (4, 4, 15)
}

test "items that tie at the cutoff are all taken" {
  expect top_of(index_of([(5, 5), (5, 5), (5, 5), (3, 1), (0, 0)]), 1, 1, 2) == (10, 3, 7)
  expect top_of(grid(), 1, 1, 2) == (17, 3, 286)
  expect top_of(grid(), 1, 0, 95) == (0, 100, 4950)
  expect top_of(grid(), 0, 0, 1) == (0, 100, 4950)
}

test "the largest numbers" {
  index = index_of([(most, most), (most, most - 1), (least, least), (1, 0)])
  expect top_of(index, 1, 1, 2) == (heaviest - 2, 2, 3)
  expect top_of(index, 1, 1, 4) == (-heaviest - 1, 4, 15)
  expect top_of(index, heaviest, heaviest, 3) == (heaviest, 3, 11)
  expect index.top(heaviest, heaviest, 1) fails :too_large
  expect index.top(heaviest, heaviest, 4) fails :too_large
}

test "a cutoff may be 2^127 - 1 from zero, and no further" {
  (index, sign) = (index_of([(least, -most), (least, least)]), i128(each(1, -1)))
  (nearer, further) = if sign > 0 { (1, 2) } else { (2, 1) }
  expect index.top(sign * heaviest, sign, nearer).cutoff == -sign * i128.max_value()
  expect index.top(sign * heaviest, sign, further) fails :too_large
}

test "nothing to take" {
  expect grid().top(10, 1, each(0, -1, least)) fails :nothing_to_take
  expect Index<Int>.new([], add).top(10, 1, 1) fails :nothing_to_take
}

fn score_of(point: Point, a: Coefficient, b: Coefficient) -> Integer {
  Integer.from_i128(a).mul_int(point.x).add(Integer.from_i128(b).mul_int(point.y))
}

// The model sorts every item's score, in big integers.
fn expect_tops_match(
  points: [Point],
  leaf_size: LeafSize,
  a: Coefficient,
  b: Coefficient,
  ks: [Int],
) {
  index = numbered(points, leaf_size)
  var scores = points.map(point => score_of(point, a, b))
  scores.sort_with((first, second) => first.compare(second) > 0)
  for k in ks {
    if k < 1 or points.is_empty() {
      expect index.top(a, b, k) fails :nothing_to_take
      continue
    }

    wanted = min(k, points.size)
    cutoff = scores[wanted - 1]
    if cutoff.abs().compare(Integer.from_i128(i128.max_value())) > 0 {
      expect index.top(a, b, k) fails :too_large
      continue
    }

    top = index.top(a, b, k)
    signs = Map.of(points, point => (point, score_of(point, a, b).compare(cutoff)))
    expect Integer.from_i128(top.cutoff) == cutoff
    expect top.region == Region.above(Line { a, b, c: top.cutoff }, :closed)
    expect_scan(points, top.count, top.total, point => signs[point] >= 0)
    expect_top_work(top.work, top.count > wanted, groups_in(index), signs)
  }
}

// `signs` says how each point's score compares with the cutoff.
fn expect_top_work(work: Work, has_ties: Bool, nest: Nest, signs: Map<Point, Int>) {
  totaling = model_work(nest, group => {
    taken = group.count(point => signs[point] >= 0)
    if taken == group.size { :accept } else if taken == 0 { :reject } else { :open }
  })

  expect work.accepted_groups == totaling.accepted_groups
  expect work.rejected_groups == totaling.rejected_groups
  (opened, tested) =
    (work.opened_groups - totaling.opened_groups, work.tested_points - totaling.tested_points)
  if not has_ties {
    // The search opens just the groups that the half-plane's border crosses, as totaling does.
    expect (opened, tested) == (totaling.opened_groups, totaling.tested_points)
    return
  }

  limit = model_work(nest, group => {
    sides = group.map(point => signs[point])
    if sides.all(side => side == sides[0]) { :reject } else { :open }
  })

  expect 0 <= opened <= limit.opened_groups and 0 <= tested <= limit.tested_points
}

test "the top k matches a sort, for every k on a small grid" (
  pairs: List<(Small, Small)>,
  a: Small,
  b: Small,
) {
  ks = List.filled_by(pairs.size + 2, k => k)
  for leaf_size in [1, 3, usual_leaf_size] {
    expect_tops_match(points_of(pairs), leaf_size, a, b, ks)
  }
}

test "the top k matches a sort, with any points and weights" (
  points: List<Point>,
  a: Coefficient,
  b: Coefficient,
  k: Int,
) {
  expect_tops_match(points, 2, a, b, [k] + List.filled_by(points.size, at => at + 1))
}

// The last weights tie two of the points, and in a sliver they run along it.
fn expect_tops_match_in(layout: Plot, size: Size, leaf_size: LeafSize, edit rng: random.Rng) {
  var points = List.filled_by(size, _ => random_point(layout, edit rng))
  points.append(rng.sample(points, size / 10))
  points.append(List.filled(rng.below(40), points[0]))
  along = joining(points[0], points[size - 1])
  small = (Coefficient(rng.between(-2, 2)), Coefficient(rng.between(-2, 2)))
  large = (Coefficient(rng.next()), -Coefficient(rng.next()))
  for (a, b) in [small, large, (along.a, along.b)] {
    ks = List.filled_by(4, _ => rng.between(1, points.size)) + [1, points.size - 1, points.size]
    expect_tops_match(points, leaf_size, a, b, ks)
  }
}

test "the top k matches a sort, and opens no settled group, in any layout" (seed: Int) {
  set_time_limit(120s)
  var rng = random.new(seed)
  layout = Plot.all[rng.below(Plot.all.size)]
  expect_tops_match_in(layout, rng.between(50, 300), rng.between(1, 20), edit rng)
}

test "the top k matches a sort, and opens no settled group, among thousands of points" {
  set_time_limit(120s)
  var rng = random.new(1)
  expect_tops_match_in(each(Plot.all), each(515, 3000), usual_leaf_size, edit rng)
}
