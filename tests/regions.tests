// Half-planes, polygons and splits. Answers that were worked out by hand come first, and then those
// that a scan and the models give.

import random

import ../plain/group { Group }
import ../plain/search as plain { search }
import ../plain/site { sites_of }
import ../slant {
  Answer, Border, Count, Index, Item, Line, Point, Region, Split, Tally, Work, index_with_leaves,
  tree_of,
}
import ../tree/layout { LeafSize, usual_leaf_size }
import ../tree/query { Query }
import ../tree/walk { Walk }
import ./support/big_model { Bound, hull_meets, hull_sides, left_of }
import ./support/indexes { add, expect_scan, grid, numbered }
import ./support/layouts { Plot, random_point }
import ./support/small_grid { Small, area, points_of, stretched }
import ./support/work_model { Nest, groups_in, model_work }

test "a border's points are counted only if it's closed" {
  values = [(Point(1, 2), 1), (Point(2, 2), 10), (Point(3, 2), 100)]
  index = Index<Int>.new(values.map(((point, value)) => Item { point, value }), add)
  diagonal = Line.through(Point(0, 0), Point(1, 1))
  expect index.total(Region.above(diagonal, :open)).total == 1
  expect index.total(Region.above(diagonal, :closed)).total == 11
  expect index.total(Region.below(diagonal, :open)).total == 100
  expect index.total(Region.below(diagonal, :closed)).total == 110
}

test "an empty index has no total, and does no work" {
  answer = Index<Int>.new([], add).total(Region.above(Line { a: 1, b: 1, c: 0 }, :closed))
  expect answer == Answer { count: 0, total: none, work: Work {} }
}

test "a group that lies along the line is taken whole" {
  row = numbered(List.filled_by(100, i => Point(3 * i, 2 * i)), usual_leaf_size)
  sides = row.split(Line.through(Point(0, 0), Point(3, 2)))
  expect sides.on.count == 100 and sides.work == Work { accepted_groups: 1 }
}

fn no_items() -> Tally<Int> { Tally { count: 0, total: none } }

test "a repeated corner has its last copy's border" {
  (first, last, count, total) =
    each((Border.open, Border.closed, 15, 220), (Border.closed, Border.open, 10, 120))
  corners: List<(Point, Border)> = [
    (Point(0, 0), first),
    (Point(0, 0), last),
    (Point(4, 0), :closed),
    (Point(0, 4), :closed),
  ]
  answer = grid().total(Region.polygon_with_borders(corners))
  expect (answer.count, answer.total) == (count, total)
}

test "a line whose a and b are both 0 has every item on one side" {
  (all, work) = (Tally<Int> { count: 100, total: 4950 }, Work { accepted_groups: 1 })
  line = Line { a: 0, b: 0, c: 0 }
  expect grid().split(Line { ..line, c: 1 })
    == Split { below: all, on: no_items(), above: no_items(), work }
  expect grid().split(line) == Split { below: no_items(), on: all, above: no_items(), work }
  expect grid().split(Line { ..line, c: -1 })
    == Split { below: no_items(), on: no_items(), above: all, work }

  expect grid().total(Region.above(line, :closed)) == Answer { count: 100, total: 4950, work }
  expect grid().total(Region.above(line, :open))
    == Answer { count: 0, total: none, work: Work { rejected_groups: 1 } }
}

test "a total of 0 is still a total, and an empty side has none" {
  items = [Item { point: Point(0, 0), value: 5 }, Item { point: Point(1, 0), value: -5 }]
  axis = Line { a: 0, b: 1, c: 0 }
  Split { below, on, above, .. } = Index<Int>.new(items, add).split(axis)
  expect (below, on, above) == (no_items(), Tally { count: 2, total: 0 }, no_items())
  expect Index<Int>.new([], add).split(axis)
    == Split { below: no_items(), on: no_items(), above: no_items(), work: Work {} }
}

fn expect_matches_scan(points: [Point], region: Region, is_wanted: fn(Point) -> Bool) {
  for leaf_size in [1, 3, usual_leaf_size] {
    index = numbered(points, leaf_size)
    answer = index.total(region)
    expect index.size() == points.size
    expect_scan(points, answer.count, answer.total, is_wanted)
    expect index.count(region) == Count { count: answer.count, work: answer.work }
  }
}

test "half-planes match a scan" (
  pairs: List<(Small, Small)>,
  a: Small,
  b: Small,
  c: Small,
  border: Border,
) {
  (points, line) = (points_of(pairs), Line { a, b, c })
  slack = if border is :closed { 1 } else { 0 }
  expect_matches_scan(points, Region.above(line, border), p => a * p.x + b * p.y > c - slack)
  expect_matches_scan(points, Region.below(line, border), p => a * p.x + b * p.y < c + slack)
}

test "the two sides of a line and the line itself have every item once" (
  pairs: List<(Small, Small)>,
  a: Small,
  b: Small,
  c: Small,
) {
  points = points_of(pairs)
  for leaf_size in [1, 3, usual_leaf_size] {
    Split { below, on, above, .. } = numbered(points, leaf_size).split(Line { a, b, c })
    expect_scan(points, below.count, below.total, p => a * p.x + b * p.y < c)
    expect_scan(points, on.count, on.total, p => a * p.x + b * p.y == c)
    expect_scan(points, above.count, above.total, p => a * p.x + b * p.y > c)
  }
}

test "triangles match a scan, with small or huge coordinates" (
  pairs: List<(Small, Small)>,
  corners: [(Small, Small); 3],
  border: Border,
) {
  points = points_of(pairs)
  [a, b, c] = points_of(corners) else panic("there are three corners")
  winding = area(a, b, c).sign()
  if winding == 0 {
    expect Region.triangle(a, b, c, border) fails :no_area
    return
  }

  inside = points.filter(p => [area(a, b, p), area(b, c, p), area(c, a, p)].all(size => {
    winding * size >= Int(border is :open)
  }))

  expect_matches_scan(points, Region.triangle(a, b, c, border), p => inside.has(p))
  huge = Region.triangle(stretched(a, 5), stretched(b, 5), stretched(c, 5), border)
  expect_matches_scan(
    points.map(p => stretched(p, 5)),
    huge,
    p => inside.map(q => stretched(q, 5)).has(p),
  )
}

test "a polygon can reach the very ends of Int's range" {
  (least, most) = (Int.min_value(), Int.max_value())
  ends = [least, least + 1, 0, most - 1, most]
  points = ends.flat_map(x => ends.map(y => Point(x, y)))
  (a, b, c) = (Point(least, least), Point(most, least), Point(most, most))
  expect_matches_scan(points, Region.triangle(a, b, c, :closed), p => p.y <= p.x)
  expect_matches_scan(points, Region.triangle(a, b, c, :open), p => least < p.y < p.x < most)
}

test "a walk that's long enough to be shared among cores loses and repeats nothing" {
  var rng = random.new(1)
  points = List.filled_by(5000, _ => Point(rng.below(200), rng.below(200)))
  index = numbered(points, 1)
  group = Group.new(sites_of(points.map(point => Item { point, value: 1 }), add), 1, add)
  line = Line.through(Point(0, 20), Point(200, 170))
  for region in [Region.above(line, :closed), Region.hull_of(points[..30], :open)] {
    answer = index.total(region)
    expect_scan(points, answer.count, answer.total, point => region.has(point))
    tree = tree_of(index)
    expect Walk.new(tree, Query.for_region(region)).is_worth_sharing(tree)

    var found = plain.Count {}
    search(group, region, edit found, _ => {})
    expect answer.work == found.work
  }

  Split { below, on, above, .. } = index.split(line)
  expect_scan(points, below.count, below.total, point => line.side(point) is :below)
  expect_scan(points, on.count, on.total, point => line.side(point) is :on)
  expect_scan(points, above.count, above.total, point => line.side(point) is :above)
}

// Each sliver runs nearly along a row of points, and so along an edge of many groups' hulls.
test "thin polygons with far corners match a scan, over points at mixed scales" (seed: Int) {
  set_time_limit(120s)
  var rng = random.new(seed)
  points = List.filled_by(300, _ => {
    scale = 1 << (4 * rng.below(3))
    Point(scale * rng.between(-6, 6), scale * rng.between(-6, 6))
  })

  index = numbered(points, 2)
  for _ in 0..40 {
    (near, toward) = (points[rng.below(points.size)], points[rng.below(points.size)])
    steps = rng.between(1 << 20, 1 << rng.between(21, 50))
    [a, b, c] = [0, steps, rng.between(-1, 1) * steps].map(
      step => Point(
        near.x + step * (toward.x - near.x) + rng.between(-9, 9),
        near.y + step * (toward.y - near.y) + rng.between(-9, 9),
      )
    ) else panic("there are three corners")

    region = Region.triangle(a, b, c, Border.all[rng.below(2)]) catch _ { continue }
    answer = index.total(region)
    expect_scan(points, answer.count, answer.total, point => region.has(point))
  }
}

fn expect_region_matches_model(index: Index<Int>, nest: Nest, region: Region, bounds: [Bound]) {
  inside = Set.of(nest.points.filter(point => bounds.all(bound => bound.allows(point))))
  work = model_work(nest, points => {
    if points.all(point => inside.has(point)) { return :accept }
    if points.any(point => inside.has(point)) or hull_meets(points, bounds) {
      :open
    } else {
      :reject
    }
  })

  expect index.count(region) == Count { count: inside.size, work }
}

// Borders go through the data's own points, so that some are always too close to call.
fn expect_matches_model(layout: Plot, size: Size, leaf_size: LeafSize, edit rng: random.Rng) {
  points = Set.of(List.filled_by(size, _ => random_point(layout, edit rng))).keys()
  index = index_with_leaves<Int>(points.map(point => Item { point, value: 1 }), add, leaf_size)
  nest = groups_in(index)
  expect nest.points.sorted() == points.sorted()

  [p, q] = rng.sample(points, 2) else panic("two were drawn")
  (line, border) = (Line.through(p, q), Border.all[rng.below(2)])
  expect_region_matches_model(index, nest, Region.above(line, border), [left_of(p, q, border)])
  bound = left_of(p, q)
  expect index.split(line).work == model_work(nest, group => {
    sign = bound.sign_at(group[0])
    if group.all(point => bound.sign_at(point) == sign) { :accept } else { :open }
  })

  // The last polygon has a corner that's far from the points.
  far = Point(Int.wrap(rng.next()) >> rng.below(32), Int.wrap(rng.next()) >> rng.below(32))
  for corners in [rng.sample(points, 3), rng.sample(points, 12), [p, q, far].list()] {
    sides = hull_sides(corners).map(((from, to)) => (from, to, Border.all[rng.below(2)]))
    if sides.size < 3 { continue }
    region = Region.polygon_with_borders(sides.map(side => (side.0, side.2)))
    bounds = sides.map(side => left_of(side.0, side.1, side.2))
    expect_region_matches_model(index, nest, region, bounds)
  }
}

test "just the groups that a border crosses are opened, in any layout" (seed: Int) {
  set_time_limit(120s)
  var rng = random.new(seed)
  layout = Plot.all[rng.below(Plot.all.size)]
  expect_matches_model(layout, rng.between(50, 300), rng.between(1, 20), edit rng)
}

test "just the groups that a border crosses are opened, among thousands of points" {
  set_time_limit(120s)
  var rng = random.new(1)
  expect_matches_model(each(Plot.all), 4500, each(1, usual_leaf_size), edit rng)
}
