import big { Integer }
import parallel
import random
import sim

import ./geometry/hull { Hull }
import ./geometry/lasso { legs_of }
import ./geometry/local_lasso { LocalLasso, is_inside }
import ./geometry/selection { Action }
import ./plain/group { Group }
import ./plain/search as plain { search }
import ./plain/site { sites_of }
import ./tests/support/big_model { Bound, hull_meets, hull_sides, left_of, segment_bounds }
import ./tests/support/indexes { add }
import ./tests/support/layouts { Plot, random_point }
import ./tests/support/path_model as model { legs_in, path_has, place_of }
import ./tests/support/small_grid { Small, area, points_of, random_points, stretched }
import ./tree/tree { Tree }
import ./tree/walk { Walk }

fn joined(take a: List<Int>, b: List<Int>) -> List<Int> { a + b }

// Each value is a list of its item's position, so a total shows which items it took and how often.
fn numbered(
  points: [Point],
  leaf_size: LeafSize,
  narrow_limit: Size = most_narrow_items,
) -> Index<List<Int>> {
  items = List.filled_by(points.size, i => Item<List<Int>> { point: points[i], value: [i] })
  Index.with_leaf_size(items, joined, leaf_size, narrow_limit)
}

fn expect_scan(points: [Point], count: Int, total: List<Int>?, is_wanted: fn(Point) -> Bool) {
  wanted = List.filled_by(points.size, i => i).filter(i => is_wanted(points[i]))
  expect count == wanted.size
  expect total.map(found => found.sorted()) == if wanted.is_empty() { none } else { some(wanted) }
}

fn expect_matches_scan(points: [Point], region: Region, is_wanted: fn(Point) -> Bool) {
  for leaf_size in [1, 3, usual_leaf_size] {
    index = numbered(points, leaf_size)
    answer = index.total(region)
    expect index.size() == points.size
    expect_scan(points, answer.count, answer.total, is_wanted)
    expect index.count(region) == Count { count: answer.count, work: answer.work }
  }
}

test "a border's points are counted only if it's closed" {
  values = [(Point(1, 2), 1), (Point(2, 2), 10), (Point(3, 2), 100)]
  index = Index<Int>.new(values.map(((point, value)) => Item { point, value }), add)
  diagonal = Line.through(Point(0, 0), Point(1, 1))
  expect index.total(Region.above(diagonal, :open)).total == 1
  expect index.total(Region.above(diagonal, :closed)).total == 11
  expect index.total(Region.below(diagonal, :open)).total == 100
  expect index.total(Region.below(diagonal, :closed)).total == 110
}

test "an empty index has no total, and does no work" {
  answer = Index<Int>.new([], add).total(Region.above(Line { a: 1, b: 1, c: 0 }, :closed))
  expect answer == Answer { count: 0, total: none, work: Work {} }
}

test "half-planes match a scan" (
  pairs: List<(Small, Small)>,
  a: Small,
  b: Small,
  c: Small,
  border: Border,
) {
  (points, line) = (points_of(pairs), Line { a, b, c })
  slack = if border is :closed { 1 } else { 0 }
  expect_matches_scan(points, Region.above(line, border), p => a * p.x + b * p.y > c - slack)
  expect_matches_scan(points, Region.below(line, border), p => a * p.x + b * p.y < c + slack)
}

test "the two sides of a line and the line itself have every item once" (
  pairs: List<(Small, Small)>,
  a: Small,
  b: Small,
  c: Small,
) {
  points = points_of(pairs)
  for leaf_size in [1, 3, usual_leaf_size] {
    Split { below, on, above, .. } = numbered(points, leaf_size).split(Line { a, b, c })
    expect_scan(points, below.count, below.total, p => a * p.x + b * p.y < c)
    expect_scan(points, on.count, on.total, p => a * p.x + b * p.y == c)
    expect_scan(points, above.count, above.total, p => a * p.x + b * p.y > c)
  }
}

test "a group that lies along the line is taken whole" {
  row = numbered(List.filled_by(100, i => Point(3 * i, 2 * i)), usual_leaf_size)
  sides = row.split(Line.through(Point(0, 0), Point(3, 2)))
  expect sides.on.count == 100 and sides.work == Work { accepted_groups: 1 }
}

test "triangles match a scan, with small or huge coordinates" (
  pairs: List<(Small, Small)>,
  corners: [(Small, Small); 3],
  border: Border,
) {
  points = points_of(pairs)
  [a, b, c] = points_of(corners) else panic("there are three corners")
  winding = area(a, b, c).sign()
  if winding == 0 {
    expect Region.triangle(a, b, c, border) fails :no_area
    return
  }

  inside = points.filter(p => [area(a, b, p), area(b, c, p), area(c, a, p)].all(size => {
    winding * size >= Int(border is :open)
  }))

  expect_matches_scan(points, Region.triangle(a, b, c, border), p => inside.has(p))
  huge = Region.triangle(stretched(a, 5), stretched(b, 5), stretched(c, 5), border)
  expect_matches_scan(
    points.map(p => stretched(p, 5)),
    huge,
    p => inside.map(q => stretched(q, 5)).has(p),
  )
}

test "a polygon can reach the very ends of Int's range" {
  (least, most) = (Int.min_value(), Int.max_value())
  ends = [least, least + 1, 0, most - 1, most]
  points = ends.flat_map(x => ends.map(y => Point(x, y)))
  (a, b, c) = (Point(least, least), Point(most, least), Point(most, most))
  expect_matches_scan(points, Region.triangle(a, b, c, :closed), p => p.y <= p.x)
  expect_matches_scan(points, Region.triangle(a, b, c, :open), p => least < p.y < p.x < most)
}

// A line misses one quarter of each group, so those that it crosses at each depth are at most the
// Fibonacci numbers 1, 2, 3, 5 and so on. Eleven of them add up to 375, out of 2,047 divided
// groups.
test "no layout makes a half-plane open most of the groups" {
  layout = each(0..5)
  points = List.filled_by(2048, i => match layout {
    // A zigzag, where cuts along the axes would open them all.
    0 => Point(100 * i, 100 * i + i % 2)
    1 => Point(100 * i, 100 * i + i * i % 7)
    2 => Point(i, i * i)
    3 => Point(i % 32, i / 32)
    else => if i % 2 == 0 { Point(i, i) } else { Point(i, 2048 - i) }
  })

  index = Index<Int>.with_leaf_size(points.map(point => Item { point, value: 1 }), add, 1)
  for i in 0..100 {
    line = Line.through(points[i], points[2047 - 8 * i])
    for border in Border.all {
      expect index.count(Region.above(line, border)).work.opened_groups <= 375
    }
  }
}

test "many items at one point are taken at once" {
  index = Index<Int>.new(List.filled(1000, Item { point: Point(7, 7), value: 2 }), add)
  answer = index.total(Region.above(Line { a: 1, b: -1, c: 0 }, :closed))
  expect answer == Answer { count: 1000, total: 2000, work: Work { accepted_groups: 1 } }
}

test "a walk that's long enough to be shared among cores loses and repeats nothing" {
  var rng = random.new(1)
  points = List.filled_by(5000, _ => Point(rng.below(200), rng.below(200)))
  index = numbered(points, 1)
  group = Group.new(sites_of(points.map(point => Item { point, value: 1 }), add), 1, add)
  line = Line.through(Point(0, 20), Point(200, 170))
  for region in [Region.above(line, :closed), Region.hull_of(points[..30], :open)] {
    answer = index.total(region)
    expect_scan(points, answer.count, answer.total, point => region.has(point))
    tree = index.groups?.tree else panic("it has items")
    expect Walk.new(tree, Query.for_region(region)).is_worth_sharing(tree)

    var found = plain.Count {}
    search(group, region, edit found, _ => {})
    expect answer.work == found.work
  }

  Split { below, on, above, .. } = index.split(line)
  expect_scan(points, below.count, below.total, point => line.side(point) is :below)
  expect_scan(points, on.count, on.total, point => line.side(point) is :on)
  expect_scan(points, above.count, above.total, point => line.side(point) is :above)
}

test "sites that are numbered by Ints, as over 2^31 items are, give the same answers" {
  var rng = random.new(1)
  plot = each(Plot.all)
  var points = List.filled_by(each(1, 5, 700), _ => random_point(plot, edit rng))
  points.append(rng.sample(points, points.size / 5))
  (wide, narrow) = (numbered(points, usual_leaf_size, 0), numbered(points, usual_leaf_size))
  corners = List.filled_by(20, _ => random_point(plot, edit rng))
  region = Region.hull_of(corners, :closed)
  answer = wide.total(region)
  expect_scan(points, answer.count, answer.total, point => region.has(point))
  expect answer == narrow.total(region) and wide.size() == points.size

  line = Line.through(points[0], corners[0])
  expect wide.split(line) == narrow.split(line)
}

test "one large value isn't copied once for every group" {
  var items = List.filled_by(4000, i => Item<List<Int>> { point: Point(i, 0), value: [i] })
  items[0].value = List.filled(100_000, 0)
  allocated = sim.bytes_allocated(() => {
    expect Index<List<Int>>.with_leaf_size(items, joined, 4).size() == items.size
  })

  // It's in the totals of only the 11 groups above it, out of 2,047.
  expect allocated < 200 * 800_000
}

// Each sliver runs nearly along a row of points, and so along an edge of many groups' hulls.
test "thin polygons with far corners match a scan, over points at mixed scales" (seed: Int) {
  set_time_limit(120s)
  var rng = random.new(seed)
  points = List.filled_by(300, _ => {
    scale = 1 << (4 * rng.below(3))
    Point(scale * rng.between(-6, 6), scale * rng.between(-6, 6))
  })

  index = numbered(points, 2)
  for _ in 0..40 {
    (near, toward) = (points[rng.below(points.size)], points[rng.below(points.size)])
    steps = rng.between(1 << 20, 1 << rng.between(21, 50))
    [a, b, c] = [0, steps, rng.between(-1, 1) * steps].map(
      step => Point(
        near.x + step * (toward.x - near.x) + rng.between(-9, 9),
        near.y + step * (toward.y - near.y) + rng.between(-9, 9),
      )
    ) else panic("there are three corners")

    region = Region.triangle(a, b, c, Border.all[rng.below(2)]) catch _ { continue }
    answer = index.total(region)
    expect_scan(points, answer.count, answer.total, point => region.has(point))
  }
}

// The points of the index's own groups. A group that isn't divided has no halves.
data Nest { points: List<Point>, halves: List<Nest> }

fn nest_of(tree: Tree, group: Int) -> Nest {
  if group >= tree.forks.size {
    size = tree.forks[group / 2].sites.sizes[group % 2]
    return Nest { points: List.filled_by(size, site => tree.point(group, site)), halves: [] }
  }

  (first, second) = (nest_of(tree, 2 * group), nest_of(tree, 2 * group + 1))
  if first.points.is_empty() { return second }
  Nest { points: first.points + second.points, halves: [first, second] }
}

type Decision = accept | reject | open

fn model_work(nest: Nest, judge: fn([Point]) -> Decision) -> Work {
  match judge(nest.points) {
    :accept => Work { accepted_groups: 1 }
    :reject => Work { rejected_groups: 1 }
    :open => if nest.halves is [first, second] {
      both = sum_of_work(model_work(first, judge), model_work(second, judge))
      Work { ..both, opened_groups: both.opened_groups + 1 }
    } else {
      Work { opened_groups: 1, tested_points: nest.points.size }
    }
  }
}

fn expect_region_matches_model(index: Index<Int>, nest: Nest, region: Region, bounds: [Bound]) {
  inside = Set.of(nest.points.filter(point => bounds.all(bound => bound.allows(point))))
  work = model_work(nest, points => {
    if points.all(point => inside.has(point)) { return :accept }
    if points.any(point => inside.has(point)) or hull_meets(points, bounds) {
      :open
    } else {
      :reject
    }
  })

  expect index.count(region) == Count { count: inside.size, work }
}

// Borders go through the data's own points, so that some are always too close to call.
fn expect_matches_model(layout: Plot, size: Size, leaf_size: LeafSize, edit rng: random.Rng) {
  points = Set.of(List.filled_by(size, _ => random_point(layout, edit rng))).keys()
  index = Index<Int>.with_leaf_size(points.map(point => Item { point, value: 1 }), add, leaf_size)
  nest = nest_of(index.groups?.tree else panic("it has items"), 1)
  expect nest.points.sorted() == points.sorted()

  [p, q] = rng.sample(points, 2) else panic("two were drawn")
  (line, border) = (Line.through(p, q), Border.all[rng.below(2)])
  expect_region_matches_model(index, nest, Region.above(line, border), [left_of(p, q, border)])
  bound = left_of(p, q)
  expect index.split(line).work == model_work(nest, group => {
    sign = bound.sign_at(group[0])
    if group.all(point => bound.sign_at(point) == sign) { :accept } else { :open }
  })

  // The last polygon has a corner that's far from the points.
  far = Point(Int.wrap(rng.next()) >> rng.below(32), Int.wrap(rng.next()) >> rng.below(32))
  for corners in [rng.sample(points, 3), rng.sample(points, 12), [p, q, far].list()] {
    sides = hull_sides(corners).map(((from, to)) => (from, to, Border.all[rng.below(2)]))
    if sides.size < 3 { continue }
    region = Region.polygon_with_borders(sides.map(side => (side.0, side.2)))
    bounds = sides.map(side => left_of(side.0, side.1, side.2))
    expect_region_matches_model(index, nest, region, bounds)
  }
}

test "just the groups that a border crosses are opened, in any layout" (seed: Int) {
  set_time_limit(120s)
  var rng = random.new(seed)
  layout = Plot.all[rng.below(Plot.all.size)]
  expect_matches_model(layout, rng.between(50, 300), rng.between(1, 20), edit rng)
}

test "just the groups that a border crosses are opened, among thousands of points" {
  set_time_limit(120s)
  var rng = random.new(1)
  expect_matches_model(each(Plot.all), 4500, each(1, usual_leaf_size), edit rng)
}

// A shape on a small grid, as the models see it.
type Figure = path(List<Point>, Border) | convex(List<(Point, Point)>, Border)

fn random_figure(edit rng: random.Rng, reach: Int) -> Figure {
  (simple, border) =
    (model.random_simple_path(edit rng, rng.below(12), reach), Border.all[rng.below(2)])
  match rng.below(5) {
    0 => :convex(rng.sample(hull_sides(simple), 1), border)
    1 => :convex(hull_sides(simple), border)
    2 => :path(simple + random_points(edit rng, rng.between(1, 4), reach), border)
    else => :path(simple, border)
  }
}

fn Figure.shape(self, move: fn(Point) -> Point) -> Shape {
  match self {
    :path(path, border) => :lasso(Lasso.new(path.map(move), border))
    :convex([(p, q)], border) => :region(Region.above(Line.through(move(p), move(q)), border))
    :convex(sides, border) => :region(Region.polygon(sides.map(side => move(side.0)), border))
  }
}

// Whether it has all of the points' hull or none of it. A path that isn't simple may leave a hull
// that it meets undecided, so there the lasso is asked what it finds by itself.
fn Figure.verdict(self, points: [Point]) -> Bool? {
  match self {
    :convex(sides, border) => {
      bounds = sides.map(((p, q)) => left_of(p, q, border))
      if points.all(point => bounds.all(bound => bound.allows(point))) { return true }
      if hull_meets(points, bounds) { none } else { false }
    }
    :path(path, border) => {
      if model.meetings(path, points).is_empty() {
        return path_has(path, border, place_of(points[0]))
      }

      if model.is_simple(path) { return model.simple_verdict(path, border, points) }
      work = numbered(points, usual_leaf_size).count_lasso(Lasso.new(path, border)).work
      if work.opened_groups > 0 { none } else { work.accepted_groups > 0 }
    }
  }
}

// Tries every guess at what the undecided shapes hold.
fn settled_by(actions: [Action], verdicts: [Bool?]) -> Decision {
  outcomes = List.filled_by(1 << actions.size, guess => {
    var is_selected = false
    for at, action in actions {
      is_in = verdicts[at] else ((guess >> at) % 2 == 1)
      if action is :add and is_in { is_selected = true }
      if (action is :cut and is_in) or (action is :keep and not is_in) { is_selected = false }
    }

    is_selected
  })

  if not outcomes.has(false) { :accept } else if outcomes.has(true) { :open } else { :reject }
}

fn random_actions(count: Size, edit rng: random.Rng) -> List<Action> {
  List.filled_by(count, at => if at == 0 { Action.add } else { Action.all[rng.below(3)] })
}

fn selection_of(actions: [Action], shapes: [Shape]) -> Selection {
  var selection = Selection.new(shapes[0])
  for at in 1..shapes.size {
    selection = match actions[at] {
      :add => selection.add(shapes[at])
      :cut => selection.cut(shapes[at])
      :keep => selection.keep(shapes[at])
    }
  }

  selection
}

fn groups_in(index: Index<List<Int>>) -> Nest {
  nest_of(index.groups?.tree else panic("it has items"), 1)
}

test "a selection matches a scan, and opens just the groups that aren't settled" (seed: Int) {
  set_time_limit(120s)
  var rng = random.new(seed)
  reach = rng.between(2, 6)
  actions = random_actions(max(rng.between(-1, 5), 1), edit rng)
  figures = actions.map(_ => random_figure(edit rng, reach))
  grid = random_points(edit rng, rng.between(1, 60), reach)
  (is_row, leaf_size) = (rng.below(4) == 0, [1, 2, 3, 5, usual_leaf_size][rng.below(5)])
  scale = [1, 100_003, Int.max_value() / 8][rng.below(3)]
  points = grid.map(point => Point(scale * point.x, if is_row { scale } else { scale * point.y }))
  shapes = figures.map(figure => figure.shape(point => Point(scale * point.x, scale * point.y)))
  (index, selection) = (numbered(points, leaf_size), selection_of(actions, shapes))

  answer = index.total_selection(selection)
  expect_scan(points, answer.count, answer.total, point => {
    alone = [Point(point.x / scale, point.y / scale)]
    settled_by(actions, figures.map(figure => figure.verdict(alone))) is :accept
  })

  work = model_work(groups_in(index), group => {
    small = group.map(point => Point(point.x / scale, point.y / scale))
    settled_by(actions, figures.map(figure => figure.verdict(small)))
  })

  expect answer.work == work
  expect index.count_selection(selection) == Count { count: answer.count, work }
}

// Corners are mostly the data's own points, so that some are always too close to call.
fn random_path(points: [Point], size: Size, edit rng: random.Rng) -> List<Point> {
  far = Point(Int.wrap(rng.next()) >> rng.below(32), Int.wrap(rng.next()) >> rng.below(32))
  path = rng.sample(points, size) + [far]
  if rng.below(2) == 0 { path } else { path.sorted() }
}

// It uses no floats, and nothing that was found for a larger group.
fn exact_verdict(lasso: Lasso, points: [Point]) -> Bool? {
  local = LocalLasso.new(lasso, proof_only(points))
    .narrowed(points[0], legs_of(lasso), proof_only(points))
  is_inside(local.judge(Hull.around(points), proof_only(points)))
}

fn expect_lassos_match(layout: Plot, size: Size, leaf_size: LeafSize, edit rng: random.Rng) {
  var points = List.filled_by(size, _ => random_point(layout, edit rng))
  points.append(rng.sample(points, size / 10))
  index = numbered(points, leaf_size)
  actions = random_actions(rng.between(1, 3), edit rng)
  lassos = actions.map(_ => {
    Lasso.new(random_path(points, rng.between(8, 30), edit rng), Border.all[rng.below(2)])
  })

  selection = selection_of(actions, lassos.map(lasso => Shape.lasso(lasso)))
  answer = index.total_selection(selection)
  expect_scan(points, answer.count, answer.total, point => selection.has(point))
  expect answer.work == model_work(groups_in(index), group => {
    settled_by(actions, lassos.map(lasso => exact_verdict(lasso, group)))
  })

  // A region finds the same groups in a selection as it does alone.
  region = Region.hull_of(random_path(points, 5, edit rng), Border.all[rng.below(2)])
  (alone, selected) = (index.total(region), index.total_selection(Selection.new(:region(region))))
  expect_scan(points, selected.count, selected.total, point => region.has(point))
  expect selected.work == alone.work
}

test "floats change no lasso's answer or work, in any layout" (seed: Int) {
  set_time_limit(120s)
  var rng = random.new(seed)
  layout = Plot.all[rng.below(Plot.all.size)]
  expect_lassos_match(layout, rng.between(50, 300), rng.between(1, 20), edit rng)
}

test "floats change no lasso's answer or work, among thousands of points" {
  set_time_limit(120s)
  var rng = random.new(1)
  expect_lassos_match(each(Plot.all), each(515, 3000), usual_leaf_size, edit rng)
}

test "a lasso opens no group whose hull its path misses, in any layout" (seed: Int) {
  set_time_limit(120s)
  var rng = random.new(seed)
  layout = Plot.all[rng.below(Plot.all.size)]
  points = List.filled_by(60, _ => random_point(layout, edit rng))
  (index, path) = (numbered(points, 4), random_path(points, 4, edit rng))
  legs = legs_in(path).map(((from, to)) => segment_bounds(from, to))
  most = model_work(groups_in(index), group => {
    if legs.any(leg => hull_meets(group, leg)) { :open } else { :reject }
  })

  work = index.count_lasso(Lasso.new(path, Border.all[rng.below(2)])).work
  expect work.opened_groups <= most.opened_groups and work.tested_points <= most.tested_points
}

test "several cores can build on one selection and ask about it at once" {
  var rng = random.new(1)
  points = random_points(edit rng, 300, 50)
  index = numbered(points, 4)
  shapes = List.filled_by(16, _ => Shape.lasso(Lasso.new(rng.sample(points, 9), :closed)))
  first = Selection.new(shapes[0])
  answers = parallel.filled_by(shapes.size, at => index.total_selection(first.cut(shapes[at])))
  for at, answer in answers {
    expect_scan(points, answer.count, answer.total, p => shapes[0].has(p) and not shapes[at].has(p))
  }
}

fn score_of(point: Point, a: Coefficient, b: Coefficient) -> Integer {
  Integer.from_i128(a).mul_int(point.x).add(Integer.from_i128(b).mul_int(point.y))
}

// The model sorts every item's score, in big integers.
fn expect_tops_match(
  points: [Point],
  leaf_size: LeafSize,
  a: Coefficient,
  b: Coefficient,
  ks: [Int],
) {
  index = numbered(points, leaf_size)
  var scores = points.map(point => score_of(point, a, b))
  scores.sort_with((first, second) => first.compare(second) > 0)
  for k in ks {
    if k < 1 or points.is_empty() {
      expect index.top(a, b, k) fails :nothing_to_take
      continue
    }

    wanted = min(k, points.size)
    cutoff = scores[wanted - 1]
    if cutoff.abs().compare(Integer.from_i128(i128.max_value())) > 0 {
      expect index.top(a, b, k) fails :too_large
      continue
    }

    top = index.top(a, b, k)
    signs = Map.of(points, point => (point, score_of(point, a, b).compare(cutoff)))
    expect Integer.from_i128(top.cutoff) == cutoff
    expect top.region == Region.above(Line { a, b, c: top.cutoff }, :closed)
    expect_scan(points, top.count, top.total, point => signs[point] >= 0)
    expect_top_work(top.work, top.count > wanted, groups_in(index), signs)
  }
}

// `signs` says how each point's score compares with the cutoff.
fn expect_top_work(work: Work, has_ties: Bool, nest: Nest, signs: Map<Point, Int>) {
  totaling = model_work(nest, group => {
    taken = group.count(point => signs[point] >= 0)
    if taken == group.size { :accept } else if taken == 0 { :reject } else { :open }
  })

  expect work.accepted_groups == totaling.accepted_groups
  expect work.rejected_groups == totaling.rejected_groups
  (opened, tested) =
    (work.opened_groups - totaling.opened_groups, work.tested_points - totaling.tested_points)
  if not has_ties {
    // The search opens just the groups that the half-plane's border crosses, as totaling does.
    expect (opened, tested) == (totaling.opened_groups, totaling.tested_points)
    return
  }

  most = model_work(nest, group => {
    sides = group.map(point => signs[point])
    if sides.all(side => side == sides[0]) { :reject } else { :open }
  })

  expect 0 <= opened <= most.opened_groups and 0 <= tested <= most.tested_points
}

test "the top k matches a sort, for every k on a small grid" (
  pairs: List<(Small, Small)>,
  a: Small,
  b: Small,
) {
  ks = List.filled_by(pairs.size + 2, k => k)
  for leaf_size in [1, 3, usual_leaf_size] {
    expect_tops_match(points_of(pairs), leaf_size, a, b, ks)
  }
}

test "the top k matches a sort, with any points and weights" (
  points: List<Point>,
  a: Coefficient,
  b: Coefficient,
  k: Int,
) {
  expect_tops_match(points, 2, a, b, [k] + List.filled_by(points.size, at => at + 1))
}

// The last weights tie two of the points, and in a sliver they run along it.
fn expect_tops_match_in(layout: Plot, size: Size, leaf_size: LeafSize, edit rng: random.Rng) {
  var points = List.filled_by(size, _ => random_point(layout, edit rng))
  points.append(rng.sample(points, size / 10))
  points.append(List.filled(rng.below(40), points[0]))
  along = lines.joining(points[0], points[size - 1])
  small = (Coefficient(rng.between(-2, 2)), Coefficient(rng.between(-2, 2)))
  large = (Coefficient(rng.next()), -Coefficient(rng.next()))
  for (a, b) in [small, large, (along.a, along.b)] {
    ks = List.filled_by(4, _ => rng.between(1, points.size)) + [1, points.size - 1, points.size]
    expect_tops_match(points, leaf_size, a, b, ks)
  }
}

test "the top k matches a sort, and opens no settled group, in any layout" (seed: Int) {
  set_time_limit(120s)
  var rng = random.new(seed)
  layout = Plot.all[rng.below(Plot.all.size)]
  expect_tops_match_in(layout, rng.between(50, 300), rng.between(1, 20), edit rng)
}

test "the top k matches a sort, and opens no settled group, among thousands of points" {
  set_time_limit(120s)
  var rng = random.new(1)
  expect_tops_match_in(each(Plot.all), each(515, 3000), usual_leaf_size, edit rng)
}

// With this function and values of 0, a total is the most times that any of its items' values was
// gone over. It's the one function here whose result depends on grouping.
fn one_more_pass(a: Int, b: Int) -> Int { max(a, b) + 1 }

// Any share of the items may be crowded onto a few of the points.
fn random_crowds(edit rng: random.Rng) -> List<Point> {
  (layout, size) = (Plot.all[rng.below(Plot.all.size)], rng.between(2, 1 << rng.between(2, 11)))
  var points = List.filled_by(size, _ => random_point(layout, edit rng))
  crowded = rng.sample(points, rng.between(1, min(size, 30)))
  points.append(
    List.filled_by(rng.below(1 << rng.below(13)), _ => crowded[rng.below(crowded.size)])
  )
  rng.shuffle(edit points)
  points
}

fn counting_passes(points: [Point], edit rng: random.Rng) -> Index<Int> {
  items = points.map(point => Item { point, value: 0 })
  Index<Int>.with_leaf_size(items, one_more_pass, [1, 5, usual_leaf_size][rng.below(3)])
}

fn log_of(size: Size) -> Int { u64(size).bit_width() }

test "a build goes over no item's value more than 3 log n times" (seed: Int) {
  set_time_limit(120s)
  var rng = random.new(seed)
  points = random_crowds(edit rng)
  all = counting_passes(points, edit rng).total(Region.above(Line { a: 0, b: 0, c: 0 }, :closed))
  expect all.count == points.size
  expect all.total is some(passes) and passes <= 3 * log_of(points.size)
}

// A total has the passes of the build too.
test "a build and a query go over no item's value more than 6 log n times" (seed: Int) {
  set_time_limit(120s)
  var rng = random.new(seed)
  points = random_crowds(edit rng)
  (index, border) = (counting_passes(points, edit rng), Border.all[rng.below(2)])
  path = random_path(points, min(points.size, 20), edit rng)
  line = lines.joining(path[0], path[1])
  Split { below, on, above, .. } = index.split(line)
  var totals = [below.total, on.total, above.total].list()
  totals.push(index.top(rng.between(-9, 9), 5, rng.between(1, points.size)).total)

  lasso = Lasso.new(path, border) catch _ { return }
  region = Region.hull_of(path, border)
  totals.push(index.total(region).total)
  totals.push(index.total_lasso(lasso).total)
  totals.push(index.total_selection(Selection.new(:region(region)).cut(:lasso(lasso))).total)
  for total in totals { expect (total else 0) <= 6 * log_of(points.size) }
}

test "every walk opens a leaf that came a level early just once" {
  index = Index<Int>.new(List.filled_by(129, i => Item { point: Point(i, 0), value: i }), add)
  region = Region.above(Line { a: 1, b: 0, c: 10 }, :closed)
  lasso = Lasso.new([Point(10, -1), Point(200, -1), Point(200, 1), Point(10, 1)], :closed)
  work = Work { accepted_groups: 1, opened_groups: 2, tested_points: 64 }
  answer = Answer<Int> { count: 119, total: 8211, work }
  expect index.total(region) == answer
  expect index.total_selection(Selection.new(:region(region))) == answer
  expect index.total_lasso(lasso) == answer

  both_passes = Work { accepted_groups: 1, opened_groups: 4, tested_points: 128 }
  expect index.top(1, 0, 119)
    == Top { cutoff: 10, region, count: 119, total: 8211, work: both_passes }
}
