// What combining costs, where values cost as much to combine as they're large. bench/unions.stet
// times the same shapes on a million items.

import random
import sim

import ../bench/ids { Ids, Union, merged, on_grid, on_ratings, origin, unite }
import ../geometry/line { joining }
import ../slant {
  Border, Index, Item, Lasso, Line, Point, Region, Selection, Split, index_with_leaves,
}
import ../tree/layout { usual_leaf_size }
import ./support/indexes { joined }
import ./support/layouts { Plot, random_path, random_point }

const side = 100
const item_count = side * side

fn sets_at(point_of: fn(Int) -> Point, union: Union) -> Index<Ids> {
  items = List.filled_by(item_count, id => Item { point: point_of(id), value: Set.of([id]) })
  Index<Ids>.new(items, unite(_, _, union))
}

fn lists_at(point_of: fn(Int) -> Point) -> Index<List<Int>> {
  items = List.filled_by(item_count, id => Item<List<Int>> { point: point_of(id), value: [id] })
  Index<List<Int>>.new(items, merged)
}

// A function that copies its values allocates as much as it goes over, and that's steadier than
// time.
fn cost_of<T: Owned, E>(work: fn() -> T fails E) -> Int {
  sim.bytes_allocated(() => { _ = work() })
}

fn ids_where(is_wanted: fn(Int) -> Bool) -> List<Int> {
  List.filled_by(item_count, id => id).filter(is_wanted)
}

test "sets on ratings cost about as much to build as on distinct points" {
  union = each(Union.all)
  answer = sets_at(on_ratings, union).total(Region.above(Line { a: 2, b: -3, c: 0 }, :closed))
  expect answer.count == 4000
  expect answer.total == Set.of(ids_where(id => 2 * (id % 5) >= 3 * (id / 5 % 5)))

  distinct = cost_of(() => sets_at(id => on_grid(id, side), union))
  expect cost_of(() => sets_at(on_ratings, union)) < 2 * distinct
}

test "sets with one crowded point cost about as much to build as on distinct points" {
  union = each(Union.all)
  answer = sets_at(id => on_grid(id, side, 2000), union).total(origin())
  expect answer.count == 2000 and answer.total == Set.of(ids_where(id => id < 2000))

  distinct = cost_of(() => sets_at(id => on_grid(id, side), union))
  expect cost_of(() => sets_at(id => on_grid(id, side, 2000), union)) < 2 * distinct
}

test "sorted lists with one crowded point cost about as much to build as on distinct points" {
  expect lists_at(id => on_grid(id, side, 3000)).total(origin()).total == ids_where(id => id < 3000)

  distinct = cost_of(() => lists_at(id => on_grid(id, side)))
  expect cost_of(() => lists_at(id => on_grid(id, side, 3000))) < 2 * distinct
}

// A border has to cross many groups for their order to matter, so totals take a larger grid.
const large_side = 250

fn large_grid(union: Union) -> Index<Ids> {
  items = List.filled_by(large_side * large_side, id => Item {
    point: on_grid(id, large_side),
    value: Set.of([id]),
  })

  Index<Ids>.new(items, unite(_, _, union))
}

fn scan(has: fn(Point) -> Bool) -> Ids {
  var ids = Ids()
  for id in 0..large_side * large_side {
    if has(on_grid(id, large_side)) { ids.add(id) }
  }

  ids
}

// The limit is 2 log n scans.
fn expect_cheap<E>(has: fn(Point) -> Bool, total: fn() -> Ids? fails E) {
  expect total() == scan(has)
  expect cost_of(() => total()) < 32 * cost_of(() => scan(has))
}

test "sets cost about log n scans to total, for a lasso or a selection" {
  index = large_grid(each(Union.all))
  path = [Point(0, 0), Point(249, 5), Point(100, 125), Point(245, 249), Point(2, 237)]
  lasso = Lasso.new(path, :closed)
  expect_cheap(point => lasso.has(point), () => index.total_lasso(lasso).total)

  left = Region.below(Line { a: 1, b: 0, c: 50 }, :open)
  rest = Selection.new(:lasso(lasso)).cut(:region(left))
  expect_cheap(point => rest.has(point), () => index.total_selection(rest).total)
}

test "sets cost about log n scans to total, for a half-plane, a split or the top k" {
  (index, line) = (large_grid(each(Union.all)), Line { a: 2, b: -3, c: -125 })
  region = Region.above(line, :closed)
  expect_cheap(point => region.has(point), () => index.total(region).total)
  expect_cheap(point => not region.has(point), () => index.split(line).below.total)

  k = index.count(region).count
  expect_cheap(point => region.has(point), () => index.top(2, -3, k).total)
}

test "one large value isn't copied once for every group" {
  var items = List.filled_by(4000, i => Item<List<Int>> { point: Point(i, 0), value: [i] })
  items[0].value = List.filled(100_000, 0)
  allocated = sim.bytes_allocated(() => {
    expect index_with_leaves<List<Int>>(items, joined, 4).size() == items.size
  })

  // It's in the totals of only the 11 groups above it, out of 2,047.
  expect allocated < 200 * 800_000
}

// With this function and values of 0, a total is the most times that any of its items' values was
// gone over. It's the one function here whose result depends on grouping.
fn one_more_pass(a: Int, b: Int) -> Int { max(a, b) + 1 }

// Any share of the items may be crowded onto a few of the points.
fn random_crowds(edit rng: random.Rng) -> List<Point> {
  (layout, size) = (Plot.all[rng.below(Plot.all.size)], rng.between(2, 1 << rng.between(2, 11)))
  var points = List.filled_by(size, _ => random_point(layout, edit rng))
  crowded = rng.sample(points, rng.between(1, min(size, 30)))
  points.append(
    List.filled_by(rng.below(1 << rng.below(13)), _ => crowded[rng.below(crowded.size)])
  )
  rng.shuffle(edit points)
  points
}

fn counting_passes(points: [Point], edit rng: random.Rng) -> Index<Int> {
  items = points.map(point => Item { point, value: 0 })
  index_with_leaves<Int>(items, one_more_pass, [1, 5, usual_leaf_size][rng.below(3)])
}

fn log_of(size: Size) -> Int { u64(size).bit_width() }

test "a build goes over no item's value more than 3 log n times" (seed: Int) {
  set_time_limit(120s)
  var rng = random.new(seed)
  points = random_crowds(edit rng)
  all = counting_passes(points, edit rng).total(Region.above(Line { a: 0, b: 0, c: 0 }, :closed))
  expect all.count == points.size
  expect all.total is some(passes) and passes <= 3 * log_of(points.size)
}

// A total has the passes of the build too.
test "a build and a query go over no item's value more than 6 log n times" (seed: Int) {
  set_time_limit(120s)
  var rng = random.new(seed)
  points = random_crowds(edit rng)
  (index, border) = (counting_passes(points, edit rng), Border.all[rng.below(2)])
  path = random_path(points, min(points.size, 20), edit rng)
  line = joining(path[0], path[1])
  Split { below, on, above, .. } = index.split(line)
  var totals = [below.total, on.total, above.total].list()
  totals.push(index.top(rng.between(-9, 9), 5, rng.between(1, points.size)).total)

  lasso = Lasso.new(path, border) catch _ { return }
  region = Region.hull_of(path, border)
  totals.push(index.total(region).total)
  totals.push(index.total_lasso(lasso).total)
  totals.push(index.total_selection(Selection.new(:region(region)).cut(:lasso(lasso))).total)
  for total in totals { expect (total else 0) <= 6 * log_of(points.size) }
}
