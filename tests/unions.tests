// Values that cost as much to combine as they're large. bench/unions.stet times the same shapes on
// a million items.

import sim

import ../slant { Index, Item, Lasso, Line, Point, Region, Selection }

type Ids = Set<Int>
type Union = into_new | into_second | into_first

fn unite(take a: Ids, b: Ids, union: Union) -> Ids {
  match union {
    :into_new => {
      var all = Ids()
      all.add_all(a)
      all.add_all(b)
      all
    }
    :into_second => b.union(a)
    :into_first => a.union(b)
  }
}

fn merged(a: List<Int>, b: List<Int>) -> List<Int> { (a + b).sorted() }

const item_count = 10_000

fn on_ratings(id: Int) -> Point { Point(id % 5, id / 5 % 5) }

// The first `crowd` items are at (0, 0).
fn on_grid(id: Int, crowd: Int = 0) -> Point {
  if id < crowd { Point(0, 0) } else { Point(id % 100, id / 100) }
}

fn sets_at(point_of: fn(Int) -> Point, union: Union) -> Index<Ids> {
  items = List.filled_by(item_count, id => Item { point: point_of(id), value: Set.of([id]) })
  Index<Ids>.new(items, unite(_, _, union))
}

fn lists_at(point_of: fn(Int) -> Point) -> Index<List<Int>> {
  items = List.filled_by(item_count, id => Item<List<Int>> { point: point_of(id), value: [id] })
  Index<List<Int>>.new(items, merged)
}

// A function that copies its values allocates as much as it goes over, and that's steadier than
// time.
fn cost_of<T: Owned, E>(work: fn() -> T fails E) -> Int {
  sim.bytes_allocated(() => { _ = work() })
}

fn ids_where(is_wanted: fn(Int) -> Bool) -> List<Int> {
  List.filled_by(item_count, id => id).filter(is_wanted)
}

fn origin() -> Region { Region.below(Line { a: 1, b: 1, c: 0 }, :closed) }

test "sets on ratings cost about as much to build as on distinct points" {
  union = each(Union.all)
  answer = sets_at(on_ratings, union).total(Region.above(Line { a: 2, b: -3, c: 0 }, :closed))
  expect answer.count == 4000
  expect answer.total == Set.of(ids_where(id => 2 * (id % 5) >= 3 * (id / 5 % 5)))

  distinct = cost_of(() => sets_at(id => on_grid(id), union))
  expect cost_of(() => sets_at(on_ratings, union)) < 2 * distinct
}

test "sets with one crowded point cost about as much to build as on distinct points" {
  union = each(Union.all)
  answer = sets_at(id => on_grid(id, 2000), union).total(origin())
  expect answer.count == 2000 and answer.total == Set.of(ids_where(id => id < 2000))

  distinct = cost_of(() => sets_at(id => on_grid(id), union))
  expect cost_of(() => sets_at(id => on_grid(id, 2000), union)) < 2 * distinct
}

test "sorted lists with one crowded point cost about as much to build as on distinct points" {
  expect lists_at(id => on_grid(id, 3000)).total(origin()).total == ids_where(id => id < 3000)

  distinct = cost_of(() => lists_at(id => on_grid(id)))
  expect cost_of(() => lists_at(id => on_grid(id, 3000))) < 2 * distinct
}

// A border has to cross many groups for their order to matter, so totals take a larger grid.
const side = 250

fn at(id: Int) -> Point { Point(id % side, id / side) }

fn large_grid(union: Union) -> Index<Ids> {
  items = List.filled_by(side * side, id => Item { point: at(id), value: Set.of([id]) })
  Index<Ids>.new(items, unite(_, _, union))
}

fn scan(has: fn(Point) -> Bool) -> Ids {
  var ids = Ids()
  for id in 0..side * side {
    if has(at(id)) { ids.add(id) }
  }

  ids
}

// The limit is 2 log n scans.
fn expect_cheap<E>(has: fn(Point) -> Bool, total: fn() -> Ids? fails E) {
  expect total() == scan(has)
  expect cost_of(() => total()) < 32 * cost_of(() => scan(has))
}

test "sets cost about log n scans to total, for a lasso or a selection" {
  index = large_grid(each(Union.all))
  path = [Point(0, 0), Point(249, 5), Point(100, 125), Point(245, 249), Point(2, 237)]
  lasso = Lasso.new(path, :closed)
  expect_cheap(point => lasso.has(point), () => index.total_lasso(lasso).total)

  left = Region.below(Line { a: 1, b: 0, c: 50 }, :open)
  rest = Selection.new(:lasso(lasso)).cut(:region(left))
  expect_cheap(point => rest.has(point), () => index.total_selection(rest).total)
}

test "sets cost about log n scans to total, for a half-plane, a split or the top k" {
  (index, line) = (large_grid(each(Union.all)), Line { a: 2, b: -3, c: -125 })
  region = Region.above(line, :closed)
  expect_cheap(point => region.has(point), () => index.total(region).total)
  expect_cheap(point => not region.has(point), () => index.split(line).below.total)

  k = index.count(region).count
  expect_cheap(point => region.has(point), () => index.top(2, -3, k).total)
}
