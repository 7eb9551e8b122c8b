// A frozen index that counts or combines the points inside half-planes, triangles and convex
// polygons, taking whole groups of points at once where it can.

pub module

import parallel

import ./geometry/half_plane
import ./geometry/line as lines
import ./geometry/outline
import ./geometry/region as regions
import ./tree/layout { Layout, LeafSize }
import ./tree/order { put_in_order }
import ./tree/query { Query }
import ./tree/sites { Id, find_sites }
import ./tree/totals { Totals }
import ./tree/tree { Tree }
import ./tree/walk as walks { Walk, part_count, sum_of_work }

pub type Point = lines.Point
pub type Line = lines.Line
pub type Coefficient = lines.Coefficient
pub type Offset = lines.Offset
pub type Side = lines.Side
pub type SamePoint = lines.SamePoint
pub type Border = half_plane.Border
pub type Region = regions.Region
pub type BadPolygon = outline.BadPolygon
pub type Item<T: Owned + Copy> = sites.Item<T>
pub type Work = walks.Work

pub data Count { count: Int = 0, work: Work = Work {} }

// `total` is none if there are no items to combine.
pub data Answer<T: Owned + Copy> { count: Int, total: T?, work: Work }

// The items on one side of a line, or on the line itself.
pub data Tally<T: Owned + Copy> { count: Int, total: T? }

pub data Split<T: Owned + Copy> { below: Tally<T>, on: Tally<T>, above: Tally<T>, work: Work }

// Below about this size, testing a group's points is quicker than testing its halves' hulls.
const usual_leaf_size = 64

// There are at most half as many shared sites as items, so a u32 can number them all up to here.
const most_narrow_items = 1 << 31

pub type Index<T: Owned + Copy> {
  groups: Groups<T>?,  // This is none if there are no items.
}

type Groups<T: Owned + Copy> { tree: Tree, totals: Totals<T> }

// Builds an index, which never changes afterward. `combine` is a named function whose result
// doesn't depend on how values are ordered or grouped, such as a sum, a maximum or a union.
pub fn Index.new(items: [Item<T>], take combine: fn(take T, T) -> T) -> Index<T> {
  tested claim is_permutation(result.points(), items.map(item => item.point))

  Index.with_leaf_size(items, combine, usual_leaf_size)
}

fn Index.with_leaf_size(
  items: [Item<T>],
  take combine: fn(take T, T) -> T,
  leaf_size: LeafSize,
  narrow_limit: Size = most_narrow_items,
) -> Index<T> {
  tested claim is_permutation(result.points(), items.map(item => item.point))

  if items.is_empty() { return Index { groups: none } }
  if items.size <= narrow_limit {
    return Index { groups: group<T, u32>(items, combine, leaf_size) }
  }

  Index { groups: group<T, Int>(items, combine, leaf_size) }
}

fn group<T: Owned + Copy, I: Id>(
  items: [Item<T>],
  take combine: fn(take T, T) -> T,
  leaf_size: LeafSize,
) -> Groups<T> {
  (found, unordered) = find_sites<T, I>(items, combine)
  var ids = unordered
  put_in_order(edit ids, leaf_size, id => found.point(id.number()))
  layout = Layout.new(ids.size, leaf_size)
  values = parallel.filled_by(ids.size, at => found.total(found.number_at(ids, at)))
  tree = Tree.new(layout, found, edit ids)
  Groups { tree, totals: Totals.new(layout, combine, values) }
}

// The number of items.
pub fn Index.size(self) -> Int {
  if @groups is some(groups) { groups.tree.count_of(1) } else { 0 }
}

// Counts the items in a region, without combining their values.
pub fn Index.count(self, region: Region) -> Count {
  found = @search(Query.new(region, false), false)
  Count { count: found.above.count, work: found.work }
}

// Counts the items in a region, and combines their values.
pub fn Index.total(self, region: Region) -> Answer<T> {
  Split { above, work, .. } = take @search(Query.new(region, false), true)
  Answer { count: above.count, total: above.total, work }
}

// Counts and combines the items below a line, on it and above it. Every group that isn't opened
// goes to one of the three, so none is rejected.
pub fn Index.split(self, line: Line) -> Split<T> {
  region = Region.above(line, :open)
  var sides = @search(Query.new(region, true), true)
  sides.below.count = @size() - sides.on.count - sides.above.count
  sides
}

// A region's items are found as `above`. Those below are never counted.
fn Index.search(self, query: Query, wants_totals: Bool) -> Split<T> {
  nothing = Tally<T> { count: 0, total: none }
  var whole = Split { below: nothing, on: nothing, above: nothing, work: Work {} }
  groups = @groups else return whole
  (tree, totals) = (groups.tree, groups.totals)
  walk = Walk.new(tree, query)
  if not walk.is_worth_sharing(tree) { return groups.finish(walk, query, wants_totals) }
  parts = parallel.filled_by(part_count, number => {
    groups.finish(walk.part(number, tree, query), query, wants_totals)
  })

  for part in parts {
    add_tally(edit whole.below, part.below, totals)
    add_tally(edit whole.on, part.on, totals)
    add_tally(edit whole.above, part.above, totals)
    whole.work = sum_of_work(whole.work, part.work)
  }

  whole
}

fn Groups.finish(self, take walk: Walk, query: Query, wants_totals: Bool) -> Split<T> {
  walk.finish(@tree, query)
  Split {
    below: Tally { count: 0, total: @totals.of(walk.below) },
    on: Tally { count: walk.on.count(@tree), total: @totals.of(walk.on) },
    above: Tally {
      count: walk.above.count(@tree),
      total: if wants_totals { @totals.of(walk.above) } else { none },
    },
    work: walk.work(),
  }
}

fn add_tally<T: Owned + Copy>(edit whole: Tally<T>, part: Tally<T>, totals: Totals<T>) {
  whole.count += part.count
  if part.total is some(total) { totals.add(edit whole.total, total) }
}

// The point of each item, in no particular order. Only claims can use this.
pub spec fn Index.points(self) -> [Point] {
  if @groups is some(groups) { groups.tree.points() } else { [] }
}
