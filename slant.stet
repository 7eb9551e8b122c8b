// A frozen index that counts or combines the points inside half-planes, triangles and convex
// polygons, taking whole groups of points at once where it can.

pub module

import ./geometry/half_plane
import ./geometry/line as lines
import ./geometry/outline
import ./geometry/region as regions
import ./tree/group { Group, LeafSize, points_in }
import ./tree/search as searches { search }
import ./tree/site { sites_of }
import ./tree/split { BySide, share_out }

pub type Point = lines.Point
pub type Line = lines.Line
pub type Coefficient = lines.Coefficient
pub type Offset = lines.Offset
pub type Side = lines.Side
pub type SamePoint = lines.SamePoint
pub type Border = half_plane.Border
pub type Region = regions.Region
pub type BadPolygon = outline.BadPolygon
pub type Item<T: Owned + Copy> = site.Item<T>
pub type Work = searches.Work
pub type Count = searches.Count

// `total` is none if there are no items to combine.
pub data Answer<T: Owned + Copy> { count: Int, total: T?, work: Work }

// The items on one side of a line, or on the line itself.
pub data Tally<T: Owned + Copy> { count: Int, total: T? }

pub data Split<T: Owned + Copy> { below: Tally<T>, on: Tally<T>, above: Tally<T>, work: Work }

// Below about this size, testing a group's points is quicker than testing its halves' hulls.
const usual_leaf_size = 64

pub type Index<T: Owned + Copy> {
  root: Group<T>?,  // This is none if there are no items.
  combine: fn(take T, T) -> T,
}

// Builds an index, which never changes afterward. `combine` is a named function whose result
// doesn't depend on how values are ordered or grouped, such as a sum, a maximum or a union.
pub fn Index.new(take items: List<Item<T>>, take combine: fn(take T, T) -> T) -> Index<T> {
  claim is_permutation(result.points(), (old items).map(item => item.point))

  Index.with_leaf_size(items, combine, usual_leaf_size)
}

fn Index.with_leaf_size(
  take items: List<Item<T>>,
  take combine: fn(take T, T) -> T,
  leaf_size: LeafSize,
) -> Index<T> {
  claim is_permutation(result.points(), (old items).map(item => item.point))

  sites = sites_of(items, combine)
  if sites.is_empty() { return Index { root: none, combine } }
  Index { root: Group.new(sites, leaf_size, combine), combine }
}

// The number of items.
pub fn Index.size(self) -> Int {
  claim result == @points().size

  if @root is some(root) { root.count } else { 0 }
}

// Counts the items in a region, without combining their values.
pub fn Index.count(self, region: Region) -> Count {
  claim result.count == @points().count(point => region.has(point))

  var found = Count {}
  if @root is some(root) {
    search(root, region, edit found, _ => {})
  }

  found
}

// Counts the items in a region, and combines their values.
pub fn Index.total(self, region: Region) -> Answer<T> {
  claim result.count == @points().count(point => region.has(point))

  var found = Count {}, total: T? = none
  if @root is some(root) {
    search(root, region, edit found, part => @add(edit total, part))
  }

  Answer { count: found.count, total, work: found.work }
}

// Counts and combines the items below a line, on it and above it. Every group that isn't opened
// goes to one of the three, so none is rejected.
pub fn Index.split(self, line: Line) -> Split<T> {
  claim result.below.count == @points().count(point => line.height(point) < 0)
  claim result.on.count == @points().count(point => line.height(point) == 0)
  claim result.above.count == @points().count(point => line.height(point) > 0)

  var counts = BySide<Int> { below: 0, on: 0, above: 0 }, work = Work {}
  var totals = BySide<T?> { below: none, on: none, above: none }
  if @root is some(root) {
    share_out(root, line, edit counts, edit work, (side, part) => @add(edit totals.at(side), part))
  }

  Split {
    below: Tally { count: counts.below, total: totals.below },
    on: Tally { count: counts.on, total: totals.on },
    above: Tally { count: counts.above, total: totals.above },
    work,
  }
}

fn Index.add(self, edit total: T?, part: T) {
  total = if total.take() is some(so_far) { @combine(so_far, part) } else { part }
}

// The point of each item, in no particular order. Only claims can use this.
pub spec fn Index.points(self) -> [Point] {
  if @root is some(root) { points_in(root.parts) } else { [] }
}
