// The rules that span building an index and querying it, stated in plain arithmetic on the caller's
// own items. This file is only here for its claims, and users can't import it.

import ./slant { Border, Index, Item, Line, Point, Region, Split }

fn larger(a: Int, b: Int) -> Int { max(a, b) }

pub fn size_of(items: [Item<Int>]) -> Int {
  tested claim result == items.size

  Index<Int>.new(items, larger).size()
}

// Returns the region, and how many items `count` and `total` find in it.
pub fn count_in(items: [Item<Int>], lasso: [Point], border: Border) -> (Region, Int, Int) {
  tested claim if succeeds {
    result.1 == items.count(item => result.0.has(item.point)) and result.2 == result.1
  }

  (index, region) = (Index<Int>.new(items, larger), Region.hull_of(lasso, border))
  (region, index.count(region).count, index.total(region).count)
}

pub fn count_above(items: [Item<Int>], line: Line, border: Border) -> Int {
  tested claim result == match border {
    :open => items.count(item => line.a * item.point.x + line.b * item.point.y > line.c)
    :closed => items.count(item => line.a * item.point.x + line.b * item.point.y >= line.c)
  }

  Index<Int>.new(items, larger).total(Region.above(line, border)).count
}

pub fn split_by(items: [Item<Int>], line: Line) -> Split<Int> {
  // No item is lost, and none is counted twice.
  tested claim result.below.count + result.on.count + result.above.count == items.size
  tested claim result.below.count == items.count(item => line.height(item.point) < 0)
  tested claim result.on.count == items.count(item => line.height(item.point) == 0)
  tested claim result.above.count == items.count(item => line.height(item.point) > 0)

  Index<Int>.new(items, larger).split(line)
}
