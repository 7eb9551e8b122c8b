// The rules that span building an index and querying it, stated in plain arithmetic on the caller's
// own items. This file is only here for its proofs, and users can't import it.

import ./slant { Border, Index, Item, Line, Region, Split }

fn add(a: Int, b: Int) -> Int { a + b }

pub fn count_in(items: [Item<Int>], region: Region) -> Int {
  claim result == items.count(item => region.has(item.point))

  Index<Int>.new(items, add).count(region).count
}

pub fn count_above(items: [Item<Int>], line: Line, border: Border) -> Int {
  claim result == match border {
    :open => items.count(item => line.a * item.point.x + line.b * item.point.y > line.c)
    :closed => items.count(item => line.a * item.point.x + line.b * item.point.y >= line.c)
  }

  Index<Int>.new(items, add).total(Region.above(line, border)).count
}

pub fn split_by(items: [Item<Int>], line: Line) -> Split<Int> {
  // No item is lost, and none is counted twice.
  claim result.below.count + result.on.count + result.above.count == items.size

  Index<Int>.new(items, add).split(line)
}
