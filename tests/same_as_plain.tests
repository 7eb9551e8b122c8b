// Compares the index with the plain version, on layouts that are large enough for its fast paths.
// Both build the same groups, so even the work has to match.

import random

import ../plain/group { Group }
import ../plain/search { Count, search }
import ../plain/site { sites_of }
import ../plain/split { BySide, share_out }
import ../slant { Border, Index, Item, Line, Point, Region, Work }
import ./support/indexes { add }
import ./support/layouts { Plot, random_point }

fn expect_same_region(index: Index<Int>, plain: Group<Int>, region: Region) {
  var found = Count {}, total = 0
  search(plain, region, edit found, part => total += part)
  (answer, counted) = (index.total(region), index.count(region))
  expect (answer.count, answer.total else 0, answer.work) == (found.count, total, found.work)
  expect (counted.count, counted.work) == (found.count, found.work)
}

fn expect_same_split(index: Index<Int>, plain: Group<Int>, line: Line) {
  var counts = BySide<Int> { below: 0, on: 0, above: 0 }, work = Work {}
  var totals = BySide<Int> { below: 0, on: 0, above: 0 }
  share_out(plain, line, edit counts, edit work, (side, part) => totals.at(side) += part)
  sides = index.split(line)
  expect (sides.below.count, sides.below.total else 0) == (counts.below, totals.below)
  expect (sides.on.count, sides.on.total else 0) == (counts.on, totals.on)
  expect (sides.above.count, sides.above.total else 0) == (counts.above, totals.above)
  expect sides.work == work
}

// Borders go through the data's own points, so that some are always too close to call.
fn expect_same(layout: Plot, size: Size, edit rng: random.Rng) {
  var items =
    List.filled_by(size, i => Item { point: random_point(layout, edit rng), value: i + 1 })
  items.append(rng.sample(items, size / 50))
  (index, plain) = (Index<Int>.new(items, add), Group.new(sites_of(items, add), 64, add))
  for corners in [2, 2, 3, 3, 3, 6, 40] {
    points = List.filled_by(corners, _ => items[rng.below(items.size)].point)
    border = Border.all[rng.below(2)]
    if corners > 2 {
      region = Region.hull_of(points, border) catch _ { continue }
      expect_same_region(index, plain, region)
    } else if points[0] != points[1] {
      expect_same_region(index, plain, Region.above(Line.through(points[0], points[1]), border))
      expect_same_split(index, plain, Line.through(points[0], points[1]))
    }
  }
}

test "answers and work match the plain version's, however the points lie" (seed: Int) {
  set_time_limit(120s)
  var rng = random.new(seed)
  for layout in Plot.all { expect_same(layout, rng.between(100, 1500), edit rng) }
}

test "a polygon's corners may be far outside the points, at any scale" (seed: Int) {
  set_time_limit(120s)
  var rng = random.new(seed)
  items = List.filled_by(400, i => Item { point: random_point(:tight, edit rng), value: i })
  (index, plain) = (Index<Int>.new(items, add), Group.new(sites_of(items, add), 64, add))
  for bits in [8, 20, 32, 48, 61] {
    near = items[rng.below(items.size)].point
    far = List.filled_by(2, _ => Point(rng.between(-(1 << bits), 1 << bits), rng.below(1 << bits)))
    region = Region.triangle(near, far[0], far[1], Border.all[rng.below(2)]) catch _ { continue }
    expect_same_region(index, plain, region)
  }
}

test "answers and work match at sizes where some leaves come a level early" {
  var rng = random.new(1)
  expect_same(:clusters, each(1, 64, 65, 128, 129, 257, 515), edit rng)
}
