// How an index puts its points in groups, whatever it's then asked.

import random

import ../slant {
  Answer, Border, Index, Item, Lasso, Line, Point, Region, Selection, Top, Work, index_with_leaves,
}
import ../tree/layout { usual_leaf_size }
import ./support/indexes { add, expect_scan, numbered }
import ./support/layouts { Plot, random_point }

// A line misses one quarter of each group, so those that it crosses at each depth are at most the
// Fibonacci numbers 1, 2, 3, 5 and so on. Eleven of them add up to 375, out of 2,047 divided
// groups.
test "no layout makes a half-plane open most of the groups" {
  layout = each(0..5)
  points = List.filled_by(2048, i => match layout {
    // A zigzag, where cuts along the axes would open them all.
    0 => Point(100 * i, 100 * i + i % 2)
    1 => Point(100 * i, 100 * i + i * i % 7)
    2 => Point(i, i * i)
    3 => Point(i % 32, i / 32)
    else => if i % 2 == 0 { Point(i, i) } else { Point(i, 2048 - i) }
  })

  index = index_with_leaves<Int>(points.map(point => Item { point, value: 1 }), add, 1)
  for i in 0..100 {
    line = Line.through(points[i], points[2047 - 8 * i])
    for border in Border.all {
      expect index.count(Region.above(line, border)).work.opened_groups <= 375
    }
  }
}

test "many items at one point are taken at once" {
  index = Index<Int>.new(List.filled(1000, Item { point: Point(7, 7), value: 2 }), add)
  answer = index.total(Region.above(Line { a: 1, b: -1, c: 0 }, :closed))
  expect answer == Answer { count: 1000, total: 2000, work: Work { accepted_groups: 1 } }
}

test "every walk opens a leaf that came a level early just once" {
  index = Index<Int>.new(List.filled_by(129, i => Item { point: Point(i, 0), value: i }), add)
  region = Region.above(Line { a: 1, b: 0, c: 10 }, :closed)
  lasso = Lasso.new([Point(10, -1), Point(200, -1), Point(200, 1), Point(10, 1)], :closed)
  work = Work { accepted_groups: 1, opened_groups: 2, tested_points: 64 }
  answer = Answer<Int> { count: 119, total: 8211, work }
  expect index.total(region) == answer
  expect index.total_selection(Selection.new(:region(region))) == answer
  expect index.total_lasso(lasso) == answer

  both_passes = Work { accepted_groups: 1, opened_groups: 4, tested_points: 128 }
  expect index.top(1, 0, 119)
    == Top { cutoff: 10, region, count: 119, total: 8211, work: both_passes }
}

test "sites that are numbered by Ints, as over 2^31 items are, give the same answers" {
  var rng = random.new(1)
  plot = each(Plot.all)
  var points = List.filled_by(each(1, 5, 700), _ => random_point(plot, edit rng))
  points.append(rng.sample(points, points.size / 5))
  (wide, narrow) = (numbered(points, usual_leaf_size, 0), numbered(points, usual_leaf_size))
  corners = List.filled_by(20, _ => random_point(plot, edit rng))
  region = Region.hull_of(corners, :closed)
  answer = wide.total(region)
  expect_scan(points, answer.count, answer.total, point => region.has(point))
  expect answer == narrow.total(region) and wide.size() == points.size

  line = Line.through(points[0], corners[0])
  expect wide.split(line) == narrow.split(line)
}
