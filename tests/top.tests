// Cutoffs for the top k that were worked out by hand.

import ../slant { Coefficient, Index, Item, Lasso, Offset, Point, Selection, Work }
import ./support/indexes { add, grid, grid_items, larger }

const least = Int.min_value()
const most = Int.max_value()
const heaviest: Coefficient = 0xffff_ffff_ffff_ffff

// The values are 1, 2, 4 and so on.
fn index_of(pairs: [(Int, Int)]) -> Index<Int> {
  items =
    List.filled_by(pairs.size, i => Item { point: Point(pairs[i].0, pairs[i].1), value: 1 << i })
  Index<Int>.new(items, add)
}

// Returns the cutoff, the count and the total, after checking that the half-plane has the same.
fn top_of(index: Index<Int>, a: Coefficient, b: Coefficient, k: Int) -> (Offset, Int, Int?) {
  top = index.top(a, b, k)
  again = index.total(top.region)
  expect (again.count, again.total) == (top.count, top.total)
  (top.cutoff, top.count, top.total)
}

test "the top few" {
  expect top_of(grid(), 10, 1, 5) == (95, 5, 485)
  expect top_of(grid(), 10, 1, 1) == (99, 1, 99)
}

test "the bottom few" { expect top_of(grid(), -10, -1, 3) == (-2, 3, 3) }

test "everything is taken if there are at most k items, and no group is opened" {
  k = each(100, 500, most)
  expect top_of(grid(), 10, 1, k) == (0, 100, 4950)
  expect grid().top(10, 1, k).work == Work { accepted_groups: 1 }
}

test "another tilt, used again" {
  expect top_of(grid(), 1, 10, 12) == (88, 12, 726)
  expect top_of(Index<Int>.new(grid_items(), larger), 1, 10, 12) == (88, 12, 99)

  square = Lasso.new([Point(5, 5), Point(9, 5), Point(9, 9), Point(5, 9)], :closed)
  selection = Selection.new(:lasso(square)).cut(:region(grid().top(1, 10, 12).region))
  left = grid().total_selection(selection)
  expect (left.count, left.total) == (18, 1344)
}

test "k counts items, and not points" {
  index = index_of([(5, 5), (5, 5), (5, 5), (3, 1), (0, 0)])
  expect top_of(index, 1, 1, 4) == (4, 4, 15)
}

test "items that tie at the cutoff are all taken" {
  expect top_of(index_of([(5, 5), (5, 5), (5, 5), (3, 1), (0, 0)]), 1, 1, 2) == (10, 3, 7)
  expect top_of(grid(), 1, 1, 2) == (17, 3, 286)
  expect top_of(grid(), 1, 0, 95) == (0, 100, 4950)
  expect top_of(grid(), 0, 0, 1) == (0, 100, 4950)
}

test "the largest numbers" {
  index = index_of([(most, most), (most, most - 1), (least, least), (1, 0)])
  expect top_of(index, 1, 1, 2) == (heaviest - 2, 2, 3)
  expect top_of(index, 1, 1, 4) == (-heaviest - 1, 4, 15)
  expect top_of(index, heaviest, heaviest, 3) == (heaviest, 3, 11)
  expect index.top(heaviest, heaviest, 1) fails :too_large
  expect index.top(heaviest, heaviest, 4) fails :too_large
}

test "a cutoff may be 2^127 - 1 from zero, and no further" {
  (index, sign) = (index_of([(least, -most), (least, least)]), i128(each(1, -1)))
  (nearer, further) = if sign > 0 { (1, 2) } else { (2, 1) }
  expect index.top(sign * heaviest, sign, nearer).cutoff == -sign * i128.max_value()
  expect index.top(sign * heaviest, sign, further) fails :too_large
}

test "nothing to take" {
  expect grid().top(10, 1, each(0, -1, least)) fails :nothing_to_take
  expect Index<Int>.new([], add).top(10, 1, 1) fails :nothing_to_take
}
