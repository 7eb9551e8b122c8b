// Indexes whose answers are easy to check.

import ../../slant { Answer, Count, Index, Item, Point, Selection, Work, index_with_leaves }
import ../../tree/groups { most_narrow_items }
import ../../tree/layout { LeafSize }

pub fn add(a: Int, b: Int) -> Int { a + b }
pub fn larger(a: Int, b: Int) -> Int { max(a, b) }

// There's one at each (x, y) from 0 to 9, and its value is 10x + y.
pub fn grid_items() -> List<Item<Int>> {
  List.filled_by(100, value => Item { point: Point(value / 10, value % 10), value })
}

pub fn grid() -> Index<Int> { Index<Int>.new(grid_items(), add) }

// The grid's answers where one verdict settles it all.
pub fn everything() -> Answer<Int> {
  Answer { count: 100, total: 4950, work: Work { accepted_groups: 1 } }
}

pub fn nothing() -> Answer<Int> {
  Answer { count: 0, total: none, work: Work { rejected_groups: 1 } }
}

// Returns the count and the total, after checking that every way to ask gives the same.
pub fn selected(selection: Selection, items: [Item<Int>]) -> (Int, Int?) {
  index = Index<Int>.new(items, add)
  Answer { count, total, work } = index.total_selection(selection)
  expect index.count_selection(selection) == Count { count, work }
  expect items.count(item => selection.has(item.point)) == count
  (count, total)
}

pub fn joined(take a: List<Int>, b: List<Int>) -> List<Int> { a + b }

// Each value is a list of its item's position, so a total shows which items it took and how often.
pub fn numbered(
  points: [Point],
  leaf_size: LeafSize,
  narrow_limit: Size = most_narrow_items,
) -> Index<List<Int>> {
  items = List.filled_by(points.size, i => Item<List<Int>> { point: points[i], value: [i] })
  index_with_leaves(items, joined, leaf_size, narrow_limit)
}

pub fn expect_scan(points: [Point], count: Int, total: List<Int>?, is_wanted: fn(Point) -> Bool) {
  wanted = List.filled_by(points.size, i => i).filter(i => is_wanted(points[i]))
  expect count == wanted.size
  expect total.map(found => found.sorted()) == if wanted.is_empty() { none } else { some(wanted) }
}
