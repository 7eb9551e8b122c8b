// Indexes whose answers are easy to check.

import ../../slant { Index, Item, Point }

pub fn add(a: Int, b: Int) -> Int { a + b }
pub fn larger(a: Int, b: Int) -> Int { max(a, b) }

// There's one at each (x, y) from 0 to 9, and its value is 10x + y.
pub fn grid_items() -> List<Item<Int>> {
  List.filled_by(100, value => Item { point: Point(value / 10, value % 10), value })
}

pub fn grid() -> Index<Int> { Index<Int>.new(grid_items(), add) }
