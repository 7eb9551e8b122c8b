// Values that cost as much to combine as they're large: sets or lists of the items' ids.
// unions.stet times them, and tests/combining.tests counts what they allocate.

import ../slant { Line, Point, Region }

pub type Ids = Set<Int>

// Three ways that a caller might write a union.
pub type Union = into_new | into_second | into_first

pub fn unite(take a: Ids, b: Ids, union: Union) -> Ids {
  match union {
    :into_new => {
      var all = Ids()
      all.add_all(a)
      all.add_all(b)
      all
    }
    :into_second => b.union(a)
    :into_first => a.union(b)
  }
}

pub fn merged(take a: List<Int>, b: List<Int>) -> List<Int> { (a + b).sorted() }

// Two ratings of five steps each, so the items share 25 points.
pub fn on_ratings(id: Int) -> Point { Point(id % 5, id / 5 % 5) }

// A square grid, except that the first `crowd` items are at (0, 0).
pub fn on_grid(id: Int, side: Int, crowd: Int = 0) -> Point {
  if id < crowd { Point(0, 0) } else { Point(id % side, id / side) }
}

// Of a grid's points, it has just (0, 0).
pub fn origin() -> Region { Region.below(Line { a: 1, b: 1, c: 0 }, :closed) }
