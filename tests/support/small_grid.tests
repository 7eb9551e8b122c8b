// Points with small coordinates, which often repeat, line up or lie on a border.

import random

import ../../geometry/line { Point }

pub type Small = Int where -5 <= it <= 5

pub fn path_of(pairs: [(Int, Int)]) -> List<Point> { pairs.map(((x, y)) => Point(x, y)) }

// The same, for pairs that a test generates.
pub fn points_of(pairs: [(Small, Small)]) -> List<Point> { pairs.map(((x, y)) => Point(x, y)) }

pub fn random_points(edit rng: random.Rng, count: Size, reach: Int) -> List<Point> {
  List.filled_by(count, _ => Point(rng.between(-reach, reach), rng.between(-reach, reach)))
}

// Twice a triangle's area, which is negative if it runs clockwise.
pub fn area(p: Point, q: Point, r: Point) -> Int {
  (q.x - p.x) * (r.y - p.y) - (q.y - p.y) * (r.x - p.x)
}

// Stretches coordinates of up to `reach` until they nearly fill Int's range, which moves no point
// across a border.
pub fn stretched(point: Point, reach: Int = 8) -> Point {
  Point(point.x * (Int.max_value() / reach), point.y * (Int.max_value() / reach))
}

// A square with a deep notch in its top.
pub fn dent() -> List<Point> {
  path_of([(0, 0), (8, 0), (8, 8), (6, 8), (4, 2), (2, 8), (0, 8)])
}
