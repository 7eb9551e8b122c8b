// Says what a lasso has, in the ticket's words and with none of the package's geometry. It's for
// small coordinates, and counts laps by adding up angles.

import math { tau }
import random

import ../geometry/half_plane { Border }
import ../geometry/line { Point }

// The point (x / scale, y / scale).
pub data Place { x: i128, y: i128, scale: i128 = 1 }

pub fn place_of(point: Point) -> Place { Place { x: point.x, y: point.y } }

pub fn legs_in(path: [Point]) -> List<(Point, Point)> {
  List.filled_by(path.size, i => (path[i], path[(i + 1) % path.size]))
}

// The cross and dot products of the directions from a place to two points.
fn Place.products(self, p: Point, q: Point) -> (i128, i128) {
  (px, py, qx, qy) = (@scale * p.x - @x, @scale * p.y - @y, @scale * q.x - @x, @scale * q.y - @y)
  (px * qy - py * qx, px * qx + py * qy)
}

pub fn Place.is_between(self, p: Point, q: Point) -> Bool {
  (cross, dot) = @products(p, q)
  cross == 0 and dot <= 0
}

pub fn path_has(path: [Point], border: Border, place: Place) -> Bool {
  var angle = 0.0
  for (from, to) in legs_in(path) {
    if place.is_between(from, to) { return border is :closed }
    (cross, dot) = place.products(from, to)
    angle += F64(cross).atan2(F64(dot))
  }

  (angle / tau).round() != 0.0
}

pub fn is_in_line(path: [Point]) -> Bool {
  path.all(p => path.all(q => path.all(r => place_of(r).products(p, q).0 == 0)))
}

pub fn random_points(edit rng: random.Rng, count: Size, reach: Int) -> List<Point> {
  List.filled_by(count, _ => Point(rng.between(-reach, reach), rng.between(-reach, reach)))
}

// Stretches coordinates of up to 8 until they nearly fill Int's range, which moves no point across
// a border.
pub fn stretched(point: Point) -> Point {
  Point(point.x * (Int.max_value() / 8), point.y * (Int.max_value() / 8))
}
