// Says what a lasso has, in REFERENCE.md's words and with none of the package's geometry. It's for
// small coordinates, and counts laps by adding up angles.

import math { tau }
import random

import ../../geometry/half_plane { Border }
import ../../geometry/line { Point }
import ./big_model { hull_sides }
import ./small_grid { random_points }

// The point (x / scale, y / scale).
pub data Place { x: i128, y: i128, scale: i128 = 1 }

pub fn place_of(point: Point) -> Place { Place { x: point.x, y: point.y } }

pub fn legs_in(path: [Point]) -> List<(Point, Point)> {
  List.filled_by(path.size, i => (path[i], path[(i + 1) % path.size]))
}

// The cross and dot products of the directions from a place to two points.
fn Place.products(self, p: Point, q: Point) -> (i128, i128) {
  (px, py, qx, qy) = (@scale * p.x - @x, @scale * p.y - @y, @scale * q.x - @x, @scale * q.y - @y)
  (px * qy - py * qx, px * qx + py * qy)
}

pub fn Place.is_between(self, p: Point, q: Point) -> Bool {
  (cross, dot) = @products(p, q)
  cross == 0 and dot <= 0
}

pub fn path_has(path: [Point], border: Border, place: Place) -> Bool {
  var angle = 0.0
  for (from, to) in legs_in(path) {
    if place.is_between(from, to) { return border is :closed }
    (cross, dot) = place.products(from, to)
    angle += F64(cross).atan2(F64(dot))
  }

  (angle / tau).round() != 0.0
}

pub fn is_in_line(path: [Point]) -> Bool {
  path.all(p => path.all(q => path.all(r => place_of(r).products(p, q).0 == 0)))
}

// The point that two segments share, if they aren't parallel.
fn crossing(p: Point, q: Point, from: Point, to: Point) -> Place? {
  (before, after) = (place_of(from).products(p, q).0, place_of(to).products(p, q).0)
  if before * after > 0 or before == after { return none }
  (near, far) = (before.abs(), after.abs())
  place = Place { x: far * from.x + near * to.x, y: far * from.y + near * to.y, scale: near + far }
  if place.is_between(p, q) { place } else { none }
}

// Whether the path never crosses, touches or retraces itself.
pub fn is_simple(path: [Point]) -> Bool {
  legs = legs_in(path).filter(((from, to)) => from != to)
  for i, (p, q) in legs {
    for j, (from, to) in legs {
      if i == j { continue }
      (is_next, is_last) = (j == (i + 1) % legs.size, i == (j + 1) % legs.size)
      if not is_next and place_of(from).is_between(p, q) { return false }
      if not is_next and not is_last and crossing(p, q, from, to) is not none { return false }
    }
  }

  true
}

// Where the path has a corner in the points' hull, or meets one of its sides.
pub fn meetings(path: [Point], points: [Point]) -> List<Place> {
  sides = hull_sides(points)
  var found = path
    .filter(corner => {
      sides.size > 2 and sides.all(((p, q)) => place_of(corner).products(p, q).0 >= 0)
        or sides.any(((p, q)) => place_of(corner).is_between(p, q))
    })
    .map(place_of)

  for (from, to) in legs_in(path) {
    found.append(points.map(place_of).filter(place => place.is_between(from, to)))
    found.append(sides.filter_map(((p, q)) => crossing(p, q, from, to)))
  }

  found
}

// Whether a simple path's lasso has all of the points' hull or none of it. The path cuts the hull
// into faces, edges and corners, and each of those has the mean of some three of the corners.
pub fn simple_verdict(path: [Point], border: Border, points: [Point]) -> Bool? {
  is_in = path_has(path, border, place_of(points[0]))
  corners = Set.of(hull_sides(points).map(side => place_of(side.0)) + meetings(path, points)).keys()
  for i, p in corners {
    for j, q in corners[..i + 1] {
      for r in corners[..j + 1] {
        if path_has(path, border, mean(p, q, r)) != is_in { return none }
      }
    }
  }

  is_in
}

fn mean(p: Place, q: Place, r: Place) -> Place {
  (a, b, c) = (q.scale * r.scale, p.scale * r.scale, p.scale * q.scale)
  Place { x: a * p.x + b * q.x + c * r.x, y: a * p.y + b * q.y + c * r.y, scale: 3 * a * p.scale }
}

// Grows a triangle by putting in each random corner that leaves it simple.
pub fn random_simple_path(edit rng: random.Rng, tries: Size, reach: Int) -> List<Point> {
  var path = List<Point>()
  while is_in_line(path) { path = random_points(edit rng, 3, reach) }
  for corner in random_points(edit rng, tries, reach) {
    at = rng.below(path.size)
    path.insert(at, corner)
    if not is_simple(path) { _ = path.remove(at) }
  }

  path
}
