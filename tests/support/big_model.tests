// Says which groups a query may open, at any scale. It works in unlimited integers, and uses none
// of the package's geometry: regions and hulls are inequalities, which may have a real solution.

import big { Integer }

import ../../geometry/half_plane { Border }
import ../../geometry/line { Point }

// a * x + b * y >= c, or > c if it's strict.
pub type Bound { a: Integer, b: Integer, c: Integer, is_strict: Bool }

pub fn left_of(p: Point, q: Point, border: Border = :closed) -> Bound {
  (a, b) = (Integer.from_i128(i128(p.y) - q.y), Integer.from_i128(i128(q.x) - p.x))
  Bound { a, b, c: a.mul_int(p.x).add(b.mul_int(p.y)), is_strict: border is :open }
}

// -1 for a point to the right of the bound's line, 0 for one on it, and 1 for one to its left.
pub fn Bound.sign_at(self, point: Point) -> Int {
  @a.mul_int(point.x).add(@b.mul_int(point.y)).sub(@c).sign()
}

pub fn Bound.allows(self, point: Point) -> Bool { @sign_at(point) >= Int(@is_strict) }

// One step of Fourier-Motzkin elimination, which removes x and puts y in its place.
fn eliminated(bounds: [Bound]) -> List<Bound> {
  b = Integer.from_int(0)
  var rest =
    bounds.filter(bound => bound.a.is_zero()).map(bound => Bound { ..bound, a: bound.b, b })
  for low in bounds.filter(bound => bound.a.sign() > 0) {
    for high in bounds.filter(bound => bound.a.sign() < 0) {
      a = high.b.mul(low.a).sub(low.b.mul(high.a))
      c = high.c.mul(low.a).sub(low.c.mul(high.a))
      rest.push(Bound { a, b, c, is_strict: low.is_strict or high.is_strict })
    }
  }

  rest
}

// Of the bounds on x alone that face one way, only the tightest matters.
fn tightest(bounds: [Bound]) -> List<Bound> {
  var kept = bounds.filter(bound => bound.a.is_zero())
  for sign in [-1, 1] {
    var best: Bound? = none
    for bound in bounds.filter(each => each.a.sign() == sign) {
      gain = if best is some(other) {
        bound.c.mul(other.a.abs()).sub(other.c.mul(bound.a.abs())).sign()
      } else {
        1
      }

      if gain > 0 or (gain == 0 and bound.is_strict) { best = bound }
    }

    if best is some(bound) { kept.push(bound) }
  }

  kept
}

// The corners that are passed in going counterclockwise from the first point to the last.
fn half_hull(points: [Point]) -> List<Point> {
  var chain = List<Point>()
  for point in points {
    while chain.size >= 2
        and left_of(chain[chain.size - 2], chain[chain.size - 1]).sign_at(point) <= 0 {
      _ = chain.pop()
    }

    chain.push(point)
  }

  chain
}

// Each side of the points' hull, counterclockwise.
pub fn hull_sides(points: [Point]) -> List<(Point, Point)> {
  in_order = Set.of(points).keys().sorted()
  [half_hull(in_order), half_hull(in_order.reversed())].flat_map(chain => {
    List.filled_by(chain.size - 1, i => (chain[i], chain[i + 1]))
  })
}

// The bounds along the axes close off the ends of a hull that has no area.
fn box_around(points: [Point]) -> List<Bound> {
  [(1, 0), (0, 1), (-1, 0), (0, -1)].map(((a, b)) => Bound {
    a: Integer.from_int(a),
    b: Integer.from_int(b),
    c: Integer.from_i128(points.map(p => i128(a) * p.x + i128(b) * p.y).min() else 0),
    is_strict: false,
  })
}

pub fn segment_bounds(from: Point, to: Point) -> List<Bound> {
  box_around([from, to]) + [left_of(from, to), left_of(to, from)]
}

// Whether the points' hull shares any point of the plane with a region.
pub fn hull_meets(points: [Point], region: [Bound]) -> Bool {
  if points.any(point => region.all(bound => bound.allows(point))) { return true }
  if region.any(bound => not points.any(point => bound.allows(point))) { return false }

  bounds = hull_sides(points).map(((from, to)) => left_of(from, to)) + box_around(points) + region
  eliminated(tightest(eliminated(bounds))).all(bound => bound.allows(Point(0, 0)))
}
