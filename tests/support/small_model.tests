// Says which groups a query may open, on a small grid. Like big_model.tests, it writes regions and
// hulls as inequalities and uses none of the package's geometry, but it takes no shortcuts.

import ../../geometry/line { Point }

// a * x + b * y >= c, or > c if it's strict.
pub data Bound { a: Int, b: Int, c: Int, is_strict: Bool = false }

pub fn Bound.allows(self, point: Point) -> Bool {
  @a * point.x + @b * point.y >= @c + Int(@is_strict)
}

pub fn left_of(p: Point, q: Point) -> Bound {
  Bound { a: p.y - q.y, b: q.x - p.x, c: q.x * p.y - p.x * q.y }
}

// One step of Fourier-Motzkin elimination, which removes x and puts y in its place.
fn eliminated(bounds: [Bound]) -> List<Bound> {
  var rest = bounds.filter(bound => bound.a == 0).map(bound => Bound { ..bound, a: bound.b, b: 0 })
  for low in bounds {
    for high in bounds {
      if low.a <= 0 or high.a >= 0 { continue }
      (a, c) = (high.b * low.a - low.b * high.a, high.c * low.a - low.c * high.a)
      rest.push(Bound { a, b: 0, c, is_strict: low.is_strict or high.is_strict })
    }
  }

  rest
}

pub fn has_solution(bounds: [Bound]) -> Bool {
  eliminated(eliminated(bounds)).all(bound => bound.allows(Point(0, 0)))
}

// The bounds along the axes close off the ends of a hull that has no area.
pub fn hull_bounds(points: [Point]) -> List<Bound> {
  points.flat_map(p => {
    beside = [(1, 0), (0, 1), (-1, 0), (0, -1)].map(((x, y)) => Point(p.x + x, p.y + y))
    (beside + points).map(q => left_of(p, q)).filter(bound => points.all(r => bound.allows(r)))
  })
}
