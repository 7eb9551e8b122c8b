// The shapes that a query can ask about.

import ./corners { corners_of, spans }
import ./half_plane { Border, HalfPlane }
import ./line { Line, Point, cross, joining }
import ./outline {
  BadPolygon, Segment, backward, convex_sides, is_convex_polygon, is_left_of, sides_between,
  turns_into,
}

// The points that are inside all of some edges, which run counterclockwise.
pub type Region { edges: List<Edge> }
  claim @edges.size == 1 or is_convex_ring(@edges)

// A polygon's edge ends at a corner, and a lone half-plane's doesn't end.
pub data Edge { plane: HalfPlane, end: Point? }

// The points where a * x + b * y > c, or >= c if the border is closed.
pub fn Region.above(line: Line, border: Border) -> Region {
  claim result.is_half_plane()
  claim every point: Point {
    result.has(point)
      == if border is :closed { line.height(point) >= 0 } else { line.height(point) > 0 }
  }

  Region { edges: [Edge { plane: HalfPlane { line, border }, end: none }] }
}

// The points where a * x + b * y < c, or <= c if the border is closed.
pub fn Region.below(line: Line, border: Border) -> Region {
  claim result.is_half_plane()
  claim every point: Point {
    result.has(point)
      == if border is :closed { line.height(point) <= 0 } else { line.height(point) < 0 }
  }

  Region.above(line.flipped(), border)
}

pub fn Region.triangle(a: Point, b: Point, c: Point, border: Border) -> Region fails BadPolygon {
  claim if succeeds { result.is_polygon([(a, border), (b, border), (c, border)]) }

  Region.polygon([a, b, c], border)
}

// A convex polygon, whose corners may run either way around. A corner may be repeated in a row, or
// lie partway along a side.
pub fn Region.polygon(corners: [Point], border: Border) -> Region fails BadPolygon {
  claim if succeeds { result.is_polygon(corners.map(corner => (corner, border))) }

  Region.polygon_with_borders(corners.map(corner => (corner, border)))
}

// The same, but each corner comes with the border that runs from it to the next. A corner is inside
// only if both of its borders are closed.
pub fn Region.polygon_with_borders(corners: [(Point, Border)]) -> Region fails BadPolygon {
  claim if succeeds { result.is_polygon(corners) }

  Region.left_of(convex_sides(corners))
}

fn Region.left_of(sides: [Segment]) -> Region {
  proved require sides.size > 0
  proved require every i in 0..sides.size { turns_into(sides[i], sides[next_in(sides.size, i)]) }
  proved require every side in sides {
    every other in sides { cross(side.from, side.to, other.to) >= 0 }
  }

  claim every point: Point { result.has(point) == is_left_of(sides, point) }

  edges = sides.map(side => Edge {
    plane: HalfPlane { line: joining(side.from, side.to), border: side.border },
    end: side.to,
  })

  prove every point: Point {
    every i in 0..sides.size { edges[i].plane.has(point) == sides[i].allows(point) }
  }

  prove every i in 0..sides.size { meet(edges[i], edges[next_in(sides.size, i)]) } by {
    sides_meet(sides[i], sides[next_in(sides.size, i)], edges[i], edges[next_in(sides.size, i)])
  }

  Region { edges }
}

// The smallest convex polygon around some points, such as those of a freehand lasso.
pub fn Region.hull_of(points: [Point], border: Border) -> Region fails BadPolygon {
  claim if succeeds {
    spec corners = corners_of(points)
    spans(corners, points) and result.is_polygon(corners.map(corner => (corner, border)))
  }

  if points.is_empty() { fail :no_area }
  Region.polygon(corners_of(points), border)
}

pub fn Region.has(self, point: Point) -> Bool { @edges.all(edge => edge.plane.has(point)) }

pub spec fn Region.is_half_plane(self) -> Bool { @edges.size == 1 }

// Whether the corners go around a convex polygon, one way or the other, and the region is the
// points on the inner side of each of its borders.
pub spec fn Region.is_polygon(self, corners: [(Point, Border)]) -> Bool {
  opaque

  @is_within(sides_between(corners)) or @is_within(backward(sides_between(corners)))
}

spec fn Region.is_within(self, sides: [Segment]) -> Bool {
  is_convex_polygon(sides) and every point: Point { @has(point) == is_left_of(sides, point) }
}

// The rest aren't methods, since the package's callers would see those.
pub fn edges_of(region: Region) -> [Edge] { region.edges }

// Whether each edge turns left into the next, and no corner is beyond any of them.
pub spec fn is_convex_ring(edges: [Edge]) -> Bool {
  edges.size > 0
    and (every i in 0..edges.size { meet(edges[i], edges[next_in(edges.size, i)]) })
    and every edge in edges {
      every other in edges {
        other.end is some(corner) and edge.plane.line.height(corner) >= 0
      }
    }
}

pub spec fn meet(first: Edge, second: Edge) -> Bool {
  (f, g) = (first.plane.line, second.plane.line)
  first.end is some(corner)
    and f.height(corner) == 0
    and g.height(corner) == 0
    and f.a * g.b > f.b * g.a
}

pub spec fn next_in(size: Int, i: Int) -> Int {
  if i + 1 < size { i + 1 } else { 0 }
}

proof fn sides_meet(first: Segment, second: Segment, one: Edge, other: Edge) {
  require turns_into(first, second), one.end == first.to
  require one.plane.line == joining(first.from, first.to),
    other.plane.line == joining(second.from, second.to)

  claim meet(one, other)

  (f, g) = (one.plane.line, other.plane.line)
  prove f.a == first.from.y - first.to.y and f.b == first.to.x - first.from.x
}
