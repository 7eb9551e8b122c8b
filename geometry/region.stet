// The shapes that a query can ask about, and how they lie against a group's hull.

import ./corners { corners_of, spans }
import ./half_plane { Border, HalfPlane }
import ./hull { Hull }
import ./line { Line, Point, joining }
import ./outline {
  BadPolygon, Segment, after, backward, convex_sides, is_convex_polygon, is_left_of, sides_between,
}
import ./wedge { Wedge }

// The points that are inside all of some edges, which run counterclockwise.
pub type Region { edges: List<Edge> }

// A polygon's edge ends at a corner, and a lone half-plane's doesn't end.
pub data Edge { plane: HalfPlane, end: Point? }

// The points where a * x + b * y > c, or >= c if the border is closed.
pub fn Region.above(line: Line, border: Border) -> Region {
  claim result.is_half_plane()
  claim every point: Point {
    result.has(point)
      == if border is :closed { line.height(point) >= 0 } else { line.height(point) > 0 }
  }

  Region { edges: [Edge { plane: HalfPlane { line, border }, end: none }] }
}

// The points where a * x + b * y < c, or <= c if the border is closed.
pub fn Region.below(line: Line, border: Border) -> Region {
  claim result.is_half_plane()
  claim every point: Point {
    result.has(point)
      == if border is :closed { line.height(point) <= 0 } else { line.height(point) < 0 }
  }

  Region.above(line.flipped(), border)
}

pub fn Region.triangle(a: Point, b: Point, c: Point, border: Border) -> Region fails BadPolygon {
  claim if succeeds { result.is_polygon([(a, border), (b, border), (c, border)]) }

  Region.polygon([a, b, c], border)
}

// A convex polygon, whose corners may run either way around. A corner may be repeated in a row, or
// lie partway along a side.
pub fn Region.polygon(corners: [Point], border: Border) -> Region fails BadPolygon {
  claim if succeeds { result.is_polygon(corners.map(corner => (corner, border))) }

  Region.polygon_with_borders(corners.map(corner => (corner, border)))
}

// The same, but each corner comes with the border that runs from it to the next. A corner is inside
// only if both of its borders are closed.
pub fn Region.polygon_with_borders(corners: [(Point, Border)]) -> Region fails BadPolygon {
  claim if succeeds { result.is_polygon(corners) }

  Region.left_of(convex_sides(corners))
}

fn Region.left_of(sides: [Segment]) -> Region {
  require sides.size > 0

  claim every point: Point { result.has(point) == is_left_of(sides, point) }

  edges = sides.map(side => Edge {
    plane: HalfPlane { line: joining(side.from, side.to), border: side.border },
    end: side.to,
  })

  prove every point: Point {
    every i in 0..sides.size { edges[i].plane.has(point) == sides[i].allows(point) }
  }

  Region { edges }
}

// The smallest convex polygon around some points, such as those of a freehand lasso.
pub fn Region.hull_of(points: [Point], border: Border) -> Region fails BadPolygon {
  claim if succeeds {
    spec corners = corners_of(points)
    spans(corners, points) and result.is_polygon(corners.map(corner => (corner, border)))
  }

  if points.is_empty() { fail :no_area }
  Region.polygon(corners_of(points), border)
}

pub fn Region.has(self, point: Point) -> Bool { is_inside(point, @edges) }

pub spec fn Region.is_half_plane(self) -> Bool { @edges.size == 1 }

// Whether the corners go around a convex polygon, one way or the other, and the region is the
// points on the inner side of each of its borders.
pub spec fn Region.is_polygon(self, corners: [(Point, Border)]) -> Bool {
  opaque

  @is_within(sides_between(corners)) or @is_within(backward(sides_between(corners)))
}

spec fn Region.is_within(self, sides: [Segment]) -> Bool {
  is_convex_polygon(sides) and every point: Point { @has(point) == is_left_of(sides, point) }
}

// These two aren't methods, since the package's callers would see those.
pub fn edges_of(region: Region) -> [Edge] { region.edges }

// Keeps the edges at some positions, which are in rising order.
pub fn with_only(region: Region, positions: [Int]) -> Region {
  Region { edges: positions.map(at => region.edges[at]) }
}

fn is_inside(point: Point, edges: [Edge]) -> Bool { edges.all(edge => edge.plane.has(point)) }

// `:crossed` holds a region with just the borders that cross the hull. Within the hull it's the
// same as the original, so smaller groups needn't test the other borders again.
pub type Placement = inside | outside | crossed(Region)

pub fn placement(hull: Hull, region: Region) -> Placement {
  claim every point: Point {
    if hull.covers(point) {
      region.has(point) == match result {
        :inside => true
        :outside => false
        :crossed(narrowed) => narrowed.has(point)
      }
    }
  }

  claim if result is :crossed(_) {
    any point: Point { hull.has_corner(point) and not region.has(point) }
  }

  claim if result is :crossed(narrowed) and region.is_half_plane() {
    narrowed.is_half_plane() and any point: Point { hull.has_corner(point) and region.has(point) }
  }

  var crossing = List<Edge>()
  for at, edge in region.edges {
    invariant every point: Point {
      if hull.covers(point) {
        is_inside(point, crossing) == is_inside(point, region.edges[..at])
      }
    }

    invariant if crossing.size > 0 {
      any point: Point { hull.has_corner(point) and not region.has(point) }
    }

    plane = edge.plane
    if not plane.has(hull.highest(plane.line)) { return :outside }
    if not plane.has(hull.lowest(plane.line)) { crossing.push(edge) }
  }

  if crossing.is_empty() { return :inside }
  if crossing.size > 1 and passes_a_corner(hull, crossing) { return :outside }
  :crossed(Region { edges: crossing })
}

// If a hull misses a polygon, then it misses the whole wedge at one of its corners.
fn passes_a_corner(hull: Hull, edges: [Edge]) -> Bool {
  claim if result {
    every point: Point { not (hull.covers(point) and is_inside(point, edges)) }
  }

  for i, edge in edges {
    next = after(edges, i).plane
    corner = edge.end else continue

    // The two don't meet here if an edge between them was left out.
    if next.line.side(corner) is not :on { continue }
    if (Wedge { first: edge.plane, corner, second: next }).misses(hull) { return true }
  }

  false
}
