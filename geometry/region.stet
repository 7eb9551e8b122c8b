// The shapes that a query can ask about, and how they lie against a group's hull.

import ./half_plane { Border, HalfPlane }
import ./hull { Hull }
import ./line { Line, Point, joining }
import ./outline { BadPolygon, convex_sides }

// The points that are in all of some half-planes.
pub type Region { planes: List<HalfPlane> }

// The points where a * x + b * y > c, or >= c if the border is closed.
pub fn Region.above(line: Line, border: Border) -> Region {
  Region { planes: [HalfPlane { line, border }] }
}

// The points where a * x + b * y < c, or <= c if the border is closed.
pub fn Region.below(line: Line, border: Border) -> Region { Region.above(line.flipped(), border) }

pub fn Region.triangle(a: Point, b: Point, c: Point, border: Border) -> Region fails BadPolygon {
  Region.polygon([a, b, c], border)
}

// A convex polygon, whose corners may run either way around. A corner may be repeated in a row, or
// lie partway along a side.
pub fn Region.polygon(corners: [Point], border: Border) -> Region fails BadPolygon {
  Region.polygon_with_borders(corners.map(corner => (corner, border)))
}

// The same, but each corner comes with the border that runs from it to the next. A corner is inside
// only if both of its borders are closed.
pub fn Region.polygon_with_borders(corners: [(Point, Border)]) -> Region fails BadPolygon {
  sides = convex_sides(corners)
  Region {
    planes: sides.map(side => HalfPlane { line: joining(side.from, side.to), border: side.border }),
  }
}

// The smallest convex polygon around some points, such as those of a freehand lasso.
pub fn Region.hull_of(points: [Point], border: Border) -> Region fails BadPolygon {
  if points.is_empty() { fail :no_area }
  Region.polygon(Hull.around(points).corners(), border)
}

pub fn Region.has(self, point: Point) -> Bool { @planes.all(plane => plane.has(point)) }

// `:crossed` holds a region with just the borders that cross the hull. Within the hull it's the
// same as the original, so smaller groups needn't test the other borders again.
pub type Placement = inside | outside | crossed(Region)

pub fn placement(hull: Hull, region: Region) -> Placement {
  var crossing = List<HalfPlane>()
  for plane in region.planes {
    if not plane.has(hull.highest(plane.line)) { return :outside }
    if not plane.has(hull.lowest(plane.line)) { crossing.push(plane) }
  }

  if crossing.is_empty() { :inside } else { :crossed(Region { planes: crossing }) }
}
