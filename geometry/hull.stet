// The convex hull of some points, which finds the highest of them over any line in logarithmic
// time.

import ./chain { is_convex, is_in_order, left_turning_chain, peak, reaches }
import ./line { Line, Point, Slope, cross }

// Both chains run counterclockwise and only turn left. `lower` goes from the least point to the
// greatest, and `upper` comes back.
pub type Hull { lower: List<Point>, upper: List<Point> } where lower.size > 0 and upper.size > 0
  claim is_convex(@lower, :lower) and is_convex(@upper, :upper)
  claim @lower[0] == @upper[@upper.size - 1] and @upper[0] == @lower[@lower.size - 1]

pub fn Hull.around(take points: List<Point>) -> Hull {
  require points.size > 0

  claim result.is_around(old points)

  points.sort()
  points.dedup()
  spec forward = points
  prove every point: Point { forward.has(point) == (old points).has(point) }
  lower = left_turning_chain(points, :lower)
  points.reverse()
  prove every point: Point { points.has(point) == forward.has(point) }
  Hull { lower, upper: left_turning_chain(points, :upper) }
}

// Takes the points that may be in each chain.
pub fn Hull.between(lower: [Point], upper: [Point]) -> Hull {
  proved require is_in_order(lower, :lower) and is_in_order(upper, :upper)
  proved require lower.size > 0 and upper.size > 0
  proved require lower[0] == upper[upper.size - 1] and upper[0] == lower[lower.size - 1]

  claim every point: Point {
    if (every slope: Slope {
      reaches(if slope.b > 0 { upper } else { lower }, slope, point)
    }) {
      result.covers(point)
    }
  }

  claim every point: Point {
    if result.has_corner(point) { lower.has(point) or upper.has(point) }
  }

  Hull { lower: left_turning_chain(lower, :lower), upper: left_turning_chain(upper, :upper) }
}

pub fn Hull.merged_with(self, other: Hull) -> Hull {
  claim every point: Point {
    if @covers(point) or other.covers(point) { result.covers(point) }
  }

  claim every point: Point {
    if result.has_corner(point) { @has_corner(point) or other.has_corner(point) }
  }

  Hull.around(@lower + @upper + other.lower + other.upper)
}

// Returns each corner once, counterclockwise.
pub fn Hull.corners(self) -> List<Point> {
  claim result.size > 0
  claim every point: Point { result.has(point) == @has_corner(point) }

  if @upper.size > 2 { @lower + @upper[1..@upper.size - 1] } else { @lower }
}

// Its least and its greatest point.
pub fn Hull.ends(self) -> (Point, Point) {
  claim @has_corner(result.0) and @has_corner(result.1) and result.0 <= result.1
  claim not @is_flat() or every point: Point {
    not @has_corner(point) or point == result.0 or point == result.1
  }

  (@lower[0], @upper[0])
}

// Three corners that aren't in line, unless the hull is a segment or a point.
pub fn Hull.triangle(self) -> (Point, Point, Point)? {
  claim if result is some((p, q, r)) {
    @has_corner(p) and @has_corner(q) and @has_corner(r) and cross(p, q, r) != 0
  } else {
    @is_flat()
  }

  chain = if @lower.size > 2 { @lower[..] } else { @upper[..] }
  if chain.size > 2 { (chain[0], chain[1], chain[2]) } else { none }
}

// Returns a corner that's as far above the line as any point in the hull.
pub fn Hull.highest(self, line: Line) -> Point {
  claim @has_corner(result)
  claim every point: Point {
    if @covers(point) { line.height(point) <= line.height(result) }
  }

  peak(if line.b > 0 { @upper[..] } else { @lower[..] }, line)
}

pub fn Hull.lowest(self, line: Line) -> Point {
  claim @has_corner(result)
  claim every point: Point {
    if @covers(point) { line.height(point) >= line.height(result) }
  }

  @highest(line.flipped())
}

pub fn Hull.shrink_to_fit(edit self) {
  claim self == old self

  @lower.shrink_to_fit()
  @upper.shrink_to_fit()
}

// Starts loading the corners, since a query spends much of its time waiting for memory.
pub fn Hull.prefetch(self) {
  @lower.prefetch(0)
  @lower.prefetch(@lower.size / 2)
  @lower.prefetch(@lower.size - 1)
  @upper.prefetch(0)
  @upper.prefetch(@upper.size / 2)
  @upper.prefetch(@upper.size - 1)
}

// Whether the point is in the hull, which means that it's higher than all the corners over no line.
pub spec fn Hull.covers(self, point: Point) -> Bool {
  every slope: Slope {
    reaches(if slope.b > 0 { @upper } else { @lower }, slope, point)
  }
}

pub spec fn Hull.has_corner(self, point: Point) -> Bool { @lower.has(point) or @upper.has(point) }

pub spec fn Hull.is_flat(self) -> Bool { @lower.size <= 2 and @upper.size <= 2 }

// Whether it's the hull of just these points.
pub spec fn Hull.is_around(self, points: [Point]) -> Bool {
  (every point in points { @covers(point) }) and every point: Point {
    if @has_corner(point) { points.has(point) }
  }
}
