// The convex hull of some points, which finds the highest of them over any line in logarithmic
// time.

import ./chain { is_convex, left_turning_chain, peak, reaches }
import ./line { Line, Point }

// Both chains run counterclockwise and only turn left. `lower` goes from the least point to the
// greatest, and `upper` comes back.
pub type Hull { lower: List<Point>, upper: List<Point> } where lower.size > 0 and upper.size > 0
  claim is_convex(@lower, :lower) and is_convex(@upper, :upper)

pub fn Hull.around(take points: List<Point>) -> Hull {
  require points.size > 0

  claim every point in old points { result.covers(point) }
  claim every point: Point {
    if result.has_corner(point) { (old points).has(point) }
  }

  points.sort()
  points.dedup()
  lower = left_turning_chain(points, :lower)
  points.reverse()
  Hull { lower, upper: left_turning_chain(points, :upper) }
}

pub fn Hull.merged_with(self, other: Hull) -> Hull {
  claim every point: Point {
    if @covers(point) or other.covers(point) { result.covers(point) }
  }

  claim every point: Point {
    if result.has_corner(point) { @has_corner(point) or other.has_corner(point) }
  }

  Hull.around(@lower + @upper + other.lower + other.upper)
}

// Returns each corner once, counterclockwise.
pub fn Hull.corners(self) -> List<Point> {
  if @upper.size > 2 { @lower + @upper[1..@upper.size - 1] } else { @lower }
}

// Returns a corner that's as far above the line as any point in the hull.
pub fn Hull.highest(self, line: Line) -> Point {
  claim @has_corner(result)
  claim every point: Point {
    if @covers(point) { line.height(point) <= line.height(result) }
  }

  peak(if line.b > 0 { @upper[..] } else { @lower[..] }, line)
}

pub fn Hull.lowest(self, line: Line) -> Point {
  claim @has_corner(result)
  claim every point: Point {
    if @covers(point) { line.height(point) >= line.height(result) }
  }

  @highest(line.flipped())
}

pub fn Hull.shrink_to_fit(edit self) {
  @lower.shrink_to_fit()
  @upper.shrink_to_fit()
}

// Starts loading the corners, since a query spends much of its time waiting for memory.
pub fn Hull.prefetch(self) {
  @lower.prefetch(0)
  @lower.prefetch(@lower.size / 2)
  @lower.prefetch(@lower.size - 1)
  @upper.prefetch(0)
  @upper.prefetch(@upper.size / 2)
  @upper.prefetch(@upper.size - 1)
}

// Whether the point is in the hull, which means that it's higher than all the corners over no line.
pub spec fn Hull.covers(self, point: Point) -> Bool {
  every line: Line {
    reaches(if line.b > 0 { @upper } else { @lower }, line, point)
  }
}

pub spec fn Hull.has_corner(self, point: Point) -> Bool { @lower.has(point) or @upper.has(point) }
