// Decides whether a hull reaches into the angle at a polygon's corner. A hull can cross the lines
// of both sides beyond the corner, and still miss the polygon.

import ./half_plane { HalfPlane }
import ./hull { Hull }
import ./line { Line, Point, cross, joining, turns_left }

// The points in both half-planes. `first`'s border comes into the corner, and `second`'s leaves it
// after a left turn.
pub data Wedge { first: HalfPlane, corner: Point, second: HalfPlane }
  where first.line.side(corner) is :on
    and second.line.side(corner) is :on
    and turns_left(first.line, second.line)

// Takes a chord of the hull with one end in each half-plane, and pushes it toward the wedge until
// it gets there or can go no further. Like bisection, that looks at few of a large hull's corners.
pub fn Wedge.misses(self, hull: Hull) -> Bool {
  claim if result {
    every point: Point {
      not (hull.covers(point) and @first.has(point) and @second.has(point))
    }
  }

  var in_first = hull.highest(@first.line), in_second = hull.highest(@second.line)
  if not @first.has(in_first) or not @second.has(in_second) { return true }
  if @second.has(in_first) or @first.has(in_second) { return false }

  loop {
    invariant @first.has(in_first) and not @second.has(in_first)
    invariant @second.has(in_second) and not @first.has(in_second)

    chord = joining(in_second, in_first)
    if @is_reached_by(chord) { return false }

    tip = hull.highest(chord)
    proof deeper_is_higher(@first.line, @second.line, in_first, in_second, @corner)
    proof deeper_is_higher(@first.line, @second.line, in_first, in_second, tip)
    if chord.side(tip) is not :above { return true }
    match (@first.has(tip), @second.has(tip)) {
      (true, true) => return false
      (true, false) => in_first = tip
      (false, true) => in_second = tip

      // All of the wedge is further above the chord than a point behind its corner.
      (false, false) => return true
    }
  }
}

// The wedge opens toward the chord's upper side.
fn Wedge.is_reached_by(self, chord: Line) -> Bool {
  match chord.side(@corner) {
    :below => true
    :on => @first.border is :closed and @second.border is :closed
    :above => false
  }
}

// Height over the chord from q to p is a positive mix of the heights over f and g. So a point
// that's higher than `base` over both lines is higher over the chord too.
proof fn deeper_is_higher(f: Line, g: Line, p: Point, q: Point, base: Point) {
  require f.a * g.b > f.b * g.a, f.height(p) > f.height(q), g.height(q) > g.height(p)

  claim every point: Point {
    if f.height(point) >= f.height(base) and g.height(point) >= g.height(base) {
      if f.height(point) > f.height(base) or g.height(point) > g.height(base) {
        cross(q, p, point) > cross(q, p, base)
      } else {
        cross(q, p, point) == cross(q, p, base)
      }
    }
  } by {
    prove (f.a * g.b - f.b * g.a) * (cross(q, p, point) - cross(q, p, base))
      == (g.height(q) - g.height(p)) * (f.height(point) - f.height(base))
        + (f.height(p) - f.height(q)) * (g.height(point) - g.height(base))
  }
}
