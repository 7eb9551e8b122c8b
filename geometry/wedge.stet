// Decides whether a hull reaches into the angle at a polygon's corner. A hull can cross the lines
// of both sides beyond the corner, and still miss the polygon.

import ./half_plane { HalfPlane }
import ./hull { Hull }
import ./line { Line, Point, joining }

// The points in both half-planes. `first`'s border comes into the corner, and `second`'s leaves it
// after a left turn.
pub data Wedge { first: HalfPlane, corner: Point, second: HalfPlane }

// Takes a chord of the hull with one end in each half-plane, and pushes it toward the wedge until
// it gets there or can go no further. Like bisection, that looks at few of a large hull's corners.
pub fn Wedge.misses(self, hull: Hull) -> Bool {
  var in_first = hull.highest(@first.line), in_second = hull.highest(@second.line)
  if not @first.has(in_first) or not @second.has(in_second) { return true }
  if @second.has(in_first) or @first.has(in_second) { return false }

  loop {
    chord = joining(in_second, in_first)
    if @is_reached_by(chord) { return false }

    tip = hull.highest(chord)
    if chord.side(tip) is not :above { return true }
    match (@first.has(tip), @second.has(tip)) {
      (true, true) => return false
      (true, false) => in_first = tip
      (false, true) => in_second = tip

      // All of the wedge is further above the chord than a point behind its corner.
      (false, false) => return true
    }
  }
}

// The wedge opens toward the chord's upper side.
fn Wedge.is_reached_by(self, chord: Line) -> Bool {
  match chord.side(@corner) {
    :below => true
    :on => @first.border is :closed and @second.border is :closed
    :above => false
  }
}
