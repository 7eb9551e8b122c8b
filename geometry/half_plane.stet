// One side of a line, with or without the line itself.

import ./line { Line, Point }

// A closed border includes the points that lie on it, and an open one leaves them out.
pub type Border = open | closed

// The points above a line.
pub data HalfPlane { line: Line, border: Border }

pub fn HalfPlane.has(self, point: Point) -> Bool {
  claim result == (@line.height(point) > 0 or (@line.height(point) == 0 and @border is :closed))

  match @line.side(point) {
    :above => true
    :on => @border is :closed
    :below => false
  }
}
