// Checks that a list of corners outlines a convex polygon, and finds its sides.

import ./half_plane { Border }
import ./line { Point, Side, turn }

pub type BadPolygon =
  | no_area              // There are no three corners that aren't in line.
  | not_convex           // The outline has a dent, doubles back or crosses itself.
  | mixed_border(Point)  // A straight side changes between open and closed at this corner.

BadPolygon is Shown {
  fn text(self) -> Text {
    match self {
      :no_area => "the polygon has no area"
      :not_convex => "the polygon isn't convex"
      :mixed_border(at) => "a straight side changes between open and closed at ({at.x}, {at.y})"
    }
  }
}

pub data Segment { from: Point, to: Point, border: Border }

// Returns the last segment of each straight side, counterclockwise. Each corner comes with the
// border that runs from it to the next.
pub fn convex_sides(corners: [(Point, Border)]) -> List<Segment> fails BadPolygon {
  var segments = segments_between(corners)
  if turns_after(segments).has(:below) { segments = backward(segments) }
  turns = turns_after(segments)
  if not turns.has(:above) { fail :no_area }
  if turns.has(:below) { fail :not_convex }

  // A star also turns only left, but it goes back and forth more than once.
  var reversals = 0
  for i, segment in segments {
    if is_forward(segment) == is_forward(after(segments, i)) { continue }
    reversals += 1
    if reversals > 2 or turns[i] is :on { fail :not_convex }
  }

  var sides = List<Segment>()
  for i, segment in segments {
    if turns[i] is :above {
      sides.push(segment)
    } else if segment.border != after(segments, i).border {
      fail :mixed_border(segment.to)
    }
  }

  sides
}

// A corner that's repeated in a row makes no segment.
fn segments_between(corners: [(Point, Border)]) -> List<Segment> {
  var segments = List<Segment>()
  for i, (from, border) in corners {
    (to, _) = after(corners, i)
    if from != to { segments.push(Segment { from, to, border }) }
  }

  segments
}

fn backward(segments: [Segment]) -> List<Segment> {
  segments.reversed().map(segment => Segment { ..segment, from: segment.to, to: segment.from })
}

fn turns_after(segments: [Segment]) -> List<Side> {
  List.filled_by(segments.size, i => turn(segments[i].from, segments[i].to, after(segments, i).to))
}

fn is_forward(segment: Segment) -> Bool { segment.from < segment.to }

// The item that follows position i, where the first follows the last.
pub fn after<T: Plain>(ring: [T], i: Int) -> T {
  require 0 <= i < ring.size

  ring[if i + 1 < ring.size { i + 1 } else { 0 }]
}
