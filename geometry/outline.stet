// Checks that a list of corners outlines a convex polygon, and finds its sides.

part proofs/outline

import ./half_plane { Border }
import ./line { Point, Side, cross, side_at, turn }

pub type BadPolygon =
  | no_area              // There are no three corners that aren't in line.
  | not_convex           // The outline has a dent, doubles back or crosses itself.
  | mixed_border(Point)  // A straight side changes between open and closed at this corner.

BadPolygon is Shown {
  fn text(self) -> Text {
    match self {
      :no_area => "the polygon has no area"
      :not_convex => "the polygon isn't convex"
      :mixed_border(at) => "a straight side changes between open and closed at ({at.x}, {at.y})"
    }
  }
}

pub data Segment { from: Point, to: Point, border: Border }

// Returns the last segment of each straight side, counterclockwise. Each corner comes with the
// border that runs from it to the next.
pub fn convex_sides(corners: [(Point, Border)]) -> List<Segment> fails BadPolygon {
  claim if succeeds {
    is_outline(result, sides_between(corners))
      or is_outline(result, backward(sides_between(corners)))
  }

  var segments = segments_between(corners)
  if turns_after(segments).has(:below) { segments = reversed(segments) }
  straight_sides(segments)
}

fn straight_sides(segments: [Segment]) -> List<Segment> fails BadPolygon {
  proved require is_ring(segments)

  claim if succeeds { is_outline(result, segments) }

  turns = turns_after(segments)
  corner = turns.find(:above) else fail :no_area
  if turns.has(:below) { fail :not_convex }

  // A star also turns only left, but it goes back and forth more than once.
  var reversals = 0
  for i, segment in segments {
    invariant reversals == reversals_in(segments, 0, i) and reversals <= 2
    invariant every k in 0..i { not reverses(segments, k) or bend(segments, k) > 0 }

    if is_forward(segment) == is_forward(after(segments, i)) { continue }
    reversals += 1
    if reversals > 2 or turns[i] is :on { fail :not_convex }
  }

  var sides = List<Segment>()
  for i, segment in segments {
    invariant every side in sides { segments.has(side) }
    invariant every k in 1..sides.size { turns_into(sides[k - 1], sides[k]) }
    invariant if sides.size > 0 { turns_into(sides[sides.size - 1], at(segments, i)) }
    invariant is_in_line(segments[0], if sides.size > 0 { sides[0] } else { at(segments, i) })

    if turns[i] is :above {
      sides.push(segment)
    } else if segment.border != after(segments, i).border {
      fail :mixed_border(segment.to)
    }

    proof one_step(segments, i)
  }

  proof one_lap_is_convex(segments)
  proof last_segments_suffice(segments, sides, corner)
  prove segments.has(segments[corner]) and segments.has(at(segments, corner + 1))
  sides
}

// A corner that's repeated in a row makes no segment.
pub fn segments_between(corners: [(Point, Border)]) -> List<Segment> {
  claim result == sides_between(corners) and is_ring(result)

  var segments = List<Segment>()
  for i, (from, border) in corners {
    invariant segments
      == range_list(0, i).map(k => side_from(corners, k)).filter(side => side.from != side.to)
    invariant is_path(segments)
    invariant if corners.size > 0 {
      spec here = corners[if i < corners.size { i } else { 0 }].0
      if segments.size == 0 {
        here == corners[0].0
      } else {
        segments[0].from == corners[0].0 and segments[segments.size - 1].to == here
      }
    }

    (to, _) = after(corners, i)
    if from != to { segments.push(Segment { from, to, border }) }
  }

  segments
}

fn reversed(segments: [Segment]) -> List<Segment> {
  proved require is_ring(segments)

  claim result == backward(segments) and is_ring(result)

  segments.reversed().map(segment => Segment { ..segment, from: segment.to, to: segment.from })
}

fn turns_after(segments: [Segment]) -> List<Side> {
  claim result.size == segments.size
  claim every i in 0..segments.size { result[i] == side_at(bend(segments, i)) }

  List.filled_by(segments.size, i => turn(segments[i].from, segments[i].to, after(segments, i).to))
}

fn is_forward(segment: Segment) -> Bool { segment.from < segment.to }

// The item that follows position i, where the first follows the last.
pub fn after<T: Plain>(ring: [T], i: Int) -> T {
  require 0 <= i < ring.size

  ring[if i + 1 < ring.size { i + 1 } else { 0 }]
}

// The sides that some corners describe. Each has the border of the corner that it starts from.
pub spec fn sides_between(corners: [(Point, Border)]) -> [Segment] {
  range_list(0, corners.size).map(i => side_from(corners, i)).filter(side => side.from != side.to)
}

pub spec fn side_from(corners: [(Point, Border)], i: Int) -> Segment {
  (from, border) = corners.get(i) else (Point(0, 0), Border.closed)
  Segment { from, to: (corners.get(i + 1) else corners.get(0))?.0 else from, border }
}

pub spec fn backward(sides: [Segment]) -> [Segment] {
  sides.reversed().map(side => Segment { ..side, from: side.to, to: side.from })
}

// Whether a point is to the left of each side, or on its line if it's closed.
pub spec fn is_left_of(sides: [Segment], point: Point) -> Bool {
  every side in sides { side.allows(point) }
}

pub spec fn Segment.allows(self, point: Point) -> Bool {
  cross(@from, @to, point) > 0 or (cross(@from, @to, point) == 0 and @border is :closed)
}

// Whether no corner is to the right of any side, and some corner is off some side's line.
pub spec fn is_convex_polygon(sides: [Segment]) -> Bool {
  (every side in sides {
    every other in sides {
      cross(side.from, side.to, other.from) >= 0 and cross(side.from, side.to, other.to) >= 0
    }
  })
    and any side in sides {
      any other in sides { cross(side.from, side.to, other.to) > 0 }
    }
}

// Whether the sides go counterclockwise around a convex polygon, and those that are kept bound it.
pub spec fn is_outline(kept: [Segment], sides: [Segment]) -> Bool {
  is_convex_polygon(sides)
    and kept.size > 0
    and (every i in 0..kept.size {
      turns_into(kept[i], kept[if i + 1 < kept.size { i + 1 } else { 0 }])
    })
    and (every side in kept { sides.has(side) })
    and every point: Point { is_left_of(kept, point) == is_left_of(sides, point) }
}

// Whether a segment ends on another's line, and turns left there.
pub spec fn turns_into(first: Segment, second: Segment) -> Bool {
  cross(second.from, second.to, first.to) == 0 and cross(second.from, second.to, first.from) > 0
}
