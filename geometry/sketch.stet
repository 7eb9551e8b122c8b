// A hull in one cache line: a convex polygon of up to 16 cells, which is within its frame's slack
// of the true hull. Most small hulls fit exactly.

import masks { bitmask_x16 }

import ./frame { Cell, Frame, Ruler, cell_at, column, float_error, row }
import ./hull { Hull }
import ./line { Point }

const corner_count = 16

// The corners run counterclockwise, and the first is repeated to fill what's left.
pub type Sketch { corners: [Cell; corner_count] }

// Also returns how many cells the frame has to be loosened by, for the corners that were left out.
pub fn Sketch.of(hull_corners: [Point], frame: Frame) -> (Sketch, F32) {
  var outline = hull_corners.map(corner => {
    cell = frame.cell_of(corner)
    Point(column(cell), row(cell))
  })

  // Rounding can leave dents.
  if not frame.is_exact() { outline = Hull.around(outline).corners() }
  error = if outline.size > corner_count { simplify(edit outline) } else { 0.0 }
  var corners = [cell_at(u16(outline[0].x), u16(outline[0].y)); corner_count]
  for i, corner in outline { corners[i] = cell_at(u16(corner.x), u16(corner.y)) }
  (Sketch { corners }, F32(error))
}

// The corners that lie between two that are kept, and the one that's furthest from their chord.
data Gap { start: Int, end: Int, furthest: Int, distance: F64 }

// Keeps the corners that matter most, and returns how far the others are from what's kept.
fn simplify(edit outline: List<Point>) -> F64 {
  var gaps = [gap_between(outline, 0, outline.size)].list()
  loop {
    at = gaps.find_max_by(gap => gap.distance) else panic("there's always a gap")
    widest = gaps[at]
    if gaps.size == corner_count {
      outline = gaps.map(gap => outline[gap.start])
      return widest.distance
    }

    gaps[at] = gap_between(outline, widest.start, widest.furthest)
    gaps.insert(at + 1, gap_between(outline, widest.furthest, widest.end))
  }
}

fn gap_between(outline: [Point], start: Int, end: Int) -> Gap {
  (from, to) = (outline[start], outline[if end < outline.size { end } else { 0 }])
  (dx, dy) = (F64(to.x - from.x), F64(to.y - from.y))
  scale = 1.0 / max(dx * dx + dy * dy, 1.0)
  var furthest = start, most = 0.0
  for at in start + 1..end {
    (x, y) = (F64(outline[at].x - from.x), F64(outline[at].y - from.y))
    along = ((x * dx + y * dy) * scale).clamp(0.0, 1.0)
    square = (x - along * dx) * (x - along * dx) + (y - along * dy) * (y - along * dy)
    if square > most { (furthest, most) = (at, square) }
  }

  Gap { start, end, furthest, distance: most.sqrt() }
}

// The hull's own corners, if the frame is exact and none was left out.
pub fn Sketch.points(self, frame: Frame) -> List<Point> {
  @corners.map(cell => frame.point_at(cell))
}

// A bit for each point that's surely above a line, and for each that's surely below it.
pub data Sides { above: u64, below: u64 }

pub inline fn Sketch.sides(self, ruler: Ruler) -> Sides {
  var heights = [F32(0); corner_count]
  for k in 0..corner_count { heights[k] = ruler.height(@corners[k]) }
  Sides {
    above: bitmask_x16(k => heights[k] > ruler.margin),
    below: bitmask_x16(k => heights[k] < -ruler.margin),
  }
}

// What a sketch's sides say of the true hull. If none of the three holds, it's too close to call.
pub inline fn Sides.is_above(self) -> Bool { @above == 0xffff }
pub inline fn Sides.is_below(self) -> Bool { @below == 0xffff }
pub inline fn Sides.is_crossed(self) -> Bool { (@above != 0) & (@below != 0) }

// A bit for each of a sketch's edges that a point is surely beyond, and for each that it may be.
//
// If a segment's line crosses a hull, the segment misses it just if both ends are beyond one edge.
pub data Beyond { surely: u16, maybe: u16 }

// The edges that only fill a sketch have no length, so no point is beyond them.
pub inline fn Sketch.beyond(self, frame: Frame, point_x: F64, point_y: F64) -> Beyond {
  (x, y) = (frame.x.position(point_x), frame.y.position(point_y))
  x_slack = float_error.mul_add(x.abs(), frame.x.slack)
  y_slack = float_error.mul_add(y.abs(), frame.y.slack)
  var next = [Cell(0); corner_count]
  for k in 0..corner_count { next[k] = @corners[(k + 1) % corner_count] }

  var depths = [F32(0); corner_count], margins = [F32(0); corner_count]
  for k in 0..corner_count {
    (from_x, from_y) = (F32(column(@corners[k])), F32(row(@corners[k])))
    (dx, dy) = (F32(column(next[k])) - from_x, F32(row(next[k])) - from_y)
    depths[k] = dx * (y - from_y) - dy * (x - from_x)
    margins[k] = dx.abs() * y_slack + dy.abs() * x_slack
  }

  Beyond {
    surely: bitmask_x16(k => depths[k] < -margins[k]),
    maybe: bitmask_x16(k => depths[k] < margins[k]),
  }
}
