// A hull in one cache line: a convex polygon of up to 16 cells, which is within its frame's slack
// of the true hull. Most small hulls fit exactly.

import masks { bitmask_x16 }

import ./corners { corners_of }
import ./frame { Cell, Frame, Ruler, Segment, cell_at, column, row }
import ./line { Point }

const corner_count = 16

// The corners run counterclockwise, and the first is repeated to fill what's left.
pub type Sketch { corners: [Cell; corner_count] }

pub fn Sketch.blank() -> Sketch { Sketch { corners: [0; corner_count] } }

// Also returns how many cells the frame has to be loosened by, for the corners that were left out.
pub fn Sketch.of(hull_corners: [Point], frame: Frame) -> (Sketch, F32) {
  var outline = hull_corners.map(corner => {
    cell = frame.cell_of(corner)
    Point(column(cell), row(cell))
  })

  // Rounding can leave dents.
  if not frame.is_exact() { outline = corners_of(outline) }
  error = if outline.size > corner_count { simplify(edit outline) } else { 0.0 }
  var corners = [cell_at(u16(outline[0].x), u16(outline[0].y)); corner_count]
  for i, corner in outline { corners[i] = cell_at(u16(corner.x), u16(corner.y)) }
  (Sketch { corners }, F32(error))
}

// The corners that lie between two that are kept, and the one that's furthest from their chord.
data Gap { start: Int, end: Int, furthest: Int, distance: F64 }

// Keeps the corners that matter most, and returns how far the others are from what's kept.
fn simplify(edit outline: List<Point>) -> F64 {
  var gaps = [gap_between(outline, 0, outline.size)].list()
  loop {
    at = gaps.find_max_by(gap => gap.distance) else panic("there's always a gap")
    widest = gaps[at]
    if gaps.size == corner_count {
      outline = gaps.map(gap => outline[gap.start])
      return widest.distance
    }

    gaps[at] = gap_between(outline, widest.start, widest.furthest)
    gaps.insert(at + 1, gap_between(outline, widest.furthest, widest.end))
  }
}

fn gap_between(outline: [Point], start: Int, end: Int) -> Gap {
  (from, to) = (outline[start], outline[if end < outline.size { end } else { 0 }])
  (dx, dy) = (F64(to.x - from.x), F64(to.y - from.y))
  scale = 1.0 / max(dx * dx + dy * dy, 1.0)
  var furthest = start, most = 0.0
  for at in start + 1..end {
    (x, y) = (F64(outline[at].x - from.x), F64(outline[at].y - from.y))
    along = ((x * dx + y * dy) * scale).clamp(0.0, 1.0)
    square = (x - along * dx) * (x - along * dx) + (y - along * dy) * (y - along * dy)
    if square > most { (furthest, most) = (at, square) }
  }

  Gap { start, end, furthest, distance: most.sqrt() }
}

// The hull's own corners, if the frame is exact and none was left out.
pub fn Sketch.points(self, frame: Frame) -> List<Point> {
  size = 1 + @corners.count(cell => cell != @corners[0])
  @corners[..size].map(cell => frame.point_at(cell))
}

// A bit for each point that's surely above a line, and for each that's surely below it.
pub data Sides { above: u64, below: u64 }

pub inline fn Sketch.sides(self, ruler: Ruler) -> Sides {
  var heights = [F32(0); corner_count]
  for k in 0..corner_count { heights[k] = ruler.height(@corners[k]) }
  Sides {
    above: bitmask_x16(k => heights[k] > ruler.margin),
    below: bitmask_x16(k => heights[k] < -ruler.margin),
  }
}

// What a sketch's sides say of the true hull. If none of the three holds, it's too close to call.
pub inline fn Sides.is_above(self) -> Bool { @above == 0xffff }
pub inline fn Sides.is_below(self) -> Bool { @below == 0xffff }
pub inline fn Sides.is_crossed(self) -> Bool { (@above != 0) & (@below != 0) }

// A sketch's edges. A point is `dx * y - dy * x - offset` deep inside one, in cells times the
// edge's length. The edges that only fill a sketch have no length, so nothing is beyond them.
pub type Edges { dx: [F32; corner_count], dy: [F32; corner_count], offset: [F32; corner_count] }

pub inline fn Sketch.edges(self) -> Edges {
  var next = [Cell(0); corner_count]
  for k in 0..corner_count { next[k] = @corners[(k + 1) % corner_count] }

  var dx = [F32(0); corner_count], dy = [F32(0); corner_count], offset = [F32(0); corner_count]
  for k in 0..corner_count {
    (x, y) = (F32(column(@corners[k])), F32(row(@corners[k])))
    dx[k] = F32(column(next[k])) - x
    dy[k] = F32(row(next[k])) - y
    offset[k] = dx[k] * y - dy[k] * x
  }

  Edges { dx, dy, offset }
}

// If neither holds, it's too close to call.
pub data Reach { is_missed: Bool, is_met: Bool }

// Whether a segment reaches the true hull, given that its line crosses it. It misses just if both
// of its ends are beyond one edge.
pub inline fn Edges.reach(self, segment: Segment) -> Reach {
  var depths = [F32(0); corner_count], margins = [F32(0); corner_count]
  for k in 0..corner_count {
    from = @dx[k].mul_add(segment.from_y, -@dy[k].mul_add(segment.from_x, @offset[k]))
    to = @dx[k].mul_add(segment.to_y, -@dy[k].mul_add(segment.to_x, @offset[k]))
    depths[k] = if from > to { from } else { to }
    margins[k] = @dx[k].abs().mul_add(segment.y_slack, @dy[k].abs() * segment.x_slack)
  }

  Reach {
    is_missed: bitmask_x16(k => depths[k] < -margins[k]) != 0,
    is_met: bitmask_x16(k => depths[k] < margins[k]) == 0,
  }
}
