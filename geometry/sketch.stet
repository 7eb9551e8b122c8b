// A hull in one cache line: a convex polygon of up to 16 cells, which is within its frame's slack
// of the true hull. Most small hulls fit exactly.

part proofs/sketch

import masks { bitmask_x16 }

import ./corners { corners_of, spans }
import ./frame { Frame, Ruler, FloatSegment }
import ./grid { Cell, Grid, cell_at, column, is_position, position_of, row }
import ./line { Line, Point, Slope }
import ./outline { after }

const corner_count = 16

// A distance is measured to the nearest of this many points along a chord.
const chord_parts = 1 << 20

// The corners run counterclockwise, and the first is repeated to fill what's left.
pub type Sketch { pub readonly corners: [Cell; corner_count] }

pub fn Sketch.blank() -> Sketch { Sketch { corners: [0; corner_count] } }

// Also returns its blur, which is how many cells the corners that were left out may be from it.
pub fn Sketch.of(hull_corners: [Point], grid: Grid) -> (Sketch, u16) {
  require hull_corners.size > 0
  proved require every corner in hull_corners { grid.has(corner) }

  claim result.0.is_near(hull_corners, grid, result.1)

  var outline = hull_corners.map(corner => grid.place(corner))
  spec positions = outline

  // Rounding can leave dents.
  if not grid.is_exact() { outline = corners_of(outline) }
  spec convex = outline
  blur = if outline.size > corner_count { simplify(edit outline) } else { 0 }
  sketch = Sketch.with_corners(outline)
  proof near_after_all(sketch, outline, convex, positions, hull_corners, grid, blur)
  (sketch, blur)
}

fn Sketch.with_corners(outline: [Point]) -> Sketch {
  require 0 < outline.size <= corner_count
  proved require are_positions(outline)

  claim every k in 0..corner_count {
    position_of(result.corners[k]) == outline[if k < outline.size { k } else { 0 }]
  }

  var corners = [cell_at(outline[0]); corner_count]
  for i, corner in outline { corners[i] = cell_at(corner) }
  Sketch { corners }
}

// Keeps the corners that matter most, and returns how far the others are from what's kept.
fn simplify(edit outline: List<Point>) -> u16 {
  proved require outline.size > 0 and are_positions(outline)

  claim 0 < outline.size <= corner_count and is_within(outline, old outline, result)

  starts = most_telling(outline)
  kept = starts.map(at => outline[at])
  var blur = u16(0), side = 0
  for at, corner in outline {
    // No corner so far is further out than the kept ones by more than `blur`.
    invariant every slope: Slope {
      every i in 0..at {
        any each in kept {
          slope.height(outline[i]) <= slope.height(each) + stretch(slope, blur)
        }
      }
    }

    if starts.get(side + 1) == at { side += 1 }
    blur = max(blur, distance(corner, kept[side], after(kept, side)))
    proof stretch_grows(blur)
  }

  outline = kept
  blur
}

// The most that a position is from some point of a chord, along either axis.
fn distance(position: Point, from: Point, to: Point) -> u16 {
  proved require is_position(position) and is_position(from) and is_position(to)

  claim every slope: Slope {
    slope.height(position) <= max(slope.height(from), slope.height(to)) + stretch(slope, result)
  }

  (dx, dy, x, y) = (to.x - from.x, to.y - from.y, position.x - from.x, position.y - from.y)
  along = ((x * dx + y * dy) * chord_parts / max(dx * dx + dy * dy, 1)).clamp(0, chord_parts)
  (x_off, y_off) = (x * chord_parts - along * dx, y * chord_parts - along * dy)
  cells = u16(max(x_off.abs(), y_off.abs()).ceil_div(chord_parts))
  proof near_a_chord(position, from, to, along, x_off, y_off, cells)
  cells
}

// The corners that lie between two that are kept, and the one that's furthest from their chord,
// with the square of its distance.
data Gap { start: Int, end: Int, furthest: Int, square: F64 }

// Chooses which corners to keep. Only speed depends on how well it does.
fn most_telling(outline: [Point]) -> List<Int> {
  proved require outline.size > 0 and are_positions(outline)

  claim result.size == corner_count and every at in result { 0 <= at < outline.size }

  var gaps = [gap_between(outline, 0, outline.size)].list()
  while gaps.size < corner_count {
    invariant 0 < gaps.size <= corner_count and every gap in gaps { gap.is_in(outline) }

    at = gaps.find_max_by(gap => gap.square) else panic("there's always a gap")
    widest = gaps[at]
    gaps[at] = gap_between(outline, widest.start, widest.furthest)
    gaps.insert(at + 1, gap_between(outline, widest.furthest, widest.end))
  }

  gaps.map(gap => gap.start)
}

fn gap_between(outline: [Point], start: Int, end: Int) -> Gap {
  proved require 0 <= start < outline.size and 0 <= end <= outline.size and are_positions(outline)

  claim result.is_in(outline)

  (from, to) = (outline[start], outline[if end < outline.size { end } else { 0 }])
  (dx, dy) = (F64(to.x - from.x), F64(to.y - from.y))
  scale = 1.0 / max(dx * dx + dy * dy, 1.0)
  var furthest = start, most = 0.0
  for at in start + 1..end {
    (x, y) = (F64(outline[at].x - from.x), F64(outline[at].y - from.y))
    along = ((x * dx + y * dy) * scale).clamp(0.0, 1.0)
    square = (x - along * dx) * (x - along * dx) + (y - along * dy) * (y - along * dy)
    if square > most { (furthest, most) = (at, square) }
  }

  Gap { start, end, furthest, square: most }
}

// The hull's own corners, if the frame is exact and none was left out.
pub fn Sketch.points(self, frame: Frame) -> List<Point> {
  proved require frame.is_exact() and every cell in @corners {
    any point: Point { frame.is_at(cell, point) }
  }

  claim result.size > 0 and @lists(frame, result)

  var size = corner_count
  while size > 1 and @corners[size - 1] == @corners[0] {
    invariant 1 <= size <= corner_count
      and every k in size..corner_count { @corners[k] == @corners[0] }

    size -= 1
  }

  @corners[..size].map(cell => frame.point_at(cell))
}

// A bit for each point that's surely above a line, and for each that's surely below it.
pub data Sides { above: u64, below: u64 }

pub inline fn Sketch.sides(self, ruler: Ruler) -> Sides {
  claim result.are_of(@corners, ruler)

  row_sides(@corners, ruler)
}

pub inline fn row_sides(cells: [Cell], ruler: Ruler) -> Sides {
  require cells.size == 16

  claim result.are_of(cells, ruler)

  var heights = [F32(0); 16]
  for k in 0..16 { heights[k] = ruler.height(cells[k]) }
  Sides {
    above: bitmask_x16(k => heights[k] > ruler.margin),
    below: bitmask_x16(k => heights[k] < -ruler.margin),
  }
}

pub spec fn Sides.are_of(self, cells: [Cell], ruler: Ruler) -> Bool {
  every k in 0..64 {
    has_bit(@above, k) == (k < cells.size and ruler.says_above(cells[k]))
      and has_bit(@below, k) == (k < cells.size and ruler.says_below(cells[k]))
  }
}

// What a sketch's sides say of the true hull. If none of the three holds, it's too close to call.
pub inline fn Sides.is_above(self) -> Bool { @above == 0xffff }
pub inline fn Sides.is_below(self) -> Bool { @below == 0xffff }
pub inline fn Sides.is_crossed(self) -> Bool { (@above != 0) & (@below != 0) }

// A sketch's edges. A point is `dx * y - dy * x - offset` deep inside one, in cells times the
// edge's length. The edges that only fill a sketch have no length, so nothing is beyond them.
pub type Edges { dx: [F32; corner_count], dy: [F32; corner_count], offset: [F32; corner_count] }

pub inline fn Sketch.edges(self) -> Edges {
  var next = [Cell(0); corner_count]
  for k in 0..corner_count { next[k] = @corners[(k + 1) % corner_count] }

  var dx = [F32(0); corner_count], dy = [F32(0); corner_count], offset = [F32(0); corner_count]
  for k in 0..corner_count {
    (x, y) = (F32(column(@corners[k])), F32(row(@corners[k])))
    dx[k] = F32(column(next[k])) - x
    dy[k] = F32(row(next[k])) - y
    offset[k] = dx[k] * y - dy[k] * x
  }

  Edges { dx, dy, offset }
}

// If neither holds, it's too close to call.
pub data Reach { is_missed: Bool, is_met: Bool }

// Whether a segment reaches the true hull, given that its line crosses it. It misses just if both
// of its ends are beyond one edge.
pub inline fn Edges.reach(self, segment: FloatSegment) -> Reach {
  var depths = [F32(0); corner_count], margins = [F32(0); corner_count]
  for k in 0..corner_count {
    from = @dx[k].mul_add(segment.from_y, -@dy[k].mul_add(segment.from_x, @offset[k]))
    to = @dx[k].mul_add(segment.to_y, -@dy[k].mul_add(segment.to_x, @offset[k]))
    depths[k] = if from > to { from } else { to }
    margins[k] = @dx[k].abs().mul_add(segment.y_slack, @dy[k].abs() * segment.x_slack)
  }

  Reach {
    is_missed: bitmask_x16(k => depths[k] < -margins[k]) != 0,
    is_met: bitmask_x16(k => depths[k] < margins[k]) == 0,
  }
}

// Whether each corner is the cell of one of the points, and no point's cell is more than `blur`
// cells beyond the sketch.
pub spec fn Sketch.is_near(self, points: [Point], grid: Grid, blur: Int) -> Bool {
  opaque

  (every cell in @corners {
    any point in points { grid.is_at(position_of(cell), point) }
  })
    and every point in points {
      any position: Point { grid.is_at(position, point) and @reaches(position, blur) }
    }
}

pub spec fn Sketch.reaches(self, position: Point, blur: Int) -> Bool {
  every slope: Slope {
    any cell in @corners {
      slope.height(position) <= slope.height(position_of(cell)) + stretch(slope, blur)
    }
  }
}

// The most height that a step of `blur` cells along each axis can gain.
pub spec fn stretch(slope: Slope, blur: Int) -> Int { (slope.a.abs() + slope.b.abs()) * blur }

// Whether these are the points at its corners.
pub spec fn Sketch.lists(self, frame: Frame, points: [Point]) -> Bool {
  (every cell in @corners {
    any point in points { frame.is_at(cell, point) }
  })
    and every point in points {
      any cell in @corners { frame.is_at(cell, point) }
    }
}
