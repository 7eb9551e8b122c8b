// A grid in floats, which estimates the heights of its cells over a line.
//
// Each estimate has a margin that covers every rounding. One beyond the margin has the true
// height's sign. One within it decides nothing, and the caller has to use exact arithmetic.
// margins.stet says that precisely.

import ./grid { Cell, Grid, column, row, shift_for }
import ./line { Line, Point }

// This is several times what a few operations on F32s can lose, as a share of their operands.
const float_error: F32 = 1.0 / 1_048_576.0

// The same, for F64s.
const double_error = 1.0 / 281_474_976_710_656.0

// Cells are `step` units wide. `slack` is how many cells a stored position may be from the true
// one, including what an estimate's own rounding amounts to.
pub type Axis { pub readonly origin: Int, step: F32, slack: F32 }

fn Axis.new(low: Int, high: Int, blur: u16) -> Axis {
  require low <= high

  claim result.origin == low and (result.step == 1.0) == (shift_for(low, high) == 0)

  shift = shift_for(low, high)
  (step, cells) = (F32(1 << shift), F32((u64(i128(high) - low) >> shift) + 1))
  stray = F32(Int(blur) + Int(shift > 0))
  rounding = float_error * (cells + stray) + F32(double_error * F64(low).abs()) / step
  Axis { origin: low, step, slack: rounding + stray }
}

pub type Frame { pub readonly x: Axis, pub readonly y: Axis }

pub fn Frame.blank() -> Frame {
  axis = Axis { origin: 0, step: 0.0, slack: 0.0 }
  Frame { x: axis, y: axis }
}

// It allows for positions that are up to `blur` cells from the true ones.
pub fn Frame.new(grid: Grid, blur: u16) -> Frame {
  claim result.is_exact() == grid.is_exact()
  claim result.x.origin == grid.low.x and result.y.origin == grid.low.y

  Frame { x: Axis.new(grid.low.x, grid.high.x, blur), y: Axis.new(grid.low.y, grid.high.y, blur) }
}

// Whether each cell is one point.
pub fn Frame.is_exact(self) -> Bool { @x.step == 1.0 and @y.step == 1.0 }

pub fn Frame.point_at(self, cell: Cell) -> Point {
  proved require @is_exact() and any point: Point { @is_at(cell, point) }

  claim @is_at(cell, result)

  Point(@x.origin + column(cell), @y.origin + row(cell))
}

pub spec fn Frame.is_at(self, cell: Cell, point: Point) -> Bool {
  point.x == @x.origin + column(cell) and point.y == @y.origin + row(cell)
}

// A line's coefficients, scaled down so that no height in any frame overflows an F32.
pub type FloatLine { a: F64, b: F64, c: F64, short_a: F32, short_b: F32 }

pub fn FloatLine.of(line: Line) -> FloatLine {
  scale = 1.0 / 4_294_967_296.0
  (a, b) = (scale * F64(line.a), scale * F64(line.b))
  FloatLine { a, b, c: scale * F64(line.c), short_a: F32(a), short_b: F32(b) }
}

// Estimates the heights of a frame's cells over one line.
pub type Ruler { per_column: F32, per_row: F32, base: F32, pub readonly margin: F32 }

pub inline fn Frame.ruler(self, line: FloatLine) -> Ruler {
  (per_column, per_row) = (line.short_a * @x.step, line.short_b * @y.step)
  Ruler {
    per_column,
    per_row,
    base: F32(line.a.mul_add(F64(@x.origin), line.b.mul_add(F64(@y.origin), -line.c))),
    margin: per_column.abs().mul_add(@x.slack, per_row.abs() * @y.slack),
  }
}

pub inline fn Ruler.height(self, cell: Cell) -> F32 {
  @per_column.mul_add(F32(column(cell)), @per_row.mul_add(F32(row(cell)), @base))
}

pub spec fn Ruler.says_above(self, cell: Cell) -> Bool {
  opaque

  @height(cell) > @margin
}

pub spec fn Ruler.says_below(self, cell: Cell) -> Bool {
  opaque

  @height(cell) < -@margin
}

// A segment's ends, in cells. They may be far outside the frame, so they have their own slack.
pub data FloatSegment { from_x: F32, from_y: F32, to_x: F32, to_y: F32, x_slack: F32, y_slack: F32 }

pub inline fn Frame.segment(self, from: (F64, F64), to: (F64, F64)) -> FloatSegment {
  (from_x, to_x, x_slack) = @x.place(from.0, to.0)
  (from_y, to_y, y_slack) = @y.place(from.1, to.1)
  FloatSegment { from_x, from_y, to_x, to_y, x_slack, y_slack }
}

inline fn Axis.place(self, from: F64, to: F64) -> (F32, F32, F32) {
  scale = 1.0 / @step
  (start, end) = (scale * F32(from - F64(@origin)), scale * F32(to - F64(@origin)))
  (start, end, float_error.mul_add(start.abs() + end.abs(), @slack))
}
