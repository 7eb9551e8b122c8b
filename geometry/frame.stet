// A grid of up to 65,536 by 65,536 cells that's laid over some points, so that each takes four
// bytes and a vector instruction can test sixteen of them.
//
// Heights over a line are estimated in floats, with a margin that covers every rounding. An
// estimate beyond the margin has the true height's sign. One within it decides nothing, and the
// caller has to use exact arithmetic.

import ./corners { bounds_of }
import ./line { Line, Point }

// A column in the low 16 bits, and a row in the high 16.
pub type Cell = u32

const cell_bits = 16

// This is several times what a few operations on F32s can lose, as a share of their operands.
const float_error: F32 = 1.0 / 1_048_576.0

// The same, for F64s.
const double_error = 1.0 / 281_474_976_710_656.0

// Cells are `step` units wide, which is a power of two. `slack` is how many cells a stored position
// may be from the true one, including what an estimate's own rounding amounts to.
pub type Axis { origin: Int, step: F32, pub readonly slack: F32 }

fn Axis.spanning(low: Int, high: Int) -> Axis {
  span = u64(i128(high) - low)
  shift = max(span.bit_width() - cell_bits, 0)
  step = F32(1 << shift)
  rounding = float_error * F32((span >> shift) + 1) + F32(double_error * F64(low).abs()) / step
  Axis { origin: low, step, slack: rounding + F32(Int(shift > 0)) }
}

// The step's logarithm, which is its float's exponent.
fn Axis.shift(self) -> Int { Int(@step.bits() >> 23) - 127 }

fn Axis.cell_of(self, value: Int) -> u16 { u16(u64(i128(value) - @origin) >> @shift()) }

pub type Frame { pub readonly x: Axis, pub readonly y: Axis }

pub fn Frame.blank() -> Frame {
  axis = Axis { origin: 0, step: 0.0, slack: 0.0 }
  Frame { x: axis, y: axis }
}

pub fn Frame.around(points: [Point]) -> Frame {
  require points.size > 0

  (low, high) = bounds_of(points)
  Frame { x: Axis.spanning(low.x, high.x), y: Axis.spanning(low.y, high.y) }
}

// Whether each cell is one point, so that `point_at` undoes `cell_of`.
pub fn Frame.is_exact(self) -> Bool { @x.step == 1.0 and @y.step == 1.0 }

pub fn Frame.cell_of(self, point: Point) -> Cell {
  cell_at(@x.cell_of(point.x), @y.cell_of(point.y))
}

pub fn Frame.point_at(self, cell: Cell) -> Point {
  require @is_exact()

  Point(@x.origin + column(cell), @y.origin + row(cell))
}

// Allows for positions that are up to this many cells further from the true ones.
pub fn Frame.loosened(self, cells: F32) -> Frame {
  Frame { x: Axis { ..@x, slack: @x.slack + cells }, y: Axis { ..@y, slack: @y.slack + cells } }
}

pub fn cell_at(x: u16, y: u16) -> Cell { u32(x) | (u32(y) << cell_bits) }
pub inline fn column(cell: Cell) -> i32 { i32(cell & 0xffff) }
pub inline fn row(cell: Cell) -> i32 { i32(cell >> cell_bits) }

// A line's coefficients, scaled down so that no height in any frame overflows an F32.
pub type FloatLine { a: F64, b: F64, c: F64, short_a: F32, short_b: F32 }

pub fn FloatLine.of(line: Line) -> FloatLine {
  scale = 1.0 / 4_294_967_296.0
  (a, b) = (scale * F64(line.a), scale * F64(line.b))
  FloatLine { a, b, c: scale * F64(line.c), short_a: F32(a), short_b: F32(b) }
}

// Estimates the heights of a frame's cells over one line.
pub type Ruler { per_column: F32, per_row: F32, base: F32, pub readonly margin: F32 }

pub inline fn Frame.ruler(self, line: FloatLine) -> Ruler {
  (per_column, per_row) = (line.short_a * @x.step, line.short_b * @y.step)
  Ruler {
    per_column,
    per_row,
    base: F32(line.a.mul_add(F64(@x.origin), line.b.mul_add(F64(@y.origin), -line.c))),
    margin: per_column.abs().mul_add(@x.slack, per_row.abs() * @y.slack),
  }
}

pub inline fn Ruler.height(self, cell: Cell) -> F32 {
  @per_column.mul_add(F32(column(cell)), @per_row.mul_add(F32(row(cell)), @base))
}

// A segment's ends, in cells. They may be far outside the frame, so they have their own slack.
pub data Segment { from_x: F32, from_y: F32, to_x: F32, to_y: F32, x_slack: F32, y_slack: F32 }

pub inline fn Frame.segment(self, from: (F64, F64), to: (F64, F64)) -> Segment {
  (from_x, to_x, x_slack) = @x.place(from.0, to.0)
  (from_y, to_y, y_slack) = @y.place(from.1, to.1)
  Segment { from_x, from_y, to_x, to_y, x_slack, y_slack }
}

inline fn Axis.place(self, from: F64, to: F64) -> (F32, F32, F32) {
  scale = 1.0 / @step
  (start, end) = (scale * F32(from - F64(@origin)), scale * F32(to - F64(@origin)))
  (start, end, float_error.mul_add(start.abs() + end.abs(), @slack))
}
