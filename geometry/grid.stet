// Up to 65,536 by 65,536 cells that are laid over some points, so that each point takes four bytes
// and a vector instruction can test sixteen of them.

import ./corners { bounds_of }
import ./line { Line, Point, Slope }

// A column in the low 16 bits, and a row in the high 16.
pub type Cell = u32

const cell_bits = 16

pub inline fn column(cell: Cell) -> i32 { i32(cell & 0xffff) }
pub inline fn row(cell: Cell) -> i32 { i32(cell >> cell_bits) }

// A position is a column and a row, as a Point.
pub inline fn cell_at(position: Point) -> Cell {
  proved require is_position(position)

  claim position_of(result) == position

  u32(u16(position.x)) | (u32(u16(position.y)) << cell_bits)
}

pub spec fn is_position(point: Point) -> Bool { 0 <= point.x < 65_536 and 0 <= point.y < 65_536 }

pub spec fn position_of(cell: Cell) -> Point { Point(column(cell), row(cell)) }

// The cells start at `low`, and are a power of two wide and high.
pub data Grid { low: Point, high: Point } where low.x <= high.x and low.y <= high.y

pub fn Grid.around(points: [Point]) -> Grid {
  require points.size > 0

  claim every point in points { result.has(point) }

  (low, high) = bounds_of(points)
  Grid { low, high }
}

// The logarithm of a cell's size along one axis.
pub inline fn shift_for(low: Int, high: Int) -> Int {
  require low <= high

  claim 0 <= result <= 48 and high - low < 65_536 << result

  max(u64(i128(high) - low).bit_width() - cell_bits, 0)
}

// Whether each cell is one point.
pub fn Grid.is_exact(self) -> Bool {
  shift_for(@low.x, @high.x) == 0 and shift_for(@low.y, @high.y) == 0
}

pub inline fn Grid.place(self, point: Point) -> Point {
  proved require @has(point)

  claim @is_at(result, point)

  Point(place_on_axis(@low.x, @high.x, point.x), place_on_axis(@low.y, @high.y, point.y))
}

inline fn place_on_axis(low: Int, high: Int, value: Int) -> Int {
  require low <= value <= high

  spec step = 1 << shift_for(low, high)
  claim 0 <= result < 65_536 and result * step <= value - low < result * step + step

  Int(u64(i128(value) - low) >> shift_for(low, high))
}

pub spec fn Grid.has(self, point: Point) -> Bool {
  @low.x <= point.x <= @high.x and @low.y <= point.y <= @high.y
}

pub spec fn Grid.x_step(self) -> Int { 1 << shift_for(@low.x, @high.x) }
pub spec fn Grid.y_step(self) -> Int { 1 << shift_for(@low.y, @high.y) }

// Whether the cell at a position has the point.
pub spec fn Grid.is_at(self, position: Point, point: Point) -> Bool {
  @has(point)
    and 0 <= position.x < 65_536
    and 0 <= position.y < 65_536
    and 0 <= point.x - @low.x - position.x * @x_step() < @x_step()
    and 0 <= point.y - @low.y - position.y * @y_step() < @y_step()
}

pub spec fn Grid.has_cell(self, position: Point) -> Bool {
  @low.x + position.x * @x_step() <= @high.x and @low.y + position.y * @y_step() <= @high.y
}

// The height of a cell's least point.
pub spec fn Grid.height(self, line: Line, position: Point) -> Int {
  line.a * (@low.x + position.x * @x_step()) + line.b * (@low.y + position.y * @y_step()) - line.c
}

// How much that can differ from the height of a point in the cell, or within `blur` cells of it.
pub spec fn Grid.doubt(self, line: Line, blur: Int) -> Int {
  line.a.abs() * (@x_step() * (blur + 1) - 1) + line.b.abs() * (@y_step() * (blur + 1) - 1)
}
