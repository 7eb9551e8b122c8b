import random

import ./grid { cell_at }
import ./line { Side, joining }

// The side that floats put a cell on, or none if it's too close to call.
pub fn estimate(grid: Grid, blur: u16, line: Line, cell: Cell) -> Side? {
  ruler = Frame.new(grid, blur).ruler(FloatLine.of(line))
  height = ruler.height(cell)
  if height > ruler.margin { :above } else if height < -ruler.margin { :below } else { none }
}

fn estimate_at(grid: Grid, line: Line, point: Point) -> Side? {
  estimate(grid, 0, line, cell_at(grid.place(point)))
}

fn expect_never_wrong(points: [Point], line: Line) {
  grid = Grid.around(points)
  for point in points {
    if estimate_at(grid, line, point) is some(side) { expect side == line.side(point) }
  }
}

test "a frame of up to 65,536 units keeps its points exactly" {
  corner = each(Int.min_value(), -7, Int.max_value() - 65_536)
  points = [Point(corner, corner + 65_535), Point(corner + 65_535, corner)]
  grid = Grid.around(points)
  expect points.all(point => Frame.new(grid, 0).point_at(cell_at(grid.place(point))) == point)
  expect not Grid.around([Point(0, corner), Point(0, corner + 65_536)]).is_exact()
}

test "a point that's one unit from a line is told apart from it" {
  grid = Grid.around([Point(900_000, 900_000), Point(905_000, 905_000)])
  line = joining(Point(0, 0), Point(1_000_000, 1_000_000))
  expect estimate_at(grid, line, Point(902_000, 902_001)) == :above
  expect estimate_at(grid, line, Point(902_000, 902_000)) is none
  expect estimate_at(grid, line, Point(902_000, 901_999)) == :below
}

test "an estimate is never on the wrong side" (first: Point, rest: List<Point>, line: Line) {
  expect_never_wrong(rest + [first], line)
}

test "an estimate is never wrong about points that graze a line, at any scale" (seed: Int) {
  var rng = random.new(seed)
  draw = [0, 8, 20, 31, 45, 52, 57].map(bits => rng.between(-(1 << bits), 1 << bits))
  for _ in 0..30 {
    [x, y, dx, dy] = rng.sample(draw + draw, 4) else panic("four were drawn")
    points = List.filled_by(8, i => Point(x + i * dx + rng.between(-1, 1), y + i * dy))
    expect_never_wrong(points, joining(Point(x - 20 * dx, y - 20 * dy), points[rng.below(8)]))
    expect_never_wrong(points, joining(Point(x, y), Point(x + dx, y + dy)))
  }
}
