import random

import ./frame { estimate }
import ./grid { cell_at }
import ./line { Offset, Side, joining }

// The claim is the assumption itself, in exact arithmetic.
fn checked_estimate(grid: Grid, blur: u16, line: Line, cell: Cell) -> Side? {
  tested claim height_is_right(grid, blur, line, cell)

  estimate(grid, blur, line, cell)
}

fn moved(point: Point, edit rng: random.Rng) -> Point {
  [x, y] = [point.x, point.y].map(value => {
    value.saturating_add(Int.wrap(rng.next()) >> min(rng.below(80), 63))
  }) else panic("a point has two coordinates")

  Point(x, y)
}

fn shifted(line: Line, shift: i128) -> Line? {
  Line { ..line, c: try Offset.of(try line.c.checked_add(shift)) }
}

// A margin is likeliest to fail for the nearest line that it calls, which bisection finds.
test "a height is right even when it's only just beyond its margin" (seed: Int) {
  var rng = random.new(seed)
  for _ in 0..20 {
    point = moved(Point(0, 0), edit rng)
    grid = Grid.around([point, moved(point, edit rng)])
    (blur, cell) = (u16(rng.below(1 << 16) >> rng.below(24)), cell_at(grid.place(point)))
    line = joining(point, moved(point, edit rng))
    for (sign, side) in [(-1, Side.above), (1, Side.below)] {
      var unsure = i128(0)
      for bit in reverse 0..126 {
        further = unsure + (i128(1) << bit)
        if shifted(line, sign * further) is some(other)
            and estimate(grid, blur, other, cell) is none {
          unsure = further
        }
      }

      nearest = shifted(line, sign * (unsure + 1)) else continue
      expect (checked_estimate(grid, blur, nearest, cell) else side) == side
    }
  }
}
