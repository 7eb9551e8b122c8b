// Why a sketch is within its blur of the hull that it stands for.

part of sketch

spec fn are_positions(points: [Point]) -> Bool {
  every point in points { is_position(point) }
}

spec fn Gap.is_in(self, outline: [Point]) -> Bool {
  0 <= @start < outline.size and 0 <= @furthest < outline.size and 0 <= @end <= outline.size
}

spec fn is_within(kept: [Point], positions: [Point], blur: Int) -> Bool {
  (every each in kept { positions.has(each) }) and every slope: Slope {
    every position in positions {
      any each in kept {
        slope.height(position) <= slope.height(each) + stretch(slope, blur)
      }
    }
  }
}

pub proof fn stretch_grows(most: Int) {
  claim every slope: Slope {
    every blur: u16 { blur > most or stretch(slope, blur) <= stretch(slope, most) }
  }
}

pub proof fn product_is_bounded(a: Int, x: Int, limit: Int) {
  require -limit <= x <= limit

  claim -a.abs() * limit <= a * x <= a.abs() * limit
}

proof fn near_a_chord(
  position: Point,
  from: Point,
  to: Point,
  along: Int,
  x_off: Int,
  y_off: Int,
  cells: Int,
) {
  require 0 <= along <= chord_parts
  require x_off == (position.x - from.x) * chord_parts - along * (to.x - from.x)
  require y_off == (position.y - from.y) * chord_parts - along * (to.y - from.y)
  require x_off.abs() <= cells * chord_parts, y_off.abs() <= cells * chord_parts

  claim every slope: Slope {
    slope.height(position) <= max(slope.height(from), slope.height(to)) + stretch(slope, cells)
  } by {
    rise = slope.height(to) - slope.height(from)
    prove chord_parts * (slope.height(position) - slope.height(from))
      == along * rise + slope.a * x_off + slope.b * y_off
  }
}

proof fn near_after_all(
  sketch: Sketch,
  outline: [Point],
  convex: [Point],
  positions: [Point],
  points: [Point],
  grid: Grid,
  blur: Int,
) {
  require 0 < outline.size <= corner_count,
    is_within(outline, convex, blur),
    spans(convex, positions)
  require every k in 0..corner_count {
    position_of(sketch.corners[k]) == outline[if k < outline.size { k } else { 0 }]
  }

  require positions.size == points.size,
    every i in 0..points.size { grid.is_at(positions[i], points[i]) }

  claim sketch.is_near(points, grid, blur)

  prove every each in outline {
    any cell in sketch.corners { position_of(cell) == each }
  }
}
