// What the estimates of a sketch or a cell say about the true points, if the margins hold.

import ../chain { reaches_all }
import ../corners { spans }
import ../frame { Frame }
import ../grid { Cell, Grid, position_of }
import ../line { Line, Point, Slope }
import ../margins {
  height_is_right, heights_are_right, margins_hold, ruler_for, sides_for, tells_reach,
}
import ../sketch { Sides, Sketch, product_is_bounded, stretch }
import ./spot { same_hull }

pub spec fn are_right_sides(sides: Sides, line: Line, points: [Point]) -> Bool {
  (not sides.is_above() or every point in points { line.height(point) > 0 })
    and (not sides.is_below() or every point in points { line.height(point) < 0 })
    and (sides.above == 0 or any point in points { line.height(point) > 0 })
    and (sides.below == 0 or any point in points { line.height(point) < 0 })
}

pub spec fn tells_sides(sketch: Sketch, frame: Frame, points: [Point]) -> Bool {
  opaque

  every line: Line {
    are_right_sides(sides_for(sketch, frame, line), line, points)
  }
}

pub spec fn tells_side(frame: Frame, cell: Cell, point: Point) -> Bool {
  opaque

  every line: Line {
    (line.height(point) > 0 or not ruler_for(frame, line).says_above(cell))
      and (line.height(point) < 0 or not ruler_for(frame, line).says_below(cell))
  }
}

// A point's height is within the doubt of any cell's that's near enough to its own.
proof fn point_is_near_cell(grid: Grid, position: Point, point: Point, line: Line, blur: Int) {
  require grid.is_at(position, point), blur >= 0

  spec slope = cell_slope(grid, line)
  claim (line.height(point) - grid.height(line, position)).abs() + stretch(slope, blur)
    <= grid.doubt(line, blur)
  claim stretch(slope, blur) >= 0

  (x_off, y_off) = (
    point.x - grid.low.x - position.x * grid.x_step(),
    point.y - grid.low.y - position.y * grid.y_step(),
  )
  product_is_bounded(line.a, x_off, grid.x_step() - 1)
  product_is_bounded(line.b, y_off, grid.y_step() - 1)
}

spec fn cell_slope(grid: Grid, line: Line) -> Slope {
  Slope { a: line.a * grid.x_step(), b: line.b * grid.y_step() }
}

proof fn use_margin(grid: Grid, blur: u16, line: Line, cell: Cell) {
  require margins_hold()

  claim height_is_right(grid, blur, line, cell)

  unfold heights_are_right()
}

pub proof fn cell_tells_side(grid: Grid, blur: u16, cell: Cell, point: Point) {
  require margins_hold(), grid.is_at(position_of(cell), point)

  claim tells_side(Frame.new(grid, blur), cell, point)

  frame = Frame.new(grid, blur)
  prove every line: Line {
    (line.height(point) > 0 or not ruler_for(frame, line).says_above(cell))
      and (line.height(point) < 0 or not ruler_for(frame, line).says_below(cell))
  } by {
    use_margin(grid, blur, line, cell)
    point_is_near_cell(grid, position_of(cell), point, line, blur)
  }
}

// A point is no higher than some corner's cell, give or take the doubt, and no lower than
// another's.
proof fn point_is_near_sketch(
  sketch: Sketch,
  grid: Grid,
  least_blur: Int,
  blur: Int,
  position: Point,
  point: Point,
  line: Line,
) {
  require grid.is_at(position, point), sketch.reaches(position, least_blur), 0 <= least_blur <= blur

  claim any cell in sketch.corners {
    line.height(point) <= grid.height(line, position_of(cell)) + grid.doubt(line, blur)
  }

  claim any cell in sketch.corners {
    line.height(point) >= grid.height(line, position_of(cell)) - grid.doubt(line, blur)
  }

  point_is_near_cell(grid, position, point, line, blur)
  up = cell_slope(grid, line)
  down = Slope { a: -up.a, b: -up.b }
  prove stretch(up, least_blur) <= stretch(up, blur)
    and stretch(down, least_blur) == stretch(up, least_blur)
  prove every other: Point {
    grid.height(line, position) - grid.height(line, other) == up.height(position) - up.height(other)
      and down.height(other) == -up.height(other)
  }
}

proof fn read_masks(sides: Sides) {
  require every k in 16..64 { not has_bit(sides.above, k) and not has_bit(sides.below, k) }

  claim if sides.is_above() {
    every k in 0..16 { has_bit(sides.above, k) }
  }

  claim if sides.is_below() {
    every k in 0..16 { has_bit(sides.below, k) }
  }

  claim sides.above == 0 or any k in 0..16 { has_bit(sides.above, k) }
  claim sides.below == 0 or any k in 0..16 { has_bit(sides.below, k) }
}

proof fn sketch_tells_line(
  sketch: Sketch,
  grid: Grid,
  least_blur: u16,
  blur: u16,
  points: [Point],
  line: Line,
) {
  require margins_hold(), sketch.is_near(points, grid, least_blur), least_blur <= blur

  spec frame = Frame.new(grid, blur)
  claim are_right_sides(sides_for(sketch, frame, line), line, points)

  (ruler, sides) = (ruler_for(frame, line), sides_for(sketch, frame, line))
  read_masks(sides)
  prove every cell in sketch.corners {
    grid.has_cell(position_of(cell)) and height_is_right(grid, blur, line, cell)
  } by {
    use_margin(grid, blur, line, cell)
  }

  prove every cell in sketch.corners {
    every point in points {
      if grid.is_at(position_of(cell), point) {
        (line.height(point) - grid.height(line, position_of(cell))).abs() <= grid.doubt(line, blur)
      }
    }
  } by {
    if grid.is_at(position_of(cell), point) {
      point_is_near_cell(grid, position_of(cell), point, line, blur)
    }
  }

  prove every point in points {
    every position: Point {
      if grid.is_at(position, point) and sketch.reaches(position, least_blur) {
        (line.height(point) > 0 or not sides.is_above())
          and (line.height(point) < 0 or not sides.is_below())
      }
    }
  } by {
    if grid.is_at(position, point) and sketch.reaches(position, least_blur) {
      point_is_near_sketch(sketch, grid, least_blur, blur, position, point, line)
    }
  }
}

// The corners are on the same sides of a line as all the points are.
proof fn corners_keep_sides(corners: [Point], points: [Point], line: Line) {
  require spans(corners, points)

  claim every corner in corners { points.has(corner) }
  claim every point in points {
    any corner in corners { line.height(point) <= line.height(corner) }
  }

  claim every point in points {
    any corner in corners { line.height(point) >= line.height(corner) }
  }

  prove reaches_all(corners, Slope { a: line.a, b: line.b }, points)
  prove reaches_all(corners, Slope { a: -line.a, b: -line.b }, points)
}

pub proof fn sketch_tells_sides(
  sketch: Sketch,
  grid: Grid,
  least_blur: u16,
  blur: u16,
  corners: [Point],
) {
  require margins_hold(), sketch.is_near(corners, grid, least_blur), least_blur <= blur

  spec frame = Frame.new(grid, blur)
  claim tells_sides(sketch, frame, corners)

  prove every line: Line {
    are_right_sides(sides_for(sketch, frame, line), line, corners)
  } by {
    sketch_tells_line(sketch, grid, least_blur, blur, corners, line)
  }
}

pub proof fn sides_follow_hull(sketch: Sketch, frame: Frame, corners: [Point], points: [Point]) {
  require spans(corners, points), tells_sides(sketch, frame, corners)

  claim tells_sides(sketch, frame, points)

  unfold tells_sides(sketch, frame, corners)
  prove every line: Line {
    are_right_sides(sides_for(sketch, frame, line), line, points)
  } by {
    corners_keep_sides(corners, points, line)
  }
}

pub proof fn reach_follows_hull(sketch: Sketch, frame: Frame, corners: [Point], points: [Point]) {
  require spans(corners, points), tells_reach(sketch, frame, corners)

  claim tells_reach(sketch, frame, points)

  same_hull(corners, points)
  unfold tells_reach(sketch, frame, points)
}
