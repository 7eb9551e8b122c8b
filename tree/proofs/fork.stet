// Why a fork describes its halves' hulls.

part of fork

proof fn grid_has_all(grid: Grid, corners: [Point], points: [Point]) {
  require spans(corners, points), every corner in corners { grid.has(corner) }

  claim every point in points { grid.has(point) }

  prove reaches_all(corners, Slope { a: 1, b: 0 }, points)
    and reaches_all(corners, Slope { a: -1, b: 0 }, points)
  prove reaches_all(corners, Slope { a: 0, b: 1 }, points)
    and reaches_all(corners, Slope { a: 0, b: -1 }, points)
}

proof fn new_frame_is_of(grid: Grid, blur: u16) {
  spec frame = Frame.new(grid, blur)
  claim every cell: Cell {
    every point: Point {
      not grid.is_at(position_of(cell), point) or stands_for(frame, cell, point)
    }
  } by {
    if margins_hold() and grid.is_at(position_of(cell), point) {
      cell_tells_side(grid, blur, cell, point)
    }
  }
}

proof fn new_sketch_tells_sides(
  sketch: Sketch,
  grid: Grid,
  least_blur: u16,
  blur: u16,
  corners: [Point],
  points: [Point],
) {
  require margins_hold(),
    sketch.is_near(corners, grid, least_blur),
    least_blur <= blur,
    spans(corners, points)

  claim tells_sides(sketch, Frame.new(grid, blur), points)

  sketch_tells_sides(sketch, grid, least_blur, blur, corners)
  sides_follow_hull(sketch, Frame.new(grid, blur), corners, points)
}

proof fn nothing_is_lost(
  sketch: Sketch,
  frame: Frame,
  grid: Grid,
  corners: [Point],
  points: [Point],
) {
  require sketch.is_near(corners, grid, 0), grid.is_exact(), spans(corners, points)
  require frame.x.origin == grid.low.x, frame.y.origin == grid.low.y

  claim is_exact_sketch(sketch, frame, points)

  prove every listed: List<Point> { not sketch.lists(frame, listed) or spans(listed, points) } by {
    if sketch.lists(frame, listed) { listed_corners_span(sketch, frame, grid, corners, listed) }
  }
}

proof fn listed_corners_span(
  sketch: Sketch,
  frame: Frame,
  grid: Grid,
  corners: [Point],
  listed: [Point],
) {
  require sketch.is_near(corners, grid, 0), grid.is_exact(), sketch.lists(frame, listed)
  require frame.x.origin == grid.low.x, frame.y.origin == grid.low.y

  claim spans(listed, corners)

  prove grid.x_step() == 1 and grid.y_step() == 1

  prove every slope: Slope {
    every position: Point {
      every point: Point {
        not grid.is_at(position, point)
          or slope.height(point) == slope.height(position) + slope.height(grid.low)
      }
    }
  }
}

proof fn hull_follows_corners(hull: Hull, corners: [Point], points: [Point]) {
  require hull.is_around(corners), spans(corners, points)

  claim is_hull_of(hull, points)
}

// A half that describes some corners describes all the points that they span.
pub proof fn outline_follows_hull(
  fork: Fork,
  exact: Box<Exact>?,
  half: Int,
  corners: [Point],
  points: [Point],
) {
  require 0 <= half < 2, fork.outlines(exact, half, corners), spans(corners, points)

  claim fork.outlines(exact, half, points)

  sketch = fork.sketches[half]
  if margins_hold() {
    sides_follow_hull(sketch, fork.frame, corners, points)
    reach_follows_hull(sketch, fork.frame, corners, points)
  }

  if exact is some(kept) {
    unfold is_hull_of(kept.hulls[half], corners)
  } else {
    unfold is_exact_sketch(sketch, fork.frame, corners)
    unfold is_exact_sketch(sketch, fork.frame, points)
  }
}
