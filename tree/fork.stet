// The two halves of a group, in three cache lines. A query that opens a group always tests both
// halves, so they share a frame.

part proofs/fork

import ../geometry/chain { reaches_all }
import ../geometry/corners { corners_of, corners_span, spans, spans_in_turn }
import ../geometry/frame { Frame }
import ../geometry/grid { Cell, Grid, column, position_of, row }
import ../geometry/hull { Hull }
import ../geometry/line { Point, Slope }
import ../geometry/margins { margins_hold, reaches_are_right, tells_reach }
import ../geometry/proofs/estimates {
  cell_tells_side, reach_follows_hull, sides_follow_hull, sketch_tells_sides, tells_side,
  tells_sides,
}
import ../geometry/sketch { Sketch }

pub data Fork { frame: Frame, counts: [Int; 2], sites: Span, sketches: [Sketch; 2] }

// Where a pair of leaves starts in the order of all the sites, and how many each has.
// It fills the rest of the fork's first cache line, so that each sketch has one to itself.
pub data Span { start: Size = 0, sizes: [u32; 2] = [0; 2] }

pub inline fn Span.start_of(self, half: Int) -> Int {
  require 0 <= half < 2

  @start + half * @sizes[0]
}

// What a fork's cells lose. There are points only for leaves whose frame isn't exact.
pub data Exact { hulls: [Hull; 2], points: List<Point> }

// It's all zeros, so that a list of them takes no memory until it's filled in.
pub fn Fork.blank() -> Fork {
  Fork { frame: Frame.blank(), counts: [0; 2], sites: Span {}, sketches: [Sketch.blank(); 2] }
}

// Takes points that have each half's hull, and all the points of both if they're leaves. Returns
// the frame's grid, and what's lost, if anything is.
pub fn Fork.set_hulls(
  edit self,
  first: [Point],
  second: [Point],
  points: [Point],
) -> (Grid, Box<Exact>?) {
  require first.size > 0, second.size > 0

  claim @counts == old @counts and @sites == old @sites
  claim @outlines(result.1, 0, first) and @outlines(result.1, 1, second)
  claim (every point in first { result.0.has(point) })
    and every point in second { result.0.has(point) }
  claim is_frame_of(@frame, result.0)
  claim @frame.is_exact() or (result.1 is some(kept) and kept.points == points)

  (first_corners, second_corners) = (corners_of(first), corners_of(second))
  grid = Grid.around(first_corners + second_corners)
  proof grid_has_all(grid, first_corners, first)
  proof grid_has_all(grid, second_corners, second)
  (first_sketch, first_blur) = Sketch.of(first_corners, grid)
  (second_sketch, second_blur) = Sketch.of(second_corners, grid)
  blur = max(first_blur, second_blur)
  (@frame, @sketches) = (Frame.new(grid, blur), [first_sketch, second_sketch])
  proof {
    new_frame_is_of(grid, blur)
    if margins_hold() {
      unfold margins_hold()
      unfold reaches_are_right()
      prove tells_reach(first_sketch, @frame, first) and tells_reach(second_sketch, @frame, second)
      new_sketch_tells_sides(first_sketch, grid, first_blur, blur, first_corners, first)

      // The same goes for the second half.
      new_sketch_tells_sides(second_sketch, grid, second_blur, blur, second_corners, second)
    }
  }

  if blur == 0 and grid.is_exact() {
    proof nothing_is_lost(first_sketch, @frame, grid, first_corners, first)
    proof nothing_is_lost(second_sketch, @frame, grid, second_corners, second)
    return (grid, none)
  }

  hulls = [tight_hull(first_corners), tight_hull(second_corners)]

  // A hull around a half's corners is around all its points.
  proof hull_follows_corners(hulls[0], first_corners, first)
  proof hull_follows_corners(hulls[1], second_corners, second)  // And likewise for the other.
  (grid, Box.of(Exact { hulls, points: if grid.is_exact() { [] } else { points } }))
}

fn tight_hull(corners: [Point]) -> Hull {
  require corners.size > 0

  claim result.is_around(corners)

  var hull = Hull.around(corners)
  hull.shrink_to_fit()
  hull
}

// The corners of one half, given what `set_hulls` returned.
pub fn Fork.corners(
  self,
  exact: Box<Exact>?,
  half: Int,
  points: ProofOnly<List<Point>>,
) -> List<Point> {
  require 0 <= half < 2
  proved require @outlines(exact, half, points)

  claim result.size > 0 and spans(result, points)

  if exact is some(kept) {
    corners = kept.hulls[half].corners()
    proof corners_span(kept.hulls[half], corners, points)
    return corners
  }

  @sketches[half].points(@frame)
}

// Whether it describes the hull of these points as one of its halves, in floats and exactly.
pub spec fn Fork.outlines(self, exact: Box<Exact>?, half: Int, points: [Point]) -> Bool {
  require 0 <= half < 2

  sketch = @sketches[half]
  (not margins_hold()
      or (tells_sides(sketch, @frame, points) and tells_reach(sketch, @frame, points)))
    and if exact is some(kept) {
      is_hull_of(kept.hulls[half], points)
    } else {
      @frame.is_exact() and is_exact_sketch(sketch, @frame, points)
    }
}

pub spec fn is_hull_of(hull: Hull, points: [Point]) -> Bool {
  opaque

  hull.is_around(points)
}

pub spec fn is_exact_sketch(sketch: Sketch, frame: Frame, points: [Point]) -> Bool {
  opaque

  (every cell in sketch.corners {
    any point in points { frame.is_at(cell, point) }
  }) and every corners: List<Point> { not sketch.lists(frame, corners) or spans(corners, points) }
}

// Whether a cell can be used in place of a point.
pub spec fn stands_for(frame: Frame, cell: Cell, point: Point) -> Bool {
  (not frame.is_exact() or frame.is_at(cell, point))
    and (not margins_hold() or tells_side(frame, cell, point))
}

pub spec fn is_frame_of(frame: Frame, grid: Grid) -> Bool {
  every cell: Cell {
    every point: Point {
      not grid.is_at(position_of(cell), point) or stands_for(frame, cell, point)
    }
  }
}
