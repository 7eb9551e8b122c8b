// The two halves of a group, in three cache lines. A query that opens a group always tests both
// halves, so they share a frame.

import ../geometry/corners { corners_of }
import ../geometry/frame { Frame }
import ../geometry/grid { Grid }
import ../geometry/hull { Hull }
import ../geometry/line { Point }
import ../geometry/sketch { Sketch }

pub data Fork { frame: Frame, counts: [Int; 2], sites: Span, sketches: [Sketch; 2] }

// Where a pair of leaves starts in the order of all the sites, and how many each has.
// It fills the rest of the fork's first cache line, so that each sketch has one to itself.
pub data Span { start: Size = 0, sizes: [u32; 2] = [0; 2] }

pub inline fn Span.start_of(self, half: Int) -> Int { @start + half * @sizes[0] }

// What a fork's cells lose. There are points only for leaves whose frame isn't exact.
pub data Exact { hulls: [Hull; 2], points: List<Point> }

// It's all zeros, so that a list of them takes no memory until it's filled in.
pub fn Fork.blank() -> Fork {
  Fork { frame: Frame.blank(), counts: [0; 2], sites: Span {}, sketches: [Sketch.blank(); 2] }
}

// Takes each half's corners, and the points of both if they're leaves. Returns what's lost, if
// anything is.
pub fn Fork.set_hulls(
  edit self,
  grid: Grid,
  first: [Point],
  second: [Point],
  points: [Point],
) -> Box<Exact>? {
  (first_sketch, first_blur) = Sketch.of(first, grid)
  (second_sketch, second_blur) = Sketch.of(second, grid)
  blur = max(first_blur, second_blur)
  (@frame, @sketches) = (Frame.new(grid, blur), [first_sketch, second_sketch])
  if blur == 0 and grid.is_exact() { return none }

  var hulls = [Hull.around(first), Hull.around(second)]
  for edit hull in hulls { hull.shrink_to_fit() }
  Box.of(Exact { hulls, points: if grid.is_exact() { [] } else { points } })
}

// The corners of the whole group, given what `set_hulls` returned.
pub fn Fork.corners(self, exact: Box<Exact>?) -> List<Point> {
  corners_of(
    if exact is some(kept) {
      kept.hulls[0].corners() + kept.hulls[1].corners()
    } else {
      @sketches[0].points(@frame) + @sketches[1].points(@frame)
    }
  )
}
