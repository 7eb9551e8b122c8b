// All that the proofs assume, which is that an estimate in floats is right when it's beyond its
// margin. The prover can't follow the roundings, so margins.tests and sketch.tests test it.

import ./corners { corners_of }
import ./frame { FloatLine, Frame, Ruler }
import ./grid { Cell, Grid, position_of }
import ./line { Line, Point }
import ./proofs/spot { hulls_meet }
import ./sketch { Reach, Sides, Sketch }

pub spec fn margins_hold() -> Bool {
  opaque

  heights_are_right() and reaches_are_right()
}

pub spec fn heights_are_right() -> Bool {
  opaque

  every grid: Grid {
    every blur: u16 {
      every line: Line {
        every cell: Cell { height_is_right(grid, blur, line, cell) }
      }
    }
  }
}

// If a ruler says that a cell is above a line, then so is each point in it or within `blur` cells
// of it. The same goes for below.
pub spec fn height_is_right(grid: Grid, blur: u16, line: Line, cell: Cell) -> Bool {
  ruler = ruler_for(Frame.new(grid, blur), line)
  (height, doubt) = (grid.height(line, position_of(cell)), grid.doubt(line, blur))
  not grid.has_cell(position_of(cell))
    or ((height > doubt or not ruler.says_above(cell))
      and (height < -doubt or not ruler.says_below(cell)))
}

pub spec fn reaches_are_right() -> Bool {
  opaque

  every points: List<Point> {
    every grid: Grid {
      every blur: u16 {
        if points.size > 0
            and corners_of(points) returns corners
            and corners.size > 0
            and (every corner in corners { grid.has(corner) })
            and Sketch.of(corners, grid) returns (sketch, least_blur)
            and blur >= least_blur {
          tells_reach(sketch, Frame.new(grid, blur), points)
        }
      }
    }
  }
}

// Take a segment whose line the sketch says is crossing. If the sketch says that it meets the
// points' hull, it does, and if it says that it misses, it does.
pub spec fn tells_reach(sketch: Sketch, frame: Frame, points: [Point]) -> Bool {
  opaque

  every line: Line {
    every from: Point {
      every to: Point {
        if line.height(from) == 0
            and line.height(to) == 0
            and sides_for(sketch, frame, line).is_crossed() {
          is_right_reach(reach_for(sketch, frame, from, to), points, from, to)
        }
      }
    }
  }
}

pub spec fn ruler_for(frame: Frame, line: Line) -> Ruler {
  opaque

  frame.ruler(FloatLine.of(line))
}

pub spec fn sides_for(sketch: Sketch, frame: Frame, line: Line) -> Sides {
  opaque

  claim result.are_of(sketch.corners, ruler_for(frame, line))

  sketch.sides(ruler_for(frame, line))
}

pub spec fn reach_for(sketch: Sketch, frame: Frame, from: Point, to: Point) -> Reach {
  opaque

  sketch.edges().reach(frame.segment((F64(from.x), F64(from.y)), (F64(to.x), F64(to.y))))
}

pub spec fn is_right_reach(reach: Reach, points: [Point], from: Point, to: Point) -> Bool {
  if hulls_meet(points, [from, to]) { not reach.is_missed } else { not reach.is_met }
}
