// The two halves of a group, in three cache lines. A query that opens a group always tests both
// halves, so they share a frame.

import ../geometry/frame { Cell, Frame }
import ../geometry/hull { Hull }
import ../geometry/line { Point }
import ../geometry/sketch { Sketch }

pub type Fork {
  pub readonly frame: Frame,
  pub readonly counts: [Int; 2],
  pub readonly sizes: [u8; 2],  // How many sites each half has, if it's a leaf.
  exact: Box<Exact>?,           // This is none if the sketches and the cells lose nothing.
  pub readonly sketches: [Sketch; 2],
}

// There are points only if the halves are leaves, and the frame isn't exact.
type Exact { hulls: [Hull; 2], points: List<Point> }

// Takes each half's corners. If the halves are leaves, `points` has their sites, of which
// `first_size` are the first's.
pub fn Fork.new(
  first_corners: [Point],
  second_corners: [Point],
  counts: [Int; 2],
  points: [Point],
  first_size: Int,
) -> Fork {
  frame = Frame.around(first_corners + second_corners)
  (first, first_error) = Sketch.of(first_corners, frame)
  (second, second_error) = Sketch.of(second_corners, frame)
  error = max(first_error, second_error)
  var exact: Box<Exact>? = none
  if error > 0.0 or not frame.is_exact() {
    hulls = [Hull.around(first_corners), Hull.around(second_corners)]
    exact = Box.of(Exact { hulls, points: if frame.is_exact() { [] } else { points } })
  }

  Fork {
    frame: frame.loosened(error),
    counts,
    sizes: [u8(first_size), u8(points.size - first_size)],
    exact,
    sketches: [first, second],
  }
}

// Passes a half's exact hull to `use`.
pub fn Fork.with_hull<R: Owned>(self, half: Int, use: fn(Hull) -> R) -> R {
  if @exact is some(exact) { return use(exact.hulls[half]) }
  use(Hull.around(@sketches[half].points(@frame)))
}

// The exact point of a leaf's site, whose cell is `cell`.
pub fn Fork.point(self, half: Int, site: Int, cell: Cell) -> Point {
  if @frame.is_exact() { return @frame.point_at(cell) }
  exact = @exact else panic("a coarse frame's points are kept")
  exact.points[half * @sizes[0] + site]
}
