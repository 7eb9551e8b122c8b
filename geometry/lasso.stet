// A path as it was drawn, which may have dents, and cross, touch or retrace itself.

import ./half_plane { Border }
import ./leg { Leg, is_loop, is_on, laps_in }
import ./line { Point, cross, turn }
import ./outline { Segment, segments_between, side_from, sides_between }
import ./proofs/laps { laps_of, lies_between }
import ./proofs/spot { spot_at }

pub type BadLasso = | no_area  // The path is empty, or all of its points lie on one line.

BadLasso is Shown {
  fn text(self) -> Text { "the lasso has no area" }
}

// The points that a path winds around, and those on it if its border is closed.
pub type Lasso { legs: List<Leg>, border: Border }
  claim is_loop(@legs)

// Takes the path's points in the order drawn. The last joins the first.
pub fn Lasso.new(path: [Point], border: Border) -> Lasso fails BadLasso {
  claim fails == lies_on_one_line(path)
  claim if succeeds {
    every point: Point { result.holds(point) == encloses(path, border, point) }
  }

  // Whatever the rest of the path does, a point between two of its points follows the border.
  claim if succeeds {
    every i in 0..path.size {
      every point: Point {
        if is_on_leg(path, i, point) { result.holds(point) == (border is :closed) }
      }
    }
  }

  corners = path.map(point => (point, border))
  sides = segments_between(corners)
  proof sides_join_corners(corners)
  prove every i in 0..path.size { corners[i].0 == path[i] }
  first = sides.first() else fail :no_area
  if path.all(point => turn(first.from, first.to, point) is :on) {
    proof one_line_has_all(first.from, first.to, path)
    fail :no_area
  }

  legs = sides.map(side => Leg(side.from, side.to))
  proof legs_follow_sides(legs, sides)
  proof sides_have_path(path, border)
  Lasso { legs, border }
}

pub fn Lasso.has(self, point: Point) -> Bool {
  claim result == @holds(point)

  if @legs.any(leg => leg.has(point)) { return @border is :closed }
  @legs.sum(leg => leg.laps_around(point)) != 0
}

// What `has` returns.
pub spec fn Lasso.holds(self, point: Point) -> Bool {
  if is_on(@legs, point) { @border is :closed } else { laps_in(@legs, spot_at(point)) != 0 }
}

// The rest aren't methods, since the package's callers would see those.
pub fn legs_of(lasso: Lasso) -> [Leg] { lasso.legs }
pub fn is_closed(lasso: Lasso) -> Bool { lasso.border is :closed }

pub spec fn lies_on_one_line(path: [Point]) -> Bool {
  every p in path {
    every q in path {
      every r in path { cross(p, q, r) == 0 }
    }
  }
}

// A point on the path follows the border, and any other is in if the laps around it don't cancel.
pub spec fn encloses(path: [Point], border: Border, point: Point) -> Bool {
  sides = sides_between(path.map(corner => (corner, border)))
  if any side in sides { lies_between(side.from, side.to, point) } { return border is :closed }
  sides.sum(side => laps_of(side.from, side.to, spot_at(point))) != 0
}

spec fn is_on_leg(path: [Point], i: Int, point: Point) -> Bool {
  require 0 <= i < path.size

  next = path[if i + 1 < path.size { i + 1 } else { 0 }]
  path[i] != next and lies_between(path[i], next, point)
}

proof fn sides_have_path(path: [Point], border: Border) {
  spec corners = path.map(corner => (corner, border))
  claim every i in 0..path.size {
    every point: Point {
      if is_on_leg(path, i, point) {
        any side in sides_between(corners) { lies_between(side.from, side.to, point) }
      }
    }
  }
}

proof fn sides_join_corners(corners: [(Point, Border)]) {
  spec sides = sides_between(corners)
  claim every side in sides {
    (any corner in corners { corner.0 == side.from })
      and any corner in corners { corner.0 == side.to }
  }

  claim sides.size > 0 or every i in 0..corners.size { corners[i].0 == corners[0].0 }

  if sides.size == 0 {
    prove every i in 0..corners.size { side_from(corners, i).from == side_from(corners, i).to }

    prove every i in 1..corners.size { corners[i].0 == corners[i - 1].0 }
  }
}

pub proof fn one_line_has_all(from: Point, to: Point, path: [Point]) {
  require from != to, every point in path { cross(from, to, point) == 0 }

  claim every p in path {
    every q in path {
      every r in path { cross(p, q, r) == 0 }
    }
  } by {
    spec (a, b, c) = (cross(from, to, p), cross(from, to, q), cross(from, to, r))
    prove (to.x - from.x) * cross(p, q, r) == (q.x - p.x) * (c - a) - (r.x - p.x) * (b - a)
    prove (to.y - from.y) * cross(p, q, r) == (q.y - p.y) * (c - a) - (r.y - p.y) * (b - a)
  }
}

proof fn legs_follow_sides(legs: [Leg], sides: [Segment]) {
  require legs.size == sides.size
  require every i in 0..legs.size { legs[i].from == sides[i].from and legs[i].to == sides[i].to }

  claim every point: Point {
    is_on(legs, point) == any side in sides { lies_between(side.from, side.to, point) }
  }

  claim every point: Point {
    laps_in(legs, spot_at(point)) == sides.sum(side => laps_of(side.from, side.to, spot_at(point)))
  }

  if legs.size > 0 {
    legs_follow_sides(legs[..legs.size - 1], sides[..sides.size - 1])
  }
}
