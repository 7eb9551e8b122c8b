// A path as it was drawn, which may have dents, and cross, touch or retrace itself.

import ./half_plane { Border }
import ./leg { Leg }
import ./line { Point, turn }
import ./outline { segments_between }

pub type BadLasso = | no_area  // The path is empty, or all of its points lie on one line.

BadLasso is Shown {
  fn text(self) -> Text { "the lasso has no area" }
}

// The points that a path winds around, and those on it if its border is closed.
pub type Lasso { legs: List<Leg>, border: Border }

// Takes the path's points in the order drawn. The last joins the first.
pub fn Lasso.new(path: [Point], border: Border) -> Lasso fails BadLasso {
  sides = segments_between(path.map(point => (point, border)))
  first = sides.first() else fail :no_area
  if path.all(point => turn(first.from, first.to, point) is :on) { fail :no_area }
  Lasso { legs: sides.map(side => Leg(side.from, side.to)), border }
}

pub fn Lasso.has(self, point: Point) -> Bool {
  if @legs.any(leg => leg.has(point)) { return @border is :closed }
  @legs.sum(leg => leg.laps_around(point)) != 0
}

// The rest aren't methods, since the package's callers would see those.
pub fn legs_of(lasso: Lasso) -> [Leg] { lasso.legs }
pub fn is_closed(lasso: Lasso) -> Bool { lasso.border is :closed }
