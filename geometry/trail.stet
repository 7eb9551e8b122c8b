// What a lasso comes to within one hull: the legs that may reach it, and the laps around one of its
// points. The way from there to any other point stays in the hull, so no other leg changes the
// laps.

import ./contact { contact }
import ./grazing { follows_border }
import ./hull { Hull }
import ./lasso { Lasso, is_closed, legs_of }
import ./leg { Leg }
import ./line { Point }

pub type Trail { lasso: read Lasso, pub readonly legs: List<Leg>, anchor: Point, laps: Int }

// It has all the legs, so it holds for the whole plane.
pub fn Trail.new(lasso: Lasso) -> Trail {
  (legs, anchor) = (legs_of(lasso), Point(0, 0))
  Trail { lasso, legs, anchor, laps: legs.sum(leg => leg.laps_around(anchor)) }
}

// The trail within a smaller hull, given one of its points and the legs that may reach it.
pub fn Trail.narrowed(self, anchor: Point, take legs: List<Leg>) -> Trail {
  Trail { lasso: @lasso, legs, anchor, laps: @laps_around(anchor) }
}

pub fn Trail.has(self, point: Point) -> Bool {
  if @legs.any(leg => leg.has(point)) { is_closed(@lasso) } else { @laps_around(point) != 0 }
}

fn Trail.laps_around(self, point: Point) -> Int {
  @laps + @legs.sum(leg => leg.laps_gained(@anchor, point))
}

// Whether the lasso has all of the hull or none of it, if no leg may reach it.
pub fn Trail.verdict(self) -> Bool? {
  if @legs.is_empty() { @laps != 0 } else { none }
}

// The same, after dropping the legs that miss the hull. It's none if the path enters the hull, or
// if the lasso has only part of it.
pub fn Trail.judge(edit self, hull: Hull, points: ProofOnly<List<Point>>) -> Bool? {
  proved require hull.is_around(points)

  var legs = List<Leg>(), is_entered = false
  for leg in @legs {
    found = contact(leg, hull, points)
    if found is not :missed { legs.push(leg) }
    is_entered |= found is :entered
  }

  @legs = legs
  if @legs.is_empty() or is_entered { return @verdict() }
  if follows_border(@lasso, @legs, hull, points) { is_closed(@lasso) } else { none }
}
