// What a lasso comes to within one hull: the legs that may reach it, and the laps around one of its
// points. The way from there to any other point stays in the hull, so no other leg changes the
// laps.

import ./contact { contact, is_parted, meets, parted_leg_misses }
import ./grazing { follows_border }
import ./hull { Hull }
import ./lasso { Lasso, is_closed, legs_of }
import ./leg { Leg, gain_in, gains_add_up, is_on, laps_in }
import ./line { Point, cross }
import ./proofs/laps { agree, gain_is_a_meeting, gain_of, lies_between }
import ./proofs/spot { point_is_among, spot_at }
import ./proofs/thinning {
  far_legs_are_dropped, is_thinned, kept_legs_suffice, one_more_leg, part_is_thinned,
}
import ./verdict { Verdict, side_for }

pub type LocalLasso {
  pub readonly lasso: read Lasso,
  pub readonly legs: List<Leg>,
  pub readonly anchor: Point,
  laps: Int,
}

// It has all the legs, so it stands for the lasso at any points.
pub fn LocalLasso.new(lasso: Lasso, points: ProofOnly<List<Point>>) -> LocalLasso {
  claim identical(result.lasso, lasso) and result.stands_for(points)

  (legs, anchor) = (legs_of(lasso), Point(0, 0))
  prove every point in points {
    laps_in(legs, spot_at(anchor)) + gain_in(legs, spot_at(anchor), point)
      == laps_in(legs, spot_at(point))
  } by {
    gains_add_up(legs, spot_at(anchor), point)
  }

  LocalLasso { lasso, legs, anchor, laps: legs.sum(leg => leg.laps_around(anchor)) }
}

// What it comes to within a smaller hull, given one of its points and the legs that may reach it.
pub fn LocalLasso.narrowed(
  self,
  anchor: Point,
  take legs: List<Leg>,
  points: ProofOnly<List<Point>>,
) -> LocalLasso {
  proved require points.has(anchor)

  claim identical(result.lasso, @lasso)
    and identical(result.legs, old legs)
    and result.anchor == anchor
  claim if @stands_for(points) and is_thinned(old legs, @legs, points) { result.stands_for(points) }

  proof if @stands_for(points) and is_thinned(legs, @legs, points) {
    anchor_suffices(self, legs, points, anchor)
  }

  LocalLasso { lasso: @lasso, legs, anchor, laps: @laps_around(anchor) }
}

pub fn LocalLasso.has(self, point: Point, points: ProofOnly<List<Point>>) -> Bool {
  claim if @stands_for(points) and points.has(point) { result == @lasso.holds(point) }

  if @legs.any(leg => leg.has(point)) { is_closed(@lasso) } else { @laps_around(point) != 0 }
}

fn LocalLasso.laps_around(self, point: Point) -> Int {
  claim result == @laps + gain_in(@legs, spot_at(@anchor), point)

  gained = @legs.sum(leg => leg.laps_gained(@anchor, point))
  @laps.checked_add(gained) else panic("a count of laps fits in an Int")
}

// The lasso has all of the hull or none of it, if no leg may reach it.
pub fn LocalLasso.verdict(take self, points: ProofOnly<List<Point>>) -> Verdict<LocalLasso> {
  spec before = old self
  claim (result is :crossed(_)) == (before.legs.size > 0)
  claim if result is :crossed(rest) { identical(rest, before) }
  claim if before.stands_for(points)
      and (before.legs.size == 0 or any leg in before.legs { meets(leg, points) }) {
    is_verdict(result, before.lasso, points)
  }

  if @legs.is_empty() { :whole(side_for(@laps != 0)) } else { :crossed(self) }
}

// The same, after dropping the legs that miss the hull. It's crossed if the path enters the hull,
// or if the lasso has only part of it.
pub fn LocalLasso.judge(
  take self,
  hull: Hull,
  points: ProofOnly<List<Point>>,
) -> Verdict<LocalLasso> {
  from self
  proved require hull.is_around(points) and points.has(@anchor)

  claim if result is :crossed(rest) { identical(rest.lasso, (old self).lasso) }
  claim if (old self).stands_for(points) { is_verdict(result, (old self).lasso, points) }

  is_entered = @drop_far_legs(hull, points)

  // Any leg that's left shows that the path meets the hull. The prover is slow to try one.
  prove @legs.size == 0 or meets(@legs[0], points)
  if @legs.is_empty() or is_entered { return @verdict(points) }
  laps = @laps_around(hull.ends().0)
  if follows_border(@lasso, @legs, laps, hull, points) {
    :whole(side_for(is_closed(@lasso)))
  } else {
    :crossed(self)
  }
}

// Drops the legs that miss the hull, and returns whether any of the others enters it.
fn LocalLasso.drop_far_legs(edit self, hull: Hull, points: ProofOnly<List<Point>>) -> Bool {
  proved require hull.is_around(points) and points.has(@anchor)

  claim identical(@lasso, (old self).lasso)
  claim if (old self).stands_for(points) { @stands_for(points) }
  claim every leg in @legs { meets(leg, points) and (result or is_parted(leg, points, 0)) }

  var legs = List<Leg>(), is_entered = false
  for at, leg in @legs {
    // The legs that are kept stand for all so far, and each of them meets the hull.
    invariant is_thinned(legs, @legs[..at], points)
    invariant every kept in legs {
      meets(kept, points) and (is_entered or is_parted(kept, points, 0))
    }

    found = contact(leg, hull, points)
    proof one_more_leg(legs, @legs[..at], leg, points)
    proof if found is :missed { parted_leg_misses(leg, points) }
    if found is not :missed { legs.push(leg) }
    is_entered |= found is :entered
  }

  proof if @stands_for(points) { anchor_suffices(self, legs, points, @anchor) }
  proof own_anchor_gains_nothing(@legs, @anchor)
  @legs = legs
  is_entered
}

// Whether it says what the lasso does, anywhere among the points.
pub spec fn LocalLasso.stands_for(self, points: [Point]) -> Bool {
  is_thinned(@legs, legs_of(@lasso), points) and every point in points {
    @laps + gain_in(@legs, spot_at(@anchor), point) == laps_in(legs_of(@lasso), spot_at(point))
  }
}

// Whether the path shares a point of the plane with the points' hull.
pub spec fn path_meets(lasso: Lasso, points: [Point]) -> Bool {
  any leg in legs_of(lasso) { meets(leg, points) }
}

// A whole verdict holds for each point. Any other needs the path to meet their hull, and leaves
// enough of it.
pub spec fn is_verdict(verdict: Verdict<LocalLasso>, lasso: Lasso, points: [Point]) -> Bool {
  match verdict {
    :whole(side) => every point in points { lasso.holds(point) == (side is :above) }
    :crossed(rest) => path_meets(lasso, points) and rest.stands_for(points)
  }
}

pub proof fn lasso_stands_for_part(local: LocalLasso, whole: [Point], part: [Point]) {
  require local.stands_for(whole), every point in part { whole.has(point) }

  claim local.stands_for(part)

  part_is_thinned(local.legs, legs_of(local.lasso), whole, part)
}

proof fn own_anchor_gains_nothing(legs: [Leg], anchor: Point) {
  claim gain_in(legs, spot_at(anchor), anchor) == 0
}

proof fn anchor_suffices(local: LocalLasso, kept: [Leg], points: [Point], anchor: Point) {
  require local.stands_for(points), is_thinned(kept, local.legs, points), points.has(anchor)

  spec all = legs_of(local.lasso)
  claim is_thinned(kept, all, points)
  claim every point in points {
    laps_in(all, spot_at(anchor)) + gain_in(kept, spot_at(anchor), point)
      == laps_in(all, spot_at(point))
  } by {
    kept_legs_suffice(kept, all, points, spot_at(anchor), point)
  }
}

// The lasso has both or neither of two points that are on the same side of each leg's line.
pub proof fn alike_points_agree(local: LocalLasso, points: [Point], p: Point, q: Point) {
  require local.stands_for(points), points.has(p), points.has(q)
  require every leg in local.legs {
    agree(cross(leg.from, leg.to, p), cross(leg.from, leg.to, q))
  }

  claim local.lasso.holds(p) == local.lasso.holds(q)

  prove every leg in local.legs { gain_of(leg.from, leg.to, spot_at(p), q) == 0 } by {
    if gain_of(leg.from, leg.to, spot_at(p), q) != 0 {
      gain_is_a_meeting(leg.from, leg.to, spot_at(p), q)
    }
  }

  kept_legs_suffice(local.legs, legs_of(local.lasso), points, spot_at(p), p)
  kept_legs_suffice(local.legs, legs_of(local.lasso), points, spot_at(p), q)
}

// A lasso has all of the points or none of them, if its path misses their hull.
pub proof fn missed_points_agree(lasso: Lasso, points: [Point]) {
  require not path_meets(lasso, points)

  claim every p in points {
    every q in points { lasso.holds(p) == lasso.holds(q) }
  } by {
    far_legs_are_dropped(legs_of(lasso), points)
    kept_legs_suffice([], legs_of(lasso), points, spot_at(p), q)
  }
}
