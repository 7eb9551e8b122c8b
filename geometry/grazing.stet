// Decides about a hull that a lasso's path touches and doesn't enter. The points that it touches
// follow the border, so the hull is wholly inside or outside only if the rest of it does too.

part proofs/grazing

import ./contact { fence_keeps_spots, is_fence, is_parted }
import ./hull { Hull }
import ./lasso { Lasso, is_closed, legs_of }
import ./leg { Leg, gain_in, is_on, laps_in }
import ./line { Point, Side, Slope, cross, side_at, turn }
import ./proofs/laps {
  gain_is_a_meeting, gain_of, laps_of, lies_between, meeting, passes_of, spanned_is_between,
}
import ./proofs/spot { Spot, mix, mix_is_among, point_is_among, spot_at }
import ./proofs/thinning { is_thinned, kept_legs_suffice }
import ./touch { segment_follows }

// `legs` are those that graze the hull, and `laps` are those around its first end. The other legs
// miss it, so they aren't looked at, however long the path is.
pub fn follows_border(
  lasso: Lasso,
  legs: [Leg],
  laps: Int,
  hull: Hull,
  points: ProofOnly<List<Point>>,
) -> Bool {
  proved require hull.is_around(points) and legs.size > 0
  proved require every leg in legs { is_parted(leg, points, 0) }

  spec is_trusted = is_thinned(legs, legs_of(lasso), points)
    and laps == laps_in(legs_of(lasso), spot_at(hull.ends().0))
  claim if result and is_trusted {
    every point in points { lasso.holds(point) == is_closed(lasso) }
  }

  (first, last) = hull.ends()
  if hull.triangle() is some((start, toward, aside)) {
    probe = Probe { start, toward, aside }
    proof inner_probe_decides(lasso, legs, points, probe)
    proof if is_trusted { probe_gains_laps(lasso, legs, points, probe, first) }

    // The probe has no laps if the way from there gains them all.
    return (legs.sum(leg => probe.laps_gained(leg, first)) != laps) == is_closed(lasso)
  }

  proof flat_hull_is_segment(hull, points, first, last)
  proof if is_trusted { first_point_decides(lasso, legs, points, first) }
  segment_follows(first, last, laps, legs, is_closed(lasso))
}

// A hull may have no whole point that's off the path. A probe is a tiny step from `start` toward a
// second point, and a far tinier one toward a third, so each only breaks the ties of the last.
data Probe { start: Point, toward: Point, aside: Point }

// These three are a Leg's `laps_gained`, `passes` and `laps_around`, with a probe for a point.
fn Probe.laps_gained(self, leg: Leg, end: Point) -> Int {
  claim result == gain_of(leg.from, leg.to, @spot(), end) and -4 <= result <= 4

  leg.laps_around(end) - @laps_of(leg) + @passes(end, leg.to) - @passes(end, leg.from)
}

fn Probe.passes(self, end: Point, point: Point) -> Int {
  claim result == passes_of(@spot(), end, point) and -1 <= result <= 1

  match (@is_under(point.y), end.y < point.y) {
    (true, false) => Int(@side(end, point) is :below)
    (false, true) => -Int(@side(end, point) is :above)
    else => 0
  }
}

fn Probe.laps_of(self, leg: Leg) -> Int {
  claim result == laps_of(leg.from, leg.to, @spot()) and -1 <= result <= 1

  match (@is_under(leg.from.y), @is_under(leg.to.y)) {
    (false, true) => Int(@side(leg.from, leg.to) is :above)
    (true, false) => -Int(@side(leg.from, leg.to) is :below)
    else => 0
  }
}

fn Probe.is_under(self, y: Int) -> Bool {
  claim result == (@spot().y < @spot().scale * y)

  (@start.y, @toward.y, @aside.y) < (y, y, y)
}

fn Probe.side(self, from: Point, to: Point) -> Side {
  claim result == side_at(@spot().cross(from, to))

  proof probe_crosses(self, from, to)
  first = turn(from, to, @start)
  if first is not :on { return first }
  second = turn(from, to, @toward)
  if second is not :on { second } else { turn(from, to, @aside) }
}
