// Decides about a hull that a lasso's path touches and doesn't enter. The points that it touches
// follow the border, so the hull is wholly inside or outside only if the rest of it does too.

part proofs/grazing

import ./contact { fence_keeps_spots, is_fence, is_parted }
import ./hull { Hull }
import ./laps {
  agree, between_is_among, gain_is_a_meeting, gain_of, laps_of, lies_between, meeting,
  spanned_is_between,
}
import ./lasso { Lasso, is_closed, legs_of, one_line_has_all }
import ./leg { Leg, is_between, is_on, laps_in }
import ./line { Point, Side, Slope, cross, side_at, turn }
import ./spot { Spot, mix, part_is_among, point_is_among, spot_at }
import ./thinning { is_thinned, kept_legs_suffice }

// `legs` are those that graze the hull, and the others miss it.
pub fn follows_border(
  lasso: Lasso,
  legs: [Leg],
  hull: Hull,
  points: ProofOnly<List<Point>>,
) -> Bool {
  proved require hull.is_around(points) and every leg in legs { is_parted(leg, points, 0) }

  claim if result and is_thinned(legs, legs_of(lasso), points) {
    every point in points { lasso.holds(point) == is_closed(lasso) }
  }

  if hull.triangle() is some((start, toward, aside)) {
    probe = Probe { start, toward, aside }
    proof inner_probe_decides(lasso, legs, points, probe)
    return probe.follows_border(lasso)
  }

  // The path may cross a flat hull at its own corners, so each stretch between those is tested.
  (first, last) = hull.ends()
  proof flat_hull_is_segment(hull, points, first, last)
  stops = stops_between(first, last, legs)
  for at in 1..stops.size {
    invariant at == 1 or not is_thinned(legs, legs_of(lasso), points) or every point in points {
      point > stops[at - 1] or lasso.holds(point) == is_closed(lasso)
    }

    (start, end) = (stops[at - 1], stops[at])
    proof stretch_is_decided(lasso, legs, points, first, last, start, end)
    if legs.any(leg => leg.has(start) and leg.has(end)) { continue }
    if not (Probe { start, toward: end, aside: end }).follows_border(lasso) { return false }
  }

  true
}

// A segment's ends and the legs' ends that are on it, in order.
fn stops_between(first: Point, last: Point, legs: [Leg]) -> List<Point> {
  proved require first <= last

  claim result.size >= 2 and result[0] == first and result[result.size - 1] == last
  claim every at in 1..result.size { is_stretch(legs, first, last, result[at - 1], result[at]) }

  var stops = [first, last].list()
  for at, leg in legs {
    invariant stops.size >= 2 and stops.has(first) and stops.has(last)
    invariant every stop in stops { lies_between(first, last, stop) }
    invariant every done in legs[..at] {
      (stops.has(done.from) or not lies_between(first, last, done.from))
        and (stops.has(done.to) or not lies_between(first, last, done.to))
    }

    if is_between(first, last, leg.from) { stops.push(leg.from) }
    if is_between(first, last, leg.to) { stops.push(leg.to) }
  }

  spec unsorted = stops
  stops.sort()
  prove every point: Point { stops.has(point) == unsorted.has(point) }
  prove every j in 0..stops.size {
    every i in 0..j { stops[i] <= stops[j] }
  }

  prove every at in 1..stops.size {
    every stop in stops { stop <= stops[at - 1] or stops[at] <= stop }
  }

  stops
}

// A hull may have no whole point that's off the path. A probe is a tiny step from `start` toward a
// second point, and a far tinier one toward a third, so each only breaks the ties of the last.
data Probe { start: Point, toward: Point, aside: Point }

fn Probe.follows_border(self, lasso: Lasso) -> Bool {
  claim result == @agrees_with(lasso)

  (legs_of(lasso).sum(leg => @laps_of(leg)) != 0) == is_closed(lasso)
}

// This is what `Leg.laps_around` is for a point.
fn Probe.laps_of(self, leg: Leg) -> Int {
  claim result == laps_of(leg.from, leg.to, @spot()) and -1 <= result <= 1

  match (@is_under(leg.from.y), @is_under(leg.to.y)) {
    (false, true) => Int(@side(leg) is :above)
    (true, false) => -Int(@side(leg) is :below)
    else => 0
  }
}

fn Probe.is_under(self, y: Int) -> Bool {
  claim result == (@spot().y < @spot().scale * y)

  (@start.y, @toward.y, @aside.y) < (y, y, y)
}

fn Probe.side(self, leg: Leg) -> Side {
  claim result == side_at(@spot().cross(leg.from, leg.to))

  proof probe_crosses(self, leg.from, leg.to)
  first = turn(leg.from, leg.to, @start)
  if first is not :on { return first }
  second = turn(leg.from, leg.to, @toward)
  if second is not :on { second } else { turn(leg.from, leg.to, @aside) }
}
