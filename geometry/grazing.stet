// Decides about a hull that a lasso's path touches and doesn't enter. The points that it touches
// follow the border, so the hull is wholly inside or outside only if the rest of it does too.

import ./hull { Hull }
import ./lasso { Lasso, is_closed, legs_of }
import ./leg { Leg, is_between }
import ./line { Point, Side, turn }

// `legs` are those that graze the hull, and the others miss it.
pub fn follows_border(lasso: Lasso, legs: [Leg], hull: Hull) -> Bool {
  if hull.triangle() is some((start, toward, aside)) {
    return (Probe { start, toward, aside }).follows_border(lasso)
  }

  // The path may cross a flat hull at its own corners, so each stretch between those is tested.
  (first, last) = hull.ends()
  var stops = legs.flat_map(leg => [leg.from, leg.to]).filter(end => is_between(first, last, end))
  stops.extend([first, last])
  stops.sort()
  for at in 1..stops.size {
    (start, end) = (stops[at - 1], stops[at])
    if legs.any(leg => leg.has(start) and leg.has(end)) { continue }
    if not (Probe { start, toward: end, aside: end }).follows_border(lasso) { return false }
  }

  true
}

// A hull may have no whole point that's off the path. A probe is a tiny step from `start` toward a
// second point, and a far tinier one toward a third, so each only breaks the ties of the last.
data Probe { start: Point, toward: Point, aside: Point }

fn Probe.follows_border(self, lasso: Lasso) -> Bool {
  (legs_of(lasso).sum(leg => @laps_of(leg)) != 0) == is_closed(lasso)
}

// This is what `Leg.laps_around` is for a point.
fn Probe.laps_of(self, leg: Leg) -> Int {
  match (@is_under(leg.from.y), @is_under(leg.to.y)) {
    (false, true) => Int(@side(leg) is :above)
    (true, false) => -Int(@side(leg) is :below)
    else => 0
  }
}

fn Probe.is_under(self, y: Int) -> Bool { (@start.y, @toward.y, @aside.y) < (y, y, y) }

fn Probe.side(self, leg: Leg) -> Side {
  first = turn(leg.from, leg.to, @start)
  if first is not :on { return first }
  second = turn(leg.from, leg.to, @toward)
  if second is not :on { second } else { turn(leg.from, leg.to, @aside) }
}
