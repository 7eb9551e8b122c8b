// How a leg of a path lies against a hull, in exact arithmetic.

part proofs/contact

import ./hull { Hull }
import ./leg { Leg }
import ./line { Line, Point, Side, Slope, cross, joining, rises, side_at, slope_of, turn }
import ./proofs/laps { agree, any_mix_is_among, product_sign, straddling_segments_meet }
import ./proofs/spot { Spot, hulls_meet, point_is_among, spot_at }

// A leg that only grazes a hull touches it, but some line has the hull on one side and the leg on
// the other, each with points on the line allowed.
pub type Contact = missed | grazed | entered

pub fn contact(leg: Leg, hull: Hull, points: ProofOnly<List<Point>>) -> Contact {
  proved require hull.is_around(points)

  claim if result is :missed { is_parted(leg, points, 1) } else { meets(leg, points) }
  claim result is not :grazed or is_parted(leg, points, 0)

  line = joining(leg.from, leg.to)
  proof fences_part(leg, points, line)
  proof fences_part(leg, points, line.flipped())
  (top, bottom) = (hull.highest(line), hull.lowest(line))
  match (line.side(top), line.side(bottom)) {
    (:below, _) | (_, :above) => :missed
    (:on, :on) => if overlaps(leg, hull, points) { :grazed } else { :missed }
    (:above, :below) => reach(leg, hull, :above, top, bottom, points)
    (high, low) => {
      side = if high is :on { low } else { high }
      if reach(leg, hull, side, top, bottom, points) is :missed { :missed } else { :grazed }
    }
  }
}

// Whether the leg reaches a hull that lies along its line.
fn overlaps(leg: Leg, hull: Hull, points: ProofOnly<List<Point>>) -> Bool {
  proved require hull.is_around(points)
    and every point in points { cross(leg.from, leg.to, point) == 0 }

  claim if result { meets(leg, points) } else { is_parted(leg, points, 1) }

  ahead = Line { a: i128(leg.to.x) - leg.from.x, b: i128(leg.to.y) - leg.from.y, c: 0 }
  (first, last) = (hull.lowest(ahead), hull.highest(ahead))
  proof fences_part(leg, points, ahead)
  proof fences_part(leg, points, ahead.flipped())
  proof overlap_meets(leg, points, first, last)
  prove ahead.height(leg.to) >= ahead.height(leg.from)
  not rises(ahead, last, leg.from) and not rises(ahead, leg.to, first)
}

// Takes a chord of the hull with just one end on a side of the leg's line, and pushes it toward the
// leg until it passes an end or can go no further. Like bisection, that looks at few of a large
// hull's corners.
fn reach(
  leg: Leg,
  hull: Hull,
  side: Side,
  top: Point,
  bottom: Point,
  points: ProofOnly<List<Point>>,
) -> Contact {
  proved require hull.is_around(points) and points.has(top) and points.has(bottom)
  proved require is_chord(leg, side, top, bottom)

  claim if result is :missed { is_parted(leg, points, 1) } else { meets(leg, points) }
  claim result is not :grazed or is_parted(leg, points, 0)

  var start = top, end = bottom
  if turn(start, end, leg.from) is :below or turn(start, end, leg.to) is :below {
    swap(edit start, edit end)
  }

  loop {
    // The chord joins two of the points, and meets the leg's line.
    invariant is_chord(leg, side, start, end) and points.has(start) and points.has(end)

    // It can't pass the leg without meeting it.
    invariant meets(leg, points)
      or cross(start, end, leg.from) >= 0
      or cross(start, end, leg.to) >= 0

    chord = joining(start, end)
    proof fences_part(leg, points, chord)
    proof chord_meets(leg, points, side, start, end)
    (from, to) = (chord.side(leg.from), chord.side(leg.to))
    if from is :below or to is :below { return :entered }

    tip = hull.highest(chord)
    if chord.side(tip) is not :above {
      return if from is :above and to is :above { :missed } else { :grazed }
    }

    proof swept_leg_meets(leg, points, side, start, end, tip)
    if (turn(leg.from, leg.to, tip) == side) == (turn(leg.from, leg.to, start) == side) {
      start = tip
    } else {
      end = tip
    }
  }
}
