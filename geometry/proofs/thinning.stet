// Why a hull only has to be tested against the legs that reach it. This is all proof.

import ../contact { meets }
import ../leg { Leg, gain_in, gains_add_up, is_loop, is_on, laps_in }
import ../line { Point }
import ./laps { far_segment_is_idle, gain_of, lies_between }
import ./spot { Spot, part_is_among, spot_at }

// Whether some of the legs are kept, which within the points' hull have the same points as all of
// them do, and gain the same laps.
pub spec fn is_thinned(kept: [Leg], legs: [Leg], points: [Point]) -> Bool {
  opaque

  (every leg in kept {
    any each in legs { identical(each, leg) }
  })
    and every point in points {
      is_on(kept, point) == is_on(legs, point) and every start: Spot {
        not start.is_among(points) or gain_in(kept, start, point) == gain_in(legs, start, point)
      }
    }
}

// A leg can always be kept, and can be dropped if it misses the hull.
pub proof fn one_more_leg(kept: [Leg], done: [Leg], leg: Leg, points: [Point]) {
  require is_thinned(kept, done, points)

  claim is_thinned(kept + [leg], done + [leg], points)
  claim meets(leg, points) or is_thinned(kept, done + [leg], points)

  if not meets(leg, points) {
    prove every point in points { not lies_between(leg.from, leg.to, point) } by {
      far_segment_is_idle(leg.from, leg.to, points, spot_at(point), point)
    }

    prove every point in points {
      every start: Spot {
        not start.is_among(points) or gain_of(leg.from, leg.to, start, point) == 0
      }
    } by {
      far_segment_is_idle(leg.from, leg.to, points, start, point)
    }
  }
}

pub proof fn part_is_thinned(kept: [Leg], legs: [Leg], whole: [Point], part: [Point]) {
  require is_thinned(kept, legs, whole), every point in part { whole.has(point) }

  claim is_thinned(kept, legs, part)

  part_is_among(part, whole)
}

// The kept legs say how the laps differ between any two places in the hull.
pub proof fn kept_legs_suffice(kept: [Leg], legs: [Leg], points: [Point], start: Spot, end: Point) {
  require is_loop(legs), is_thinned(kept, legs, points), start.is_among(points), points.has(end)

  claim is_on(kept, end) == is_on(legs, end)
  claim laps_in(legs, spot_at(end)) == laps_in(legs, start) + gain_in(kept, start, end)

  gains_add_up(legs, start, end)
}

pub proof fn far_legs_are_dropped(legs: [Leg], points: [Point]) {
  require every leg in legs { not meets(leg, points) }

  claim is_thinned([], legs, points)

  if legs.last() is some(last) {
    far_legs_are_dropped(legs[..legs.size - 1], points)
    one_more_leg([], legs[..legs.size - 1], last, points)
  }
}
