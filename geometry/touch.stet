// Decides about a hull that's flat. A path may cross one at its own corners, so the laps can differ
// between the places where it touches. One sweep along the hull counts them all.

part proofs/touch

import ./lasso { one_line_has_all }
import ./leg { Leg, gain_in, is_between, is_on }
import ./line { Point, cross }
import ./proofs/laps {
  agree, between_is_among, gain_is_a_meeting, gain_of, lies_between, passes_of, spanned_is_between,
  straddle,
}
import ./proofs/spot { spot_at }

// The part of a segment that a leg has, and the laps that are gained in passing it.
data Touch { start: Point, end: Point, laps: Int }

// Whether each point of a segment is on a leg, or else has laps around it just if `is_closed`.
// `legs` are those that touch it, and `laps` are those around `first`.
pub fn segment_follows(first: Point, last: Point, laps: Int, legs: [Leg], is_closed: Bool) -> Bool {
  proved require first <= last and legs.size > 0

  claim every point: Point {
    if result and lies_between(first, last, point) and not is_on(legs, point) {
      (laps + gain_in(legs, spot_at(first), point) != 0) == is_closed
    }
  }

  var touches = List<Touch>()
  for leg in legs { touches.push(Touch.of(leg, first, last) else return false) }

  spec unsorted = touches
  touches.sort_by(touch => touch.start)
  proof touches_stand_for_legs(touches, unsorted, legs, first, last)
  gaps_follow(first, last, laps, touches, is_closed)
}

// It's none if the leg misses the segment, or crosses it between the ends of both.
fn Touch.of(leg: Leg, first: Point, last: Point) -> Touch? {
  claim if result is some(touch) { touch.is_of(leg, first, last) }

  shared = [leg.from, leg.to, first, last].filter(
    point => leg.has(point) and is_between(first, last, point)
  )

  Touch { start: try shared.min(), end: try shared.max(), laps: leg.laps_gained(first, last) }
}

// Whether the laps follow the border in each gap that the touches leave.
fn gaps_follow(
  first: Point,
  last: Point,
  first_laps: Int,
  touches: [Touch],
  is_closed: Bool,
) -> Bool {
  proved require touches.size > 0 and are_in_order(touches)
  proved require every touch in touches { first <= touch.start }

  claim every point: Point {
    if result and first <= point <= last { follows(point, first_laps, touches, is_closed) }
  }

  var reached = first, laps = first_laps
  for at, touch in touches {
    invariant laps == first_laps + touches[..at].sum(done => done.laps)
    invariant (at > 0 or reached == first) and every done in touches[..at] { done.start <= reached }
    invariant at == 0 or every point: Point {
      if first <= point <= reached { follows(point, first_laps, touches, is_closed) }
    }

    if reached < touch.start and (laps != 0) != is_closed { return false }
    reached = max(reached, touch.end)
    laps = laps.checked_add(touch.laps) else panic("a count of laps fits in an Int")
  }

  reached >= last or (laps != 0) == is_closed
}
