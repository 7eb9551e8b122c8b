// Why the laps along a segment only change where a leg touches it.

part of touch

spec fn Touch.is_of(self, leg: Leg, first: Point, last: Point) -> Bool {
  @start <= @end
    and lies_between(leg.from, leg.to, @start)
    and lies_between(leg.from, leg.to, @end)
    and lies_between(first, last, @start)
    and lies_between(first, last, @end)
    and @laps == gain_of(leg.from, leg.to, spot_at(first), last)
}

spec fn are_in_order(touches: [Touch]) -> Bool {
  (every touch in touches { touch.start <= touch.end }) and every j in 0..touches.size {
    every i in 0..j { touches[i].start <= touches[j].start }
  }
}

spec fn is_touched(point: Point, touches: [Touch]) -> Bool {
  any touch in touches { touch.start <= point <= touch.end }
}

spec fn laps_before(point: Point, touches: [Touch]) -> Int {
  touches.sum(touch => if touch.start < point { touch.laps } else { 0 })
}

spec fn follows(point: Point, first_laps: Int, touches: [Touch], is_closed: Bool) -> Bool {
  is_touched(point, touches) or (first_laps + laps_before(point, touches) != 0) == is_closed
}

proof fn touches_stand_for_legs(
  touches: [Touch],
  unsorted: [Touch],
  legs: [Leg],
  first: Point,
  last: Point,
) {
  require is_permutation(touches, unsorted), unsorted.size == legs.size, first <= last
  require every i in 0..legs.size { unsorted[i].is_of(legs[i], first, last) }

  claim every touch in touches { first <= touch.start <= touch.end }
  claim every point: Point {
    if lies_between(first, last, point) and not is_on(legs, point) {
      not is_touched(point, touches)
        and laps_before(point, touches) == gain_in(legs, spot_at(first), point)
    }
  } by {
    legs_are_passed(unsorted, legs, first, last, point)
  }
}

proof fn legs_are_passed(touches: [Touch], legs: [Leg], first: Point, last: Point, point: Point) {
  require touches.size == legs.size, first <= last
  require every i in 0..legs.size { touches[i].is_of(legs[i], first, last) }
  require lies_between(first, last, point), not is_on(legs, point)

  claim not is_touched(point, touches)
  claim laps_before(point, touches) == gain_in(legs, spot_at(first), point)

  if legs.size > 0 {
    at = legs.size - 1
    legs_are_passed(touches[..at], legs[..at], first, last, point)
    leg_is_passed(touches[at], legs[at], first, last, point)
  }
}

// The leg's line meets the segment only at the touch, or else has all of it. Either way, no laps
// are gained on the point's far side from the touch.
proof fn leg_is_passed(touch: Touch, leg: Leg, first: Point, last: Point, point: Point) {
  spec (from, to) = (leg.from, leg.to)

  require touch.is_of(leg, first, last), first <= last
  require lies_between(first, last, point), not lies_between(from, to, point)

  claim not (touch.start <= point <= touch.end)
  claim gain_of(from, to, spot_at(first), point) == if touch.start < point { touch.laps } else { 0 }

  passes_add_up(first, point, last, from)
  passes_add_up(first, point, last, to)
  if touch.start <= point <= touch.end {
    one_line_has_all(first, last, [touch.start, touch.end, point])
    within_within(from, to, touch.start, touch.end, point)
  } else if touch.start < point {
    one_line_has_all(first, last, [touch.start, point, last])
    nothing_is_gained(from, to, touch.start, point, last)
  } else {
    one_line_has_all(first, last, [touch.start, point, first])
    nothing_is_gained(from, to, touch.start, first, point)
  }
}

proof fn within_within(from: Point, to: Point, start: Point, end: Point, point: Point) {
  require lies_between(from, to, start),
    lies_between(from, to, end),
    lies_between(start, end, point)

  claim lies_between(from, to, point)

  between_is_among(from, to, start)
  spanned_is_between(from, to, point)
}

// A way gains no laps from a leg whose line meets the way's own line beyond its ends.
proof fn nothing_is_gained(from: Point, to: Point, beyond: Point, start: Point, end: Point) {
  require cross(from, to, beyond) == 0, cross(beyond, start, end) == 0
  require beyond < start <= end or start <= end < beyond

  claim gain_of(from, to, spot_at(start), end) == 0

  (at_start, at_end) = (cross(from, to, start), cross(from, to, end))
  signs_match(at_start, start.x - beyond.x, at_end, end.x - beyond.x)
  signs_match(at_start, start.y - beyond.y, at_end, end.y - beyond.y)
  prove not straddle(at_start, at_end)
  if gain_of(from, to, spot_at(start), end) != 0 {
    gain_is_a_meeting(from, to, spot_at(start), end)
  }
}

// A straight way passes a point as often as its two parts do.
proof fn passes_add_up(first: Point, middle: Point, last: Point, point: Point) {
  require lies_between(first, last, middle)

  claim passes_of(spot_at(first), middle, point) + passes_of(spot_at(middle), last, point)
    == passes_of(spot_at(first), last, point)

  (whole, before, after) =
    (cross(first, last, point), cross(first, middle, point), cross(middle, last, point))
  prove min(first.y, last.y) <= middle.y <= max(first.y, last.y)
  signs_match(before, middle.y - first.y, whole, last.y - first.y)
  signs_match(after, last.y - middle.y, whole, last.y - first.y)
}

// Areas that are in proportion to two steps have the same sign, if the steps do.
proof fn signs_match(area: Int, step: Int, other_area: Int, other_step: Int) {
  require area * other_step == other_area * step

  claim not agree(step, other_step)
    or ((area > 0) == (other_area > 0) and (area < 0) == (other_area < 0))
}
