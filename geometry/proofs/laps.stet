// Why a path's laps around a point only change where the path is crossed. This is all proof.

import ../chain { dent_is_never_highest }
import ../line { Point, Slope, cross }
import ./spot { Spot, hulls_meet, mix, mix_is_among, spot_at }

// Whether a point is on the segment between two others.
pub spec fn lies_between(from: Point, to: Point, point: Point) -> Bool {
  cross(from, to, point) == 0 and (from <= point <= to or to <= point <= from)
}

// 1 if a segment goes up across the ray to a spot's right, and -1 if it goes down.
pub spec fn laps_of(from: Point, to: Point, spot: Spot) -> Int {
  opaque

  claim -1 <= result <= 1

  ray_crossing(spot.scale * from.y, spot.scale * to.y, spot.y, spot.cross(from, to))
}

pub spec fn passes_of(start: Spot, end: Point, point: Point) -> Int {
  opaque

  claim -1 <= result <= 1

  passing(start.y, start.scale * end.y, start.scale * point.y, start.cross(end, point))
}

// A segment's share of the laps that are gained on the way from `start` to `end`.
pub spec fn gain_of(from: Point, to: Point, start: Spot, end: Point) -> Int {
  laps_of(from, to, spot_at(end))
    - laps_of(from, to, start)
    + passes_of(start, end, to)
    - passes_of(start, end, from)
}

spec fn ray_crossing(from_y: Int, to_y: Int, y: Int, area: Int) -> Int {
  if from_y <= y < to_y and area > 0 { 1 } else if to_y <= y < from_y and area < 0 { -1 } else { 0 }
}

spec fn passing(start_y: Int, end_y: Int, y: Int, area: Int) -> Int {
  if start_y < y <= end_y and area < 0 {
    1
  } else if end_y < y <= start_y and area > 0 {
    -1
  } else {
    0
  }
}

// Whether two heights differ, and 0 is between them or is one of them.
pub spec fn straddle(a: Int, b: Int) -> Bool { a != b and (a <= 0 <= b or b <= 0 <= a) }

// Where the way from `start` to `end` meets a segment's line.
pub spec fn meeting(from: Point, to: Point, start: Spot, end: Point) -> Spot {
  mix(start, cross(from, to, end).abs(), spot_at(end), start.cross(from, to).abs())
}

// A segment only gains laps for a way that it meets.
pub proof fn gain_is_a_meeting(from: Point, to: Point, start: Spot, end: Point) {
  require start.scale > 0, gain_of(from, to, start, end) != 0

  claim straddle(start.cross(from, to), cross(from, to, end))
  claim meeting(from, to, start, end).is_among([from, to])
  claim cross(from, to, end) != 0 or lies_between(from, to, end)

  gain_straddles(from, to, start, end)
  straddling_segments_meet(from, to, start, end)
  if cross(from, to, end) == 0 {
    (spot, share) = (meeting(from, to, start, end), start.cross(from, to).abs())
    unfold spot.is_among([from, to])
    prove every slope: Slope {
      slope.height(end) <= max(slope.height(from), slope.height(to))
    } by {
      prove spot.scale == share and spot.rise(slope) == share * slope.height(end)
      scaling_keeps_order(share, slope.height(end), slope.height(from))
      scaling_keeps_order(share, slope.height(end), slope.height(to))
    }

    spanned_is_between(from, to, end)
  }
}

// Two segments meet if each has its ends on both sides of the other's line.
pub proof fn straddling_segments_meet(from: Point, to: Point, start: Spot, end: Point) {
  require start.scale > 0, straddle(start.cross(from, to), cross(from, to, end))
  require not agree(start.cross(end, from), start.cross(end, to))

  claim meeting(from, to, start, end).is_among([from, to])

  (at_from, at_to) = (start.cross(end, from), start.cross(end, to))
  (at_start, at_end) = (start.cross(from, to), cross(from, to, end))
  prove at_start - start.scale * at_end == at_to - at_from

  // The same spot is a mix of the way's ends, and of the segment's.
  prove at_start * end.x - at_end * start.x == at_to * from.x - at_from * to.x
    and at_start * end.y - at_end * start.y == at_to * from.y - at_from * to.y
  same_mix(start, at_start, spot_at(end), at_end, spot_at(from), at_from, spot_at(to), at_to)
  any_mix_is_among(spot_at(from), at_to.abs(), spot_at(to), at_from.abs(), [from, to])
}

proof fn same_mix(p: Spot, at_p: Int, q: Spot, at_q: Int, r: Spot, at_r: Int, s: Spot, at_s: Int) {
  require straddle(at_p, at_q),
    straddle(at_r, at_s),
    p.scale > 0,
    q.scale == 1,
    r.scale == 1,
    s.scale == 1
  require at_p - p.scale * at_q == at_s - at_r
  require at_p * q.x - at_q * p.x == at_s * r.x - at_r * s.x
  require at_p * q.y - at_q * p.y == at_s * r.y - at_r * s.y

  claim mix(p, at_q.abs(), q, at_p.abs()) == mix(r, at_s.abs(), s, at_r.abs())
}

proof fn gain_straddles(from: Point, to: Point, start: Spot, end: Point) {
  require start.scale > 0, gain_of(from, to, start, end) != 0

  claim straddle(start.cross(from, to), cross(from, to, end))
  claim straddle(start.cross(end, from), start.cross(end, to))

  scale = start.scale
  scaling_keeps_order(scale, from.y, end.y)
  scaling_keeps_order(scale, to.y, end.y)
  scaling_keeps_order(scale, cross(from, to, end), 0)
  prove spot_at(end).cross(from, to) == cross(from, to, end)
  unfold laps_of(from, to, spot_at(end))
  ends_straddle(
    End { y: scale * from.y, area: start.cross(end, from) },
    End { y: scale * to.y, area: start.cross(end, to) },
    End { y: start.y, area: start.cross(from, to) },
    End { y: scale * end.y, area: scale * cross(from, to, end) },
  )
}

proof fn scaling_keeps_order(scale: Int, a: Int, b: Int) {
  require scale > 0

  claim (scale * a < scale * b) == (a < b) and (scale * a > scale * b) == (a > b)
}

// An end of one segment: its y, and its cross product with the other.
spec data End { y: Int, area: Int }

// The two requirements hold for any two segments, and say where their lines meet.
proof fn ends_straddle(from: End, to: End, start: End, end: End) {
  require start.area - end.area == to.area - from.area
  require start.area * end.y - end.area * start.y == to.area * from.y - from.area * to.y

  spec gain = ray_crossing(from.y, to.y, end.y, end.area)
    - ray_crossing(from.y, to.y, start.y, start.area)
    + passing(start.y, end.y, to.y, to.area)
    - passing(start.y, end.y, from.y, from.area)
  claim gain == 0 or (straddle(start.area, end.area) and straddle(from.area, to.area))

  balance_at(from.y, from, to, start, end)
}

// Measured from any y, four products add up to 0, so one is positive just if another is negative.
proof fn balance_at(y: Int, from: End, to: End, start: End, end: End) {
  require start.area - end.area == to.area - from.area
  require start.area * end.y - end.area * start.y == to.area * from.y - from.area * to.y

  claim (agree(start.area, end.y - y)
      or agree(end.area, y - start.y)
      or agree(to.area, y - from.y)
      or agree(from.area, to.y - y))
    == (agree(start.area, y - end.y)
      or agree(end.area, start.y - y)
      or agree(to.area, from.y - y)
      or agree(from.area, y - to.y))

  // These are the four products.
  prove start.area * (end.y - y)
      + end.area * (y - start.y)
      + to.area * (y - from.y)
      + from.area * (to.y - y)
    == 0

  product_sign(start.area, end.y - y)
}

// Whether both are positive, or both are negative.
pub spec fn agree(a: Int, b: Int) -> Bool { (a > 0 and b > 0) or (a < 0 and b < 0) }

pub proof fn product_sign(a: Int, b: Int) {
  claim (a * b > 0) == agree(a, b) and (a * b < 0) == agree(a, -b)
}

pub proof fn any_mix_is_among(p: Spot, p_share: Int, q: Spot, q_share: Int, points: [Point]) {
  require p.is_among(points), q.is_among(points), p_share >= 0, q_share >= 0, p_share + q_share > 0

  claim mix(p, p_share, q, q_share).is_among(points)

  if p_share > 0 {
    mix_is_among(p, p_share, q, q_share, points)
  } else {
    mix_is_among(q, q_share, p, p_share, points)  // Here it's q's share that's positive.
  }
}

// A segment that misses a hull has none of its points, and gains no laps within it.
pub proof fn far_segment_is_idle(from: Point, to: Point, points: [Point], start: Spot, end: Point) {
  require not hulls_meet(points, [from, to]), points.has(end)

  claim not lies_between(from, to, end)
  claim not start.is_among(points) or gain_of(from, to, start, end) == 0

  if lies_between(from, to, end) { between_is_among(from, to, end) }
  if start.is_among(points) and gain_of(from, to, start, end) != 0 {
    gain_is_a_meeting(from, to, start, end)
    any_mix_is_among(
      start,
      cross(from, to, end).abs(),
      spot_at(end),
      start.cross(from, to).abs(),
      points,
    )
  }
}

// Whether a point is higher than both of two others on no slope.
pub spec fn is_spanned(from: Point, to: Point, point: Point) -> Bool {
  every slope: Slope {
    slope.height(point) <= max(slope.height(from), slope.height(to))
  }
}

pub proof fn between_is_among(from: Point, to: Point, point: Point) {
  require lies_between(from, to, point)

  claim is_spanned(from, to, point) and spot_at(point).is_among([from, to])

  if point != from and point != to {
    (low, high) = if from < to { (from, to) } else { (to, from) }
    dent_is_never_highest(low, point, high, :lower)
    dent_is_never_highest(high, point, low, :upper)
  }
}

pub proof fn spanned_is_between(from: Point, to: Point, point: Point) {
  require is_spanned(from, to, point)

  claim lies_between(from, to, point)

  (left, right) =
    (Slope { a: from.y - to.y, b: to.x - from.x }, Slope { a: to.y - from.y, b: from.x - to.x })
  prove left.height(point) <= max(left.height(from), left.height(to))
  prove right.height(point) <= max(right.height(from), right.height(to))
  prove cross(from, to, point) == 0
  spanned_on_slope(from, to, point, Slope { a: 1, b: 0 })
  spanned_on_slope(from, to, point, Slope { a: 0, b: 1 })
  in_box_is_between(from, to, point)
}

proof fn spanned_on_slope(from: Point, to: Point, point: Point, up: Slope) {
  require is_spanned(from, to, point)

  claim min(up.height(from), up.height(to))
    <= up.height(point)
    <= max(up.height(from), up.height(to))

  // The lowest point on one slope is the highest on its opposite.
  down = Slope { a: -up.a, b: -up.b }
  prove down.height(point) <= max(down.height(from), down.height(to))
}

proof fn in_box_is_between(from: Point, to: Point, point: Point) {
  require cross(from, to, point) == 0
  require min(from.x, to.x) <= point.x <= max(from.x, to.x),
    min(from.y, to.y) <= point.y <= max(from.y, to.y)

  claim lies_between(from, to, point)

  // Unless the segment is upright, a point with an end's x is that end.
  prove from.x == to.x
    or ((point.x != from.x or point.y == from.y) and (point.x != to.x or point.y == to.y))
}
