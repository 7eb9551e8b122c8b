// Why a leg is parted from a hull, or meets it.

part of contact

// Whether the leg shares a point of the plane with the points' hull.
pub spec fn meets(leg: Leg, points: [Point]) -> Bool {
  opaque

  hulls_meet(points, [leg.from, leg.to])
}

// Whether both of the leg's ends are at least `gap` higher over some line than all the points.
pub spec fn is_parted(leg: Leg, points: [Point], gap: Int) -> Bool {
  opaque

  any slope: Slope { is_fence(slope, leg, points, gap) }
}

pub spec fn is_fence(slope: Slope, leg: Leg, points: [Point], gap: Int) -> Bool {
  (slope.a != 0 or slope.b != 0) and every point in points {
    slope.height(point) + gap <= min(slope.height(leg.from), slope.height(leg.to))
  }
}

proof fn fences_part(leg: Leg, points: [Point], line: Line) {
  claim every gap in 0..2 {
    if (line.a != 0 or line.b != 0)
        and (every point in points {
          line.height(point) + gap <= min(line.height(leg.from), line.height(leg.to))
        }) {
      is_parted(leg, points, gap)
    }
  } by {
    prove is_fence(slope_of(line), leg, points, gap)
  }
}

// A spot in a hull is no higher than its highest point, and one on a leg no lower than both ends.
pub proof fn fence_keeps_spots(slope: Slope, leg: Leg, points: [Point], gap: Int, spot: Spot) {
  require is_fence(slope, leg, points, gap)

  spec level = min(slope.height(leg.from), slope.height(leg.to))
  claim not spot.is_among(points) or spot.rise(slope) <= spot.scale * (level - gap)
  claim not spot.is_among([leg.from, leg.to]) or spot.rise(slope) >= spot.scale * level

  unfold spot.is_among(points)
  unfold spot.is_among([leg.from, leg.to])
  if spot.is_among(points) {
    prove any point in points { spot.rise(slope) <= spot.scale * slope.height(point) }
  }

  if spot.is_among([leg.from, leg.to]) {
    down = Slope { a: -slope.a, b: -slope.b }
    prove any point in [leg.from, leg.to] { spot.rise(down) <= spot.scale * down.height(point) }
    prove spot.rise(slope) >= spot.scale * slope.height(leg.from)
      or spot.rise(slope) >= spot.scale * slope.height(leg.to)
  }
}

pub proof fn parted_leg_misses(leg: Leg, points: [Point]) {
  require is_parted(leg, points, 1)

  claim not meets(leg, points)

  prove every slope: Slope {
    every spot: Spot {
      if is_fence(slope, leg, points, 1) {
        not (spot.is_among(points) and spot.is_among([leg.from, leg.to]))
      }
    }
  } by {
    fence_keeps_spots(slope, leg, points, 1, spot)
  }
}

proof fn spot_is_shared(leg: Leg, points: [Point], corners: [Point], spot: Spot) {
  require every point in corners { points.has(point) }
  require spot.is_among(corners), spot.is_among([leg.from, leg.to])

  claim meets(leg, points)
}

// Whether just one of two points is on a side of the leg's line.
spec fn is_chord(leg: Leg, side: Side, start: Point, end: Point) -> Bool {
  side is not :on
    and (side_at(cross(leg.from, leg.to, start)) == side)
      != (side_at(cross(leg.from, leg.to, end)) == side)
}

proof fn chord_meets(leg: Leg, points: [Point], side: Side, start: Point, end: Point) {
  require is_chord(leg, side, start, end), points.has(start), points.has(end)

  claim agree(cross(start, end, leg.from), cross(start, end, leg.to)) or meets(leg, points)

  if not agree(cross(start, end, leg.from), cross(start, end, leg.to)) {
    prove spot_at(start).cross(leg.from, leg.to) == cross(leg.from, leg.to, start)
    straddling_segments_meet(leg.from, leg.to, spot_at(start), end)
    point_is_among(end, [start, end])
    any_mix_is_among(
      spot_at(start),
      cross(leg.from, leg.to, end).abs(),
      spot_at(end),
      cross(leg.from, leg.to, start).abs(),
      [start, end],
    )
  }
}

// If the chord passes the leg's start in one step, that's in the triangle that the step swept.
proof fn swept_leg_meets(
  leg: Leg,
  points: [Point],
  side: Side,
  start: Point,
  end: Point,
  tip: Point,
) {
  require is_chord(leg, side, start, end), points.has(start), points.has(end), points.has(tip)
  require cross(start, end, tip) > 0, cross(start, end, leg.from) >= 0

  claim if is_chord(leg, side, tip, end) and cross(tip, end, leg.from) < 0 { meets(leg, points) }
  claim if is_chord(leg, side, start, tip) and cross(start, tip, leg.from) < 0 {
    meets(leg, points)
  }

  (from, to) = (leg.from, leg.to)
  (a, b, c) = (cross(end, tip, from), cross(tip, start, from), cross(start, end, from))
  prove a == -cross(tip, end, from) and b == -cross(start, tip, from)
  prove a * cross(from, to, start) + b * cross(from, to, end) + c * cross(from, to, tip) == 0
  if a >= 0 and b >= 0 {
    triangle_has(start, end, tip, from)
    spot_is_shared(leg, points, [start, end, tip], spot_at(from))
  }
}

proof fn triangle_has(p: Point, q: Point, r: Point, point: Point) {
  spec (a, b, c) = (cross(q, r, point), cross(r, p, point), cross(p, q, point))

  require cross(p, q, r) > 0, a >= 0, b >= 0, c >= 0

  claim spot_at(point).is_among([p, q, r])

  prove every slope: Slope {
    slope.height(point) <= max(slope.height(p), max(slope.height(q), slope.height(r)))
  } by {
    level = slope.height(point)
    prove a * (slope.height(p) - level)
        + b * (slope.height(q) - level)
        + c * (slope.height(r) - level)
      == 0
  }
}

// How far along the leg's line a point is.
spec fn progress(leg: Leg, point: Point) -> Int {
  (leg.to.x - leg.from.x) * point.x + (leg.to.y - leg.from.y) * point.y
}

proof fn overlap_meets(leg: Leg, points: [Point], first: Point, last: Point) {
  require points.has(first), points.has(last)
  require cross(leg.from, leg.to, first) == 0, cross(leg.from, leg.to, last) == 0

  claim progress(leg, last) < progress(leg, leg.from)
    or progress(leg, first) > progress(leg, leg.to)
    or meets(leg, points)

  if progress(leg, leg.from) <= progress(leg, last) <= progress(leg, leg.to) {
    middle_is_among(leg, leg.from, last, leg.to)
    point_is_among(last, [last])
  } else if progress(leg, first) <= progress(leg, leg.to) <= progress(leg, last) {
    middle_is_among(leg, first, leg.to, last)
    spot_is_shared(leg, points, [first, last], spot_at(leg.to))
  }
}

proof fn middle_is_among(leg: Leg, p: Point, q: Point, r: Point) {
  require cross(leg.from, leg.to, p) == 0,
    cross(leg.from, leg.to, q) == 0,
    cross(leg.from, leg.to, r) == 0
  require progress(leg, p) <= progress(leg, q) <= progress(leg, r)

  claim spot_at(q).is_among([p, r])

  square = progress(leg, leg.to) - progress(leg, leg.from)
  prove square > 0
  prove every slope: Slope { slope.height(q) <= max(slope.height(p), slope.height(r)) } by {
    gain = slope.height(leg.to) - slope.height(leg.from)
    tilt = slope.b * (leg.to.x - leg.from.x) - slope.a * (leg.to.y - leg.from.y)
    prove square * (slope.height(q) - slope.height(p))
      == gain * (progress(leg, q) - progress(leg, p))
        + tilt * (cross(leg.from, leg.to, q) - cross(leg.from, leg.to, p))
    prove square * (slope.height(q) - slope.height(r))
      == gain * (progress(leg, q) - progress(leg, r))
        + tilt * (cross(leg.from, leg.to, q) - cross(leg.from, leg.to, r))
    product_sign(square, slope.height(q) - slope.height(p))
    product_sign(gain, progress(leg, q) - progress(leg, p))
  }
}

// A leg misses a hull that's wholly on one side of its line.
pub proof fn line_parts_leg(leg: Leg, points: [Point]) {
  spec line = joining(leg.from, leg.to)
  claim if (every point in points { line.height(point) < 0 })
      or (every point in points { line.height(point) > 0 }) {
    not meets(leg, points)
  } by {
    fences_part(leg, points, line)
    fences_part(leg, points, line.flipped())
    parted_leg_misses(leg, points)
  }
}
