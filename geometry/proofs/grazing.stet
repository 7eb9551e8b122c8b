// Why a probe stands for all of a grazed hull that's off the path.

part of grazing

// This is larger than any cross product of points, so it makes each of a probe's steps tiny enough.
spec fn vast() -> Int { 1 << 131 }

spec fn Probe.spot(self) -> Spot {
  mix(mix(spot_at(@start), vast(), spot_at(@toward), 1), vast(), spot_at(@aside), 1)
}

spec fn Probe.agrees_with(self, lasso: Lasso) -> Bool {
  (laps_in(legs_of(lasso), @spot()) != 0) == is_closed(lasso)
}

proof fn probe_crosses(probe: Probe, from: Point, to: Point) {
  claim probe.spot().cross(from, to)
    == vast() * (vast() * cross(from, to, probe.start) + cross(from, to, probe.toward))
      + cross(from, to, probe.aside)
  claim cross(from, to, probe.toward).abs() <= 1 << 129
    and cross(from, to, probe.aside).abs() <= 1 << 129
}

spec fn level_of(leg: Leg, slope: Slope) -> Int {
  min(slope.height(leg.from), slope.height(leg.to))
}

// The way from a probe to a point off a leg can only meet it if the probe is on the leg's fence.
proof fn gain_is_on_fence(leg: Leg, slope: Slope, points: [Point], probe: Probe, point: Point) {
  require is_fence(slope, leg, points, 0),
    points.has(point),
    not lies_between(leg.from, leg.to, point)
  require spot_at(probe.start).is_among(points),
    spot_at(probe.toward).is_among(points),
    spot_at(probe.aside).is_among(points)
  require gain_of(leg.from, leg.to, probe.spot(), point) != 0

  spec level = level_of(leg, slope)
  claim slope.height(probe.start) == level
    and slope.height(probe.toward) == level
    and slope.height(probe.aside) == level

  spot = probe.spot()
  gain_is_a_meeting(leg.from, leg.to, spot, point)
  fence_keeps_spots(slope, leg, points, 0, meeting(leg.from, leg.to, spot, point))
  mix_is_lower(
    spot,
    cross(leg.from, leg.to, point).abs(),
    spot_at(point),
    spot.cross(leg.from, leg.to).abs(),
    slope,
    level,
  )
  fence_keeps_spots(slope, leg, points, 0, spot_at(probe.start))
  fence_keeps_spots(slope, leg, points, 0, spot_at(probe.toward))
  fence_keeps_spots(slope, leg, points, 0, spot_at(probe.aside))

  // The meeting is no lower than the fence, and the point is no higher.
  prove spot.rise(slope) >= spot.scale * level
  high_probe_is_level(probe, slope, level)
}

// A probe is a mix of all three of its points, so it's as high as the highest only if they all are.
proof fn high_probe_is_level(probe: Probe, slope: Slope, level: Int) {
  spec (a, b, c) =
    (slope.height(probe.start), slope.height(probe.toward), slope.height(probe.aside))

  require a <= level, b <= level, c <= level, probe.spot().rise(slope) >= probe.spot().scale * level

  claim a == level and b == level and c == level

  // This lets a caller's project prove it without a long search.
  prove probe.spot().rise(slope) == vast() * (vast() * a + b) + c
    and probe.spot().scale * level == vast() * (vast() * level + level) + level
}

proof fn mix_is_lower(p: Spot, p_share: Int, q: Spot, q_share: Int, slope: Slope, level: Int) {
  require p_share > 0, q_share >= 0, q.rise(slope) <= q.scale * level

  spec spot = mix(p, p_share, q, q_share)
  claim p.rise(slope) >= p.scale * level or spot.rise(slope) < spot.scale * level
}

proof fn level_points_are_in_line(p: Point, q: Point, r: Point, slope: Slope) {
  require slope.a != 0 or slope.b != 0,
    slope.height(p) == slope.height(q),
    slope.height(p) == slope.height(r)

  claim cross(p, q, r) == 0
}

proof fn probe_decides(lasso: Lasso, legs: [Leg], points: [Point], probe: Probe, point: Point) {
  require is_thinned(legs, legs_of(lasso), points), points.has(point), probe.spot().is_among(points)
  require every leg in legs {
    lies_between(leg.from, leg.to, point) or gain_of(leg.from, leg.to, probe.spot(), point) == 0
  }

  claim lasso.holds(point) == is_closed(lasso)
    or not (is_on(legs, point) or probe.agrees_with(lasso))

  kept_legs_suffice(legs, legs_of(lasso), points, probe.spot(), point)
}

// A probe among three corners that aren't in line is on no fence.
proof fn inner_probe_decides(lasso: Lasso, legs: [Leg], points: [Point], probe: Probe) {
  require every leg in legs { is_parted(leg, points, 0) }
  require points.has(probe.start), points.has(probe.toward), points.has(probe.aside)
  require cross(probe.start, probe.toward, probe.aside) != 0

  claim every point in points {
    if is_thinned(legs, legs_of(lasso), points) and probe.agrees_with(lasso) {
      lasso.holds(point) == is_closed(lasso)
    }
  } by {
    point_is_among(probe.start, points)
    point_is_among(probe.aside, points)
    prove every leg in legs {
      every slope: Slope {
        if is_fence(slope, leg, points, 0) and not lies_between(leg.from, leg.to, point) {
          gain_of(leg.from, leg.to, probe.spot(), point) == 0
        }
      }
    } by {
      if gain_of(leg.from, leg.to, probe.spot(), point) != 0 {
        gain_is_on_fence(leg, slope, points, probe, point)
        level_points_are_in_line(probe.start, probe.toward, probe.aside, slope)
      }
    }

    probe_decides(lasso, legs, points, probe, point)
  }
}

proof fn probe_gains_laps(lasso: Lasso, legs: [Leg], points: [Point], probe: Probe, end: Point) {
  require is_thinned(legs, legs_of(lasso), points), points.has(end)
  require points.has(probe.start), points.has(probe.toward), points.has(probe.aside)

  claim laps_in(legs_of(lasso), spot_at(end))
    == laps_in(legs_of(lasso), probe.spot()) + gain_in(legs, probe.spot(), end)

  point_is_among(probe.start, points)
  mix_is_among(spot_at(probe.start), vast(), spot_at(probe.toward), 1, points)
  kept_legs_suffice(legs, legs_of(lasso), points, probe.spot(), end)
}

proof fn flat_hull_is_segment(hull: Hull, points: [Point], first: Point, last: Point) {
  require hull.is_around(points)
  require every point: Point {
    not hull.has_corner(point) or point == first or point == last
  }

  claim every point in points { lies_between(first, last, point) } by {
    // Each slope's highest corner is one of the ends.
    prove every slope: Slope {
      slope.height(point) <= max(slope.height(first), slope.height(last))
    }

    spanned_is_between(first, last, point)
  }
}

proof fn first_point_decides(lasso: Lasso, legs: [Leg], points: [Point], first: Point) {
  spec all = legs_of(lasso)

  require is_thinned(legs, all, points), points.has(first)

  claim every point in points {
    is_on(legs, point) == is_on(all, point)
      and laps_in(all, spot_at(point))
        == laps_in(all, spot_at(first)) + gain_in(legs, spot_at(first), point)
  } by {
    kept_legs_suffice(legs, all, points, spot_at(first), point)
  }
}
