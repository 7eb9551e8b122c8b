// Points of the plane that needn't have whole coordinates. Only claims use them, to say that two
// hulls meet.

import ../corners { spans }
import ../line { Line, Point, Slope }

// The point (x / scale, y / scale).
pub spec data Spot { x: Int, y: Int, scale: Int }

pub spec fn spot_at(point: Point) -> Spot { Spot { x: point.x, y: point.y, scale: 1 } }

// These two are `scale` times the true heights.
pub spec fn Spot.height(self, line: Line) -> Int { line.a * @x + line.b * @y - line.c * @scale }
pub spec fn Spot.rise(self, slope: Slope) -> Int { slope.a * @x + slope.b * @y }

// This is `scale` times the true cross product.
pub spec fn Spot.cross(self, from: Point, to: Point) -> Int {
  (to.x - from.x) * (@y - @scale * from.y) - (to.y - from.y) * (@x - @scale * from.x)
}

// Whether it's in the points' hull, which means that it's higher than them all on no slope.
pub spec fn Spot.is_among(self, points: [Point]) -> Bool {
  opaque

  @scale > 0 and every slope: Slope {
    any point in points { @rise(slope) <= @scale * slope.height(point) }
  }
}

pub spec fn hulls_meet(first: [Point], second: [Point]) -> Bool {
  any spot: Spot { spot.is_among(first) and spot.is_among(second) }
}

// A spot between two others.
pub spec fn mix(p: Spot, p_share: Int, q: Spot, q_share: Int) -> Spot {
  Spot {
    x: p_share * p.x + q_share * q.x,
    y: p_share * p.y + q_share * q.y,
    scale: p_share * p.scale + q_share * q.scale,
  }
}

pub proof fn point_is_among(point: Point, points: [Point]) {
  require points.has(point)

  claim spot_at(point).is_among(points)
}

pub proof fn mix_is_among(p: Spot, p_share: Int, q: Spot, q_share: Int, points: [Point]) {
  require p.is_among(points), q.is_among(points), p_share > 0, q_share >= 0

  spec spot = mix(p, p_share, q, q_share)
  claim spot.is_among(points)

  prove every slope: Slope {
    any point in points { spot.rise(slope) <= spot.scale * slope.height(point) }
  } by {
    if points.first_where(point => p.rise(slope) <= p.scale * slope.height(point)) is some(one) {
      if points.first_where(point => q.rise(slope) <= q.scale * slope.height(point))
          is some(other) {
        top = if slope.height(one) > slope.height(other) { one } else { other }
        mix_is_no_higher(
          p,
          p_share,
          q,
          q_share,
          slope,
          slope.height(one),
          slope.height(other),
          slope.height(top),
        )
      }
    }
  }
}

proof fn mix_is_no_higher(
  p: Spot,
  p_share: Int,
  q: Spot,
  q_share: Int,
  slope: Slope,
  p_top: Int,
  q_top: Int,
  top: Int,
) {
  require p.scale > 0, q.scale > 0, p_share >= 0, q_share >= 0, p_top <= top, q_top <= top
  require p.rise(slope) <= p.scale * p_top, q.rise(slope) <= q.scale * q_top

  spec spot = mix(p, p_share, q, q_share)
  claim spot.rise(slope) <= spot.scale * top
}

// A hull is on any side of a line that all its points are on.
pub proof fn hull_keeps_side(spot: Spot, points: [Point], line: Line) {
  require spot.is_among(points)

  claim if (every point in points { line.height(point) >= 0 }) { spot.height(line) >= 0 }
  claim if (every point in points { line.height(point) <= 0 }) { spot.height(line) <= 0 }
  claim if (every point in points { line.height(point) < 0 }) { spot.height(line) < 0 }

  unfold spot.is_among(points)
  (up, down) = (Slope { a: line.a, b: line.b }, Slope { a: -line.a, b: -line.b })
  prove any point in points { spot.rise(up) <= spot.scale * up.height(point) }
  prove any point in points { spot.rise(down) <= spot.scale * down.height(point) }
  prove any point in points { spot.height(line) <= spot.scale * line.height(point) }
  prove any point in points { spot.height(line) >= spot.scale * line.height(point) }
}

pub proof fn part_is_among(part: [Point], whole: [Point]) {
  require every point in part { whole.has(point) }

  claim every spot: Spot { not spot.is_among(part) or spot.is_among(whole) }
}

pub proof fn same_hull(corners: [Point], points: [Point]) {
  require spans(corners, points)

  claim every spot: Spot { spot.is_among(corners) == spot.is_among(points) }
}
