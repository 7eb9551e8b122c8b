// Why a group only has to be tested against the edges that reach its hull. This is all proof.
//
// An edge whose line crosses a hull may end before it gets there. But if the polygon meets the hull
// at all, the way from there to a point outside it crosses an edge that does reach the hull.

import ../line { Line, Point, Slope }
import ../placement { all_allow, allows, are_edges }
import ../region { Region, edges_of, is_convex_ring, meet, next_in }
import ./spot {
  Spot, hull_keeps_side, hulls_meet, mix, mix_is_among, part_is_among, point_is_among, spot_at,
}

pub spec fn line_of(region: Region, edge: Int) -> Line {
  edges_of(region).get(edge)?.plane.line else Line { a: 0, b: 0, c: 0 }
}

// Edge i runs from corner i to corner i + 1, and the last corner is the first again.
pub spec fn corner_of(region: Region, number: Int) -> Point {
  edges = edges_of(region)
  edges.get(if number > 0 { number - 1 } else { edges.size - 1 })?.end else Point(0, 0)
}

pub spec fn touches(region: Region, edge: Int, points: [Point]) -> Bool {
  opaque

  hulls_meet(points, [corner_of(region, edge), corner_of(region, edge + 1)])
}

// Whether an edge has all the points inside it, or doesn't reach their hull.
pub spec fn is_idle(region: Region, edge: Int, points: [Point]) -> Bool {
  (every point in points { allows(region, edge, point) }) or not touches(region, edge, points)
}

// Whether some of a region's edges say which of the points it has, and the others are idle.
pub spec fn is_narrowed(region: Region, edges: [Int], points: [Point]) -> Bool {
  opaque

  (every point in points { all_allow(region, edges, point) == region.has(point) })
    and every edge in 0..edges_of(region).size { edges.has(edge) or is_idle(region, edge, points) }
}

pub proof fn has_means_all_allow(region: Region) {
  claim every point: Point {
    region.has(point) == every edge in 0..edges_of(region).size { allows(region, edge, point) }
  }
}

pub proof fn all_edges_are_narrowed(region: Region, edges: [Int], points: [Point]) {
  require edges.size == edges_of(region).size, every i in 0..edges.size { edges[i] == i }

  claim is_narrowed(region, edges, points)

  prove every edge in 0..edges.size { edges.has(edge) and edges[edge] == edge }
}

pub proof fn part_is_narrowed(region: Region, edges: [Int], whole: [Point], part: [Point]) {
  require is_narrowed(region, edges, whole), every point in part { whole.has(point) }

  claim is_narrowed(region, edges, part)

  part_is_among(part, whole)
}

// Edges that have all the points inside them can be dropped.
pub proof fn drop_outer_edges(region: Region, edges: [Int], kept: [Int], points: [Point]) {
  require is_narrowed(region, edges, points), every edge in kept { edges.has(edge) }
  require every edge in edges {
    kept.has(edge) or every point in points { allows(region, edge, point) }
  }

  claim is_narrowed(region, kept, points)
}

// So can all idle edges, if the polygon meets the hull.
pub proof fn drop_idle_edges(region: Region, edges: [Int], kept: [Int], points: [Point]) {
  require edges_of(region).size > 1, is_narrowed(region, edges, points), are_edges(region, kept)
  require every edge in edges { kept.has(edge) or is_idle(region, edge, points) }
  require (any point in points { region.has(point) })
    or any edge in 0..edges_of(region).size { touches(region, edge, points) }

  claim is_narrowed(region, kept, points)

  prove any spot: Spot { spot.is_among(points) and is_within(region, spot) } by {
    prove every point in points {
      not region.has(point)
        or (spot_at(point).is_among(points) and is_within(region, spot_at(point)))
    }

    prove every edge in 0..edges_of(region).size {
      not touches(region, edge, points)
        or any spot: Spot { spot.is_among(points) and is_within(region, spot) }
    } by {
      edge_is_within(region, edge)
    }
  }

  prove every spot: Spot {
    every point in points {
      every edge in 0..edges_of(region).size {
        if spot.is_among(points) and is_within(region, spot) and not allows(region, edge, point) {
          is_shut_out(region, points, point)
        }
      }
    }
  } by {
    if spot.is_among(points) and is_within(region, spot) and not allows(region, edge, point) {
      find_way_out(region, points, spot, point, spot_at(point), 0, edge)
    }
  }

  prove every point in points { region.has(point) or is_shut_out(region, points, point) }
  prove every edge in 0..edges_of(region).size { kept.has(edge) or is_idle(region, edge, points) }

  prove every point in points { region.has(point) or not all_allow(region, kept, point) }
}

pub proof fn ends_are_on_line(region: Region, edge: Int) {
  require edges_of(region).size > 1, 0 <= edge < edges_of(region).size

  spec (edges, line) = (edges_of(region), line_of(region, edge))
  spec before = if edge > 0 { edge - 1 } else { edges.size - 1 }
  claim line.height(corner_of(region, edge)) == 0 and line.height(corner_of(region, edge + 1)) == 0
  claim meet(edges[before], edges[edge]) and meet(edges[edge], edges[next_in(edges.size, edge)])
}

// An edge doesn't reach a hull that's wholly below its line.
pub proof fn far_edge_is_idle(region: Region, edge: Int, points: [Point]) {
  require edges_of(region).size > 1, 0 <= edge < edges_of(region).size
  require every point in points { line_of(region, edge).height(point) < 0 }

  claim not touches(region, edge, points)

  ends = [corner_of(region, edge), corner_of(region, edge + 1)]
  prove every spot: Spot { not (spot.is_among(points) and spot.is_among(ends)) } by {
    if spot.is_among(points) and spot.is_among(ends) {
      hull_keeps_side(spot, points, line_of(region, edge))
      hull_keeps_side(spot, ends, line_of(region, edge))
    }
  }
}

// Whether it's in the polygon or on its border.
spec fn is_within(region: Region, spot: Spot) -> Bool {
  every edge in 0..edges_of(region).size { spot.height(line_of(region, edge)) >= 0 }
}

spec fn is_shut_out(region: Region, points: [Point], point: Point) -> Bool {
  any edge in 0..edges_of(region).size {
    touches(region, edge, points) and not allows(region, edge, point)
  }
}

proof fn edge_is_within(region: Region, edge: Int) {
  require edges_of(region).size > 1, 0 <= edge < edges_of(region).size

  spec ends = [corner_of(region, edge), corner_of(region, edge + 1)]
  claim every spot: Spot {
    every other in 0..edges_of(region).size {
      not spot.is_among(ends) or spot.height(line_of(region, other)) >= 0
    }
  } by {
    if spot.is_among(ends) { hull_keeps_side(spot, ends, line_of(region, other)) }
  }
}

// Moves `spot` from a point outside the polygon toward a spot inside, until it's inside each edge
// in turn. It ends up on the last edge that moved it.
proof fn find_way_out(
  region: Region,
  points: [Point],
  inside: Spot,
  outside: Point,
  spot: Spot,
  done: Int,
  last: Int,
) {
  spec size = edges_of(region).size

  require size > 1, 0 <= done <= size, 0 <= last < size
  require inside.is_among(points), is_within(region, inside), spot.is_among(points)
  require every edge in 0..size {
    spot.height(line_of(region, edge)) >= 0 or (edge >= done and not allows(region, edge, outside))
  }

  require not allows(region, last, outside), spot.height(line_of(region, last)) <= 0
  require last >= done or spot.height(line_of(region, last)) == 0

  claim is_shut_out(region, points, outside)

  decreases size - done

  if done == size {
    border_is_edge(region, last, spot, points)
  } else if spot.height(line_of(region, done)) >= 0 {
    find_way_out(region, points, inside, outside, spot, done + 1, last)
  } else {
    (depth, height) = (-spot.height(line_of(region, done)), inside.height(line_of(region, done)))
    next = mix(inside, depth, spot, height)
    mix_is_among(inside, depth, spot, height, points)
    prove every edge in 0..size {
      spot.height(line_of(region, edge)) < 0 or next.height(line_of(region, edge)) >= 0
    } by {
      mix_heights(inside, depth, spot, height, line_of(region, edge))
    }

    find_way_out(region, points, inside, outside, next, done + 1, done)
  }
}

proof fn mix_heights(p: Spot, p_share: Int, q: Spot, q_share: Int, line: Line) {
  require p_share >= 0, q_share >= 0

  spec height = mix(p, p_share, q, q_share).height(line)
  claim p.height(line) < 0 or q.height(line) < 0 or height >= 0
  claim if p_share == -q.height(line) and q_share == p.height(line) { height == 0 }
}

// The polygon only meets an edge's line between that edge's corners.
proof fn border_is_edge(region: Region, edge: Int, spot: Spot, points: [Point]) {
  spec size = edges_of(region).size

  require size > 1, 0 <= edge < size
  require spot.is_among(points), is_within(region, spot), spot.height(line_of(region, edge)) == 0

  claim touches(region, edge, points)

  (line, from, to) = (line_of(region, edge), corner_of(region, edge), corner_of(region, edge + 1))
  (before, after) = (
    line_of(region, if edge > 0 { edge - 1 } else { size - 1 }),
    line_of(region, next_in(size, edge)),
  )
  ends_are_on_line(region, edge)
  prove spot.height(before) >= 0 and spot.height(after) >= 0
  prove every slope: Slope {
    spot.rise(slope) <= spot.scale * slope.height(from)
      or spot.rise(slope) <= spot.scale * slope.height(to)
  } by {
    is_short_of(line, before, from, spot, slope)
    is_short_of(line, after, to, spot, slope)
  }
}

// Going along a line from where another cuts it off, a slope that rises the other way only falls.
proof fn is_short_of(line: Line, other: Line, corner: Point, spot: Spot, slope: Slope) {
  require line.height(corner) == 0,
    other.height(corner) == 0,
    spot.height(line) == 0,
    spot.height(other) >= 0

  spec (other_gain, gain) =
    (other.a * line.b - other.b * line.a, slope.a * line.b - slope.b * line.a)
  claim if (other_gain > 0 and gain <= 0) or (other_gain < 0 and gain >= 0) {
    spot.rise(slope) <= spot.scale * slope.height(corner)
  }

  (x, y) = (spot.x - spot.scale * corner.x, spot.y - spot.scale * corner.y)
  opposite_signs(other_gain, slope.a * x + slope.b * y, gain, other.a * x + other.b * y)
}

proof fn opposite_signs(p: Int, a: Int, q: Int, b: Int) {
  require p * a == q * b, b >= 0

  claim if (p > 0 and q <= 0) or (p < 0 and q >= 0) { a <= 0 }
}
