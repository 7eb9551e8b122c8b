// Finds a hull's corners quickly when the points are close enough for each to be one u64.

import sorted/numbers { sort_u64s }

import ./chain {
  Half, dent_is_never_highest, dent_keeps_rising, facing, has_same_ends, is_in_order, reaches,
  reaches_all,
}
import ./hull { Hull }
import ./line { Point, Slope, cross }

// Two products of differences then add up within an Int.
const widest_span = (1 << 31) - 1

// Returns each corner once, counterclockwise from the least.
pub fn corners_of(points: [Point]) -> List<Point> {
  require points.size > 0

  claim result.size > 0 and spans(result, points)
  tested claim same as plain_corners_of

  quick_hull(points).corners()
}

fn plain_corners_of(points: [Point]) -> List<Point> {
  require points.size > 0

  Hull.around(points).corners()
}

fn quick_hull(points: [Point]) -> Hull {
  require points.size > 0

  claim result.is_around(points)

  (low, high) = bounds_of(points)
  if max(i128(high.x) - low.x, i128(high.y) - low.y) > widest_span { return Hull.around(points) }

  var distinct = in_order(points, low)
  spec forward = distinct
  lower = candidates(distinct, :lower)
  distinct.reverse()
  upper = candidates(distinct, :upper)
  prove every point in points { forward.has(point) and distinct.has(point) }
  prove every point: Point {
    if lower.has(point) or upper.has(point) { points.has(point) }
  }

  Hull.between(lower, upper)
}

// Sorts the points, and drops any repeats. A key has a point's offsets from `low`.
fn in_order(points: [Point], low: Point) -> List<Point> {
  proved require every point in points {
    0 <= point.x - low.x <= widest_span and 0 <= point.y - low.y <= widest_span
  }

  claim is_in_order(result, :lower)
  claim every point in points { result.has(point) }
  claim every point in result { points.has(point) }

  var keys = points.map(point => key_of(point.x - low.x, point.y - low.y))
  spec unsorted = keys
  sort_u64s(edit keys)
  keys.dedup()
  prove every key in keys { unsorted.has(key) }
  prove every key in unsorted { keys.has(key) }
  prove every j in 0..keys.size {
    every i in 0..j { keys[i] < keys[j] }
  }

  keys.map(key => Point(low.x + x_of(key), low.y + y_of(key)))
}

inline fn key_of(x: Int, y: Int) -> u64 { u64(x * (1 << 32) + y) }
inline fn x_of(key: u64) -> Int { Int(key / (1 << 32)) }
inline fn y_of(key: u64) -> Int { Int(key % (1 << 32)) }

// Leaves out most of the points that aren't in one half of the hull, without a branch that's hard
// to predict. Only those to the right of the line from the first to the last can be.
fn candidates(points: [Point], half: Half) -> List<Point> {
  proved require points.size > 0 and is_in_order(points, half) and are_close(points)

  claim keeps_half_hull(result, points, half)

  if points.size <= 2 { return points }
  (first, last) = (points[0], points[points.size - 1])
  var kept = List.filled(points.size, first), size = 1
  for at in 1..points.size - 1 {
    invariant 1 <= size <= at and kept.size == points.size and kept[0] == first
    invariant every j in 0..size {
      any i in 0..at { kept[j] == points[i] }
    }

    invariant every slope: Slope {
      every i in 0..at {
        if facing(slope) == half {
          slope.height(points[i]) <= slope.height(last)
            or any j in 0..size { slope.height(points[i]) <= slope.height(kept[j]) }
        }
      }
    }

    kept[size] = points[at]
    is_right = area(first, points[at], last) > 0
    proof if not is_right { dent_is_never_highest(first, points[at], last, half) }
    size += Int(is_right)
  }

  kept[size] = last
  kept.truncate(size + 1)
  for _ in 0..3 { drop_dents(edit kept, half) }

  kept
}

// Drops each point where a chain doesn't turn left. That's about half of those that aren't corners.
fn drop_dents(edit chain: List<Point>, half: Half) {
  proved require chain.size >= 2 and is_in_order(chain, half) and are_close(chain)

  claim chain.size >= 2 and keeps_half_hull(chain, old chain, half)

  spec all = old chain
  var size = 1, before = chain[0], here = chain[1]
  for at in 2..chain.size {
    invariant 1 <= size < at and chain.size == all.size and chain[0] == all[0]
    invariant before == all[at - 2] and here == all[at - 1]
    invariant every i in at..all.size { chain[i] == all[i] }
    invariant every j in 0..size {
      any i in 0..at - 1 { chain[j] == all[i] }
    }

    invariant every slope: Slope {
      every i in 0..at - 1 {
        if facing(slope) == half {
          slope.height(all[i]) < slope.height(here)
            or any j in 0..size { slope.height(all[i]) <= slope.height(chain[j]) }
        }
      }
    }

    next = chain[at]
    chain[size] = here
    is_left = area(before, here, next) > 0
    proof if not is_left { dent_keeps_rising(before, here, next, half) }
    size += Int(is_left)
    (before, here) = (here, next)
  }

  chain[size] = here
  chain.truncate(size + 1)
}

inline fn area(p: Point, q: Point, r: Point) -> Int {
  proved require is_close(p, q) and is_close(p, r)

  (q.x - p.x) * (r.y - p.y) - (q.y - p.y) * (r.x - p.x)
}

// The least and the greatest of each coordinate.
pub fn bounds_of(points: [Point]) -> (Point, Point) {
  require points.size > 0

  claim every point in points {
    result.0.x <= point.x <= result.1.x and result.0.y <= point.y <= result.1.y
  }

  var low = points[0], high = points[0]
  for point in points {
    low = Point(min(low.x, point.x), min(low.y, point.y))
    high = Point(max(high.x, point.x), max(high.y, point.y))
  }

  (low, high)
}

// Whether the corners are among the points, and have the same hull.
pub spec fn spans(corners: [Point], points: [Point]) -> Bool {
  opaque

  (every corner in corners { points.has(corner) })
    and every slope: Slope { reaches_all(corners, slope, points) }
}

spec fn is_close(p: Point, q: Point) -> Bool {
  -widest_span <= q.x - p.x <= widest_span and -widest_span <= q.y - p.y <= widest_span
}

spec fn are_close(points: [Point]) -> Bool {
  every p in points {
    every q in points { is_close(p, q) }
  }
}

// Whether some of the points are kept, in order, and have the same half of a hull.
spec fn keeps_half_hull(kept: [Point], points: [Point], half: Half) -> Bool {
  is_in_order(kept, half)
    and has_same_ends(kept, points)
    and (every point in kept { points.has(point) })
    and every slope: Slope {
      if facing(slope) == half { reaches_all(kept, slope, points) }
    }
}

pub proof fn corners_span(hull: Hull, corners: [Point], points: [Point]) {
  require hull.is_around(points)
  require every point: Point { corners.has(point) == hull.has_corner(point) }

  claim spans(corners, points)
}

pub proof fn spans_in_turn(corners: [Point], middle: [Point], points: [Point]) {
  require spans(corners, middle), spans(middle, points)

  claim spans(corners, points)
}
