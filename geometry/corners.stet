// Finds a hull's corners quickly when the points are close enough for each to be one u64.

import sorted/numbers { sort_u64s }

import ./hull { Hull }
import ./line { Point }

// Two products of differences then add up within an Int.
const widest_span = (1 << 31) - 1

// Returns each corner once, counterclockwise from the least.
pub fn corners_of(points: [Point]) -> List<Point> {
  require points.size > 0

  tested claim same as plain_corners_of

  (low, high) = bounds_of(points)
  if max(i128(high.x) - low.x, i128(high.y) - low.y) > widest_span {
    return plain_corners_of(points)
  }

  var keys = points.map(point => (u64(point.x - low.x) << 32) | u64(point.y - low.y))
  sort_u64s(edit keys)
  (least, greatest) = (keys[0], keys[keys.size - 1])
  if least == greatest { return [points[0]] }

  // Only the points below the line between those two can be in the lower chain, and only those
  // above it in the upper. They're put in counterclockwise order, and `least` closes the ring.
  var ring = List.filled(2 * keys.size + 2, least), end = 1, start = ring.size - 2
  for key in keys {
    area = cross(least, greatest, key)
    (ring[end], ring[start]) = (key, key)
    end += Int(area < 0)
    start -= Int(area > 0)
  }

  ring[end] = greatest
  ring.remove_range(end + 1, start + 1)
  for _ in 0..3 { drop_dents(edit ring) }
  var size = 2
  for at in 2..ring.size {
    key = ring[at]
    while size >= 2
        and ring[size - 1] != greatest
        and cross(ring[size - 2], ring[size - 1], key) <= 0 {
      size -= 1
    }

    ring[size] = key
    size += 1
  }

  ring[..size - 1].map(key => Point(low.x + x_of(key), low.y + y_of(key)))
}

// Drops each point where the ring turns right. That's about half of the points that aren't corners,
// and takes no branch that's hard to predict.
fn drop_dents(edit ring: List<u64>) {
  var size = 1, before = ring[0], here = ring[1]
  for at in 2..ring.size {
    next = ring[at]
    ring[size] = here
    size += Int(cross(before, here, next) >= 0)
    (before, here) = (here, next)
  }

  ring[size] = here
  ring.truncate(size + 1)
}

fn plain_corners_of(points: [Point]) -> List<Point> {
  require points.size > 0

  Hull.around(points).corners()
}

// The least and the greatest of each coordinate.
pub fn bounds_of(points: [Point]) -> (Point, Point) {
  require points.size > 0

  var low = points[0], high = points[0]
  for point in points {
    low = Point(min(low.x, point.x), min(low.y, point.y))
    high = Point(max(high.x, point.x), max(high.y, point.y))
  }

  (low, high)
}

inline fn x_of(key: u64) -> Int { Int((key >> 32) & widest_span) }
inline fn y_of(key: u64) -> Int { Int(key & widest_span) }

inline fn cross(p: u64, q: u64, r: u64) -> Int {
  (x_of(q) - x_of(p)) * (y_of(r) - y_of(p)) - (y_of(q) - y_of(p)) * (x_of(r) - x_of(p))
}
