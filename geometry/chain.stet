// The lower or the upper boundary of a convex hull, as a list of corners.

import ./line { Line, Point, Slope, cross, rises, slope_of, turn }

// A lower chain runs from the least point to the greatest, and an upper one comes back.
pub type Half = lower | upper

// One half of Andrew's monotone chain algorithm.
pub fn left_turning_chain(points: [Point], half: Half) -> List<Point> {
  proved require is_in_order(points, half)

  claim is_convex(result, half)
  claim every corner in result { points.has(corner) }
  claim has_same_ends(result, points)
  claim every slope: Slope {
    if facing(slope) == half { reaches_all(result, slope, points) }
  }

  var chain = List<Point>()
  chain.reserve(min(points.size, 16))
  for at, point in points {
    invariant has_same_ends(chain, points[..at])

    invariant every slope: Slope {
      if facing(slope) == half { reaches_all(chain, slope, points[..at]) }
    }

    extend(edit chain, point, half)
  }

  chain
}

// Adds a point, after dropping the corners that it hides.
fn extend(edit chain: List<Point>, point: Point, half: Half) {
  proved require is_convex(chain, half)
  proved require every corner in chain { precedes(corner, point, half) }

  claim is_convex(chain, half)
  claim has_same_ends(chain, old chain + [point])
  claim every corner in chain { corner == point or (old chain).has(corner) }
  claim every slope: Slope {
    if facing(slope) == half {
      reaches_all(chain, slope, old chain) and reaches(chain, slope, point)
    }
  }

  var kept = chain.size
  while kept >= 2 and turn(chain[kept - 2], chain[kept - 1], point) is not :above {
    // No corner that's dropped is higher than both ends of the edge that replaces it.
    invariant every slope: Slope {
      every i in kept..chain.size {
        if facing(slope) == half {
          slope.height(chain[i]) <= max(slope.height(chain[kept - 1]), slope.height(point))
        }
      }
    }

    proof dent_is_never_highest(chain[kept - 2], chain[kept - 1], point, half)
    kept -= 1
  }

  chain.truncate(kept)
  chain.push(point)
}

// The chain that faces the line's upper side rises to a peak, and never rises after that.
pub fn peak(chain: [Point], line: Line) -> Point {
  require chain.size > 0
  proved require is_convex(chain, facing(slope_of(line)))

  claim chain.has(result)
  claim every corner in chain { line.height(corner) <= line.height(result) }

  var low = 0, high = chain.size - 1
  while low < high {
    invariant every i in 0..low { line.height(chain[i]) <= line.height(chain[low]) }
    invariant every i in high..chain.size { line.height(chain[i]) <= line.height(chain[high]) }

    middle = (low + high) / 2
    if rises(line, chain[middle], chain[middle + 1]) {
      proof rose_before(chain, slope_of(line), middle)
      low = middle + 1
    } else {
      proof falls_after(chain, slope_of(line), middle)
      high = middle
    }
  }

  chain[low]
}

// The half of a hull that has its highest corner over this slope.
pub spec fn facing(slope: Slope) -> Half {
  if slope.b > 0 { :upper } else { :lower }
}

pub spec fn precedes(p: Point, q: Point, half: Half) -> Bool {
  if half is :lower { p < q } else { q < p }
}

pub spec fn is_convex(chain: [Point], half: Half) -> Bool {
  (every i in 1..chain.size { precedes(chain[i - 1], chain[i], half) })
    and every i in 2..chain.size { cross(chain[i - 2], chain[i - 1], chain[i]) > 0 }
}

pub spec fn has_same_ends(chain: [Point], points: [Point]) -> Bool {
  if points.size == 0 { return chain.size == 0 }
  chain.size > 0 and chain[0] == points[0] and chain[chain.size - 1] == points[points.size - 1]
}

pub spec fn is_in_order(points: [Point], half: Half) -> Bool {
  every j in 0..points.size {
    every i in 0..j { precedes(points[i], points[j], half) }
  }
}

// Whether some corner is at least as high over the slope as the point is.
pub spec fn reaches(chain: [Point], slope: Slope, point: Point) -> Bool {
  any corner in chain { slope.height(point) <= slope.height(corner) }
}

pub spec fn reaches_all(chain: [Point], slope: Slope, points: [Point]) -> Bool {
  every point in points { reaches(chain, slope, point) }
}

// Relates the heights that two steps gain to the turn between them.
proof fn gains_follow_turn(p: Point, q: Point, r: Point, slope: Slope) {
  require precedes(p, q, facing(slope)), precedes(q, r, facing(slope))

  claim if cross(p, q, r) <= 0 { slope.height(q) <= max(slope.height(p), slope.height(r)) }
  claim if cross(p, q, r) > 0 and slope.height(q) <= slope.height(p) {
    slope.height(r) <= slope.height(q)
  }

  prove (q.x - p.x) * (slope.height(r) - slope.height(q))
      - (r.x - q.x) * (slope.height(q) - slope.height(p))
    == slope.b * cross(p, q, r)
}

pub proof fn dent_is_never_highest(p: Point, q: Point, r: Point, half: Half) {
  require precedes(p, q, half), precedes(q, r, half), cross(p, q, r) <= 0

  claim every slope: Slope {
    if facing(slope) == half { slope.height(q) <= max(slope.height(p), slope.height(r)) }
  } by {
    gains_follow_turn(p, q, r, slope)
  }
}

pub proof fn dent_keeps_rising(p: Point, q: Point, r: Point, half: Half) {
  require precedes(p, q, half), precedes(q, r, half), cross(p, q, r) <= 0

  claim every slope: Slope {
    if facing(slope) == half and slope.height(p) < slope.height(q) {
      slope.height(q) < slope.height(r)
    }
  } by {
    prove (q.x - p.x) * (slope.height(r) - slope.height(q))
        - (r.x - q.x) * (slope.height(q) - slope.height(p))
      == slope.b * cross(p, q, r)
  }
}

proof fn rose_before(chain: [Point], slope: Slope, at: Int) {
  require 0 <= at < chain.size - 1, is_convex(chain, facing(slope))
  require slope.height(chain[at + 1]) > slope.height(chain[at])

  claim every i in 0..=at { slope.height(chain[i]) <= slope.height(chain[at + 1]) }
  decreases at

  if at > 0 {
    gains_follow_turn(chain[at - 1], chain[at], chain[at + 1], slope)
    rose_before(chain, slope, at - 1)
  }
}

proof fn falls_after(chain: [Point], slope: Slope, at: Int) {
  require 0 <= at < chain.size - 1, is_convex(chain, facing(slope))
  require slope.height(chain[at + 1]) <= slope.height(chain[at])

  claim every i in at..chain.size { slope.height(chain[i]) <= slope.height(chain[at]) }
  decreases chain.size - at

  if at + 2 < chain.size {
    gains_follow_turn(chain[at], chain[at + 1], chain[at + 2], slope)
    falls_after(chain, slope, at + 1)
  }
}
