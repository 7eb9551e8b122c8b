// The lower or the upper boundary of a convex hull, as a list of corners.

import ./line { Line, Point, cross, rises, turn }

// A lower chain runs from the least point to the greatest, and an upper one comes back.
pub type Half = lower | upper

// One half of Andrew's monotone chain algorithm.
pub fn left_turning_chain(points: [Point], half: Half) -> List<Point> {
  proved require every j in 0..points.size {
    every i in 0..j { precedes(points[i], points[j], half) }
  }

  claim is_convex(result, half)
  claim every corner in result { points.has(corner) }
  claim every line: Line {
    if facing(line) == half { reaches_all(result, line, points) }
  }

  var chain = List<Point>()
  for at, point in points {
    invariant every corner in chain {
      every i in at..points.size { precedes(corner, points[i], half) }
    }

    invariant every line: Line {
      if facing(line) == half { reaches_all(chain, line, points[..at]) }
    }

    extend(edit chain, point, half)
  }

  chain
}

// Adds a point, after dropping the corners that it hides.
fn extend(edit chain: List<Point>, point: Point, half: Half) {
  proved require is_convex(chain, half)
  proved require every corner in chain { precedes(corner, point, half) }

  claim is_convex(chain, half)
  claim every corner in chain { corner == point or (old chain).has(corner) }
  claim every line: Line {
    if facing(line) == half {
      reaches_all(chain, line, old chain) and reaches(chain, line, point)
    }
  }

  var kept = chain.size
  while kept >= 2 and turn(chain[kept - 2], chain[kept - 1], point) is not :above {
    // No corner that's dropped is higher than both ends of the edge that replaces it.
    invariant every line: Line {
      every i in kept..chain.size {
        if facing(line) == half {
          line.height(chain[i]) <= max(line.height(chain[kept - 1]), line.height(point))
        }
      }
    }

    proof dent_is_never_highest(chain[kept - 2], chain[kept - 1], point, half)
    kept -= 1
  }

  chain.truncate(kept)
  chain.push(point)
}

// The chain that faces the line's upper side rises to a peak, and never rises after that.
pub fn peak(chain: [Point], line: Line) -> Point {
  require chain.size > 0
  proved require is_convex(chain, facing(line))

  claim chain.has(result)
  claim every corner in chain { line.height(corner) <= line.height(result) }

  var low = 0, high = chain.size - 1
  while low < high {
    invariant every i in 0..low { line.height(chain[i]) <= line.height(chain[low]) }
    invariant every i in high..chain.size { line.height(chain[i]) <= line.height(chain[high]) }

    middle = (low + high) / 2
    if rises(line, chain[middle], chain[middle + 1]) {
      proof rose_before(chain, line, middle)
      low = middle + 1
    } else {
      proof falls_after(chain, line, middle)
      high = middle
    }
  }

  chain[low]
}

// The half of a hull that has its highest corner over this line.
pub spec fn facing(line: Line) -> Half {
  if line.b > 0 { :upper } else { :lower }
}

pub spec fn precedes(p: Point, q: Point, half: Half) -> Bool {
  if half is :lower { p < q } else { q < p }
}

pub spec fn is_convex(chain: [Point], half: Half) -> Bool {
  (every i in 1..chain.size { precedes(chain[i - 1], chain[i], half) })
    and every i in 2..chain.size { cross(chain[i - 2], chain[i - 1], chain[i]) > 0 }
}

// Whether some corner is at least as high over the line as the point is.
pub spec fn reaches(chain: [Point], line: Line, point: Point) -> Bool {
  any corner in chain { line.height(point) <= line.height(corner) }
}

pub spec fn reaches_all(chain: [Point], line: Line, points: [Point]) -> Bool {
  every point in points { reaches(chain, line, point) }
}

// Relates the heights that two steps gain to the turn between them.
proof fn gains_follow_turn(p: Point, q: Point, r: Point, line: Line) {
  require precedes(p, q, facing(line)), precedes(q, r, facing(line))

  claim if cross(p, q, r) <= 0 { line.height(q) <= max(line.height(p), line.height(r)) }
  claim if cross(p, q, r) > 0 and line.height(q) <= line.height(p) {
    line.height(r) <= line.height(q)
  }

  prove (q.x - p.x) * (line.height(r) - line.height(q))
      - (r.x - q.x) * (line.height(q) - line.height(p))
    == line.b * cross(p, q, r)
}

proof fn dent_is_never_highest(p: Point, q: Point, r: Point, half: Half) {
  require precedes(p, q, half), precedes(q, r, half), cross(p, q, r) <= 0

  claim every line: Line {
    if facing(line) == half { line.height(q) <= max(line.height(p), line.height(r)) }
  } by {
    gains_follow_turn(p, q, r, line)
  }
}

proof fn rose_before(chain: [Point], line: Line, at: Int) {
  require 0 <= at < chain.size - 1, is_convex(chain, facing(line))
  require line.height(chain[at + 1]) > line.height(chain[at])

  claim every i in 0..=at { line.height(chain[i]) <= line.height(chain[at + 1]) }
  decreases at

  if at > 0 {
    gains_follow_turn(chain[at - 1], chain[at], chain[at + 1], line)
    rose_before(chain, line, at - 1)
  }
}

proof fn falls_after(chain: [Point], line: Line, at: Int) {
  require 0 <= at < chain.size - 1, is_convex(chain, facing(line))
  require line.height(chain[at + 1]) <= line.height(chain[at])

  claim every i in at..chain.size { line.height(chain[i]) <= line.height(chain[at]) }
  decreases chain.size - at

  if at + 2 < chain.size {
    gains_follow_turn(chain[at], chain[at + 1], chain[at + 2], line)
    falls_after(chain, line, at + 1)
  }
}
