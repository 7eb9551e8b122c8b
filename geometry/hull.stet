// The convex hull of some points, which finds the highest of them over any line in logarithmic
// time.

import ./line { Line, Point, rises, turn }

// Both chains run counterclockwise and only turn left. `lower` goes from the least point to the
// greatest, and `upper` comes back.
pub type Hull { lower: List<Point>, upper: List<Point> } where lower.size > 0 and upper.size > 0

pub fn Hull.around(take points: List<Point>) -> Hull {
  require points.size > 0

  points.sort()
  points.dedup()
  lower = left_turning_chain(points)
  points.reverse()
  Hull { lower, upper: left_turning_chain(points) }
}

pub fn Hull.merged_with(self, other: Hull) -> Hull {
  Hull.around(@lower + @upper + other.lower + other.upper)
}

// Returns each corner once, counterclockwise.
pub fn Hull.corners(self) -> List<Point> {
  if @upper.size > 2 { @lower + @upper[1..@upper.size - 1] } else { @lower }
}

// Returns a corner that's as far above the line as any point in the hull.
pub fn Hull.highest(self, line: Line) -> Point {
  peak(if line.b > 0 { @upper[..] } else { @lower[..] }, line)
}

pub fn Hull.lowest(self, line: Line) -> Point { @highest(line.flipped()) }

// Starts loading the corners, since a query spends much of its time waiting for memory.
pub fn Hull.prefetch(self) {
  @lower.prefetch(0)
  @lower.prefetch(@lower.size / 2)
  @lower.prefetch(@lower.size - 1)
  @upper.prefetch(0)
  @upper.prefetch(@upper.size / 2)
  @upper.prefetch(@upper.size - 1)
}

// One half of Andrew's monotone chain algorithm.
fn left_turning_chain(points: [Point]) -> List<Point> {
  var chain = List<Point>()
  for point in points {
    while chain.size >= 2
        and turn(chain[chain.size - 2], chain[chain.size - 1], point) is not :above {
      _ = chain.pop()
    }

    chain.push(point)
  }

  chain
}

// The chain that faces the line's upper side rises to a peak, and never rises after that.
fn peak(chain: [Point], line: Line) -> Point {
  require chain.size > 0

  var low = 0, high = chain.size - 1
  while low < high {
    middle = (low + high) / 2
    if rises(line, chain[middle], chain[middle + 1]) { low = middle + 1 } else { high = middle }
  }

  chain[low]
}
