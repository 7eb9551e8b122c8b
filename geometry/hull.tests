import ./line { joining }

// On a small grid, generated points often repeat or line up.
type Small = Int where -4 <= it <= 4

test "a hull leaves out points that are inside it, on an edge or repeated" {
  grid = List.filled_by(18, i => Point(i % 3, i / 3 % 3))
  expect Hull.around(grid).corners() == [Point(0, 0), Point(2, 0), Point(2, 2), Point(0, 2)]
}

test "a hull can be a segment or a point" {
  segment = Hull.around([Point(5, 3), Point(5, 9), Point(5, 1)])
  expect segment.corners() == [Point(5, 1), Point(5, 9)]
  expect Hull.around([Point(5, 3), Point(5, 3)]).corners() == [Point(5, 3)]
}

test "no point is outside an edge" (first: (Small, Small), rest: List<(Small, Small)>) {
  points = (rest + [first]).map(((x, y)) => Point(x, y))
  corners = Hull.around(points).corners()
  for i, corner in corners {
    edge = joining(corner, corners[(i + 1) % corners.size])
    expect points.has(corner) and points.all(point => edge.side(point) is not :below)
  }
}

test "highest and lowest match a scan" (first: (Small, Small), rest: List<(Small, Small)>) {
  points = (rest + [first]).map(((x, y)) => Point(x, y))
  hull = Hull.around(points)
  for a in -3..=3 {
    for b in -3..=3 {
      heights = points.map(point => a * point.x + b * point.y)
      (top, bottom) = (hull.highest(Line { a, b, c: 0 }), hull.lowest(Line { a, b, c: 0 }))
      expect heights.max() == a * top.x + b * top.y
      expect heights.min() == a * bottom.x + b * bottom.y
    }
  }
}

test "each corner of a large hull is found" {
  hull = Hull.around(List.filled_by(500, x => Point(x, x * x)))
  for x in 0..500 {
    expect hull.highest(Line { a: 2 * x, b: -1, c: 0 }) == Point(x, x * x)
  }
}

test "merging two hulls gives the hull of all their points" (pairs: List<(Small, Small)>) {
  points = pairs.map(((x, y)) => Point(x, y))
  for cut in 1..points.size {
    merged = Hull.around(points[..cut]).merged_with(Hull.around(points[cut..]))
    expect merged == Hull.around(points)
  }
}
