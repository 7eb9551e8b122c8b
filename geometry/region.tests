import ../tests/support/small_grid { area, path_of }

fn closed_polygon(pairs: [(Int, Int)]) -> Region { Region.polygon(path_of(pairs), :closed) }

test "each border is open or closed as asked, either way around" {
  (a, b, c) = (Point(0, 0), Point(4, 0), Point(0, 4))
  (ab, bc, ca) = (each(Border.all), each(Border.all), each(Border.all))
  for corners in [[(a, ab), (b, bc), (c, ca)], [(a, ca), (c, bc), (b, ab)]] {
    region = Region.polygon_with_borders(corners)
    expect region.has(Point(1, 1)) and not region.has(Point(5, 0))
    expect region.has(Point(2, 0)) == (ab is :closed)
    expect region.has(Point(2, 2)) == (bc is :closed)
    expect region.has(Point(0, 2)) == (ca is :closed)
    expect region.has(a) == (ca is :closed and ab is :closed)
  }
}

test "repeated corners, and corners along a side, change nothing" {
  region = closed_polygon([(1, 0), (2, 0), (2, 0), (2, 2), (0, 2), (0, 1), (0, 0), (1, 0)])
  (x, y) = (each(-1..=3), each(-1..=3))
  expect region.has(Point(x, y)) == (0 <= x <= 2 and 0 <= y <= 2)
}

test "a polygon with no area is refused" {
  expect closed_polygon([]) fails :no_area
  expect closed_polygon([(1, 1), (1, 1), (1, 1)]) fails :no_area
  expect Region.triangle(Point(0, 0), Point(2, 2), Point(1, 1), :closed) fails :no_area
  expect Region.hull_of([], :closed) fails :no_area
}

test "a dent, a bow tie, a spike, a star and a second lap are refused" {
  expect closed_polygon([(0, 0), (4, 0), (1, 1), (0, 4)]) fails :not_convex
  expect closed_polygon([(0, 0), (4, 4), (4, 0), (0, 4)]) fails :not_convex
  expect closed_polygon([(0, 0), (4, 0), (2, 0), (4, 0), (0, 4)]) fails :not_convex
  expect closed_polygon([(0, 0), (5, 3), (-1, 3), (4, 0), (2, 5)]) fails :not_convex
  expect closed_polygon([(0, 0), (4, 0), (0, 4), (0, 0), (4, 0), (0, 4)]) fails :not_convex
}

test "a side can't be partly open" {
  corners: List<(Point, Border)> = [
    (Point(0, 0), :open),
    (Point(2, 0), :closed),
    (Point(4, 0), :closed),
    (Point(0, 4), :closed),
  ]
  expect Region.polygon_with_borders(corners) fails :mixed_border(Point { x: 2, y: 0 })
}

test "the hull of a path fills in its dents" {
  region = Region.hull_of([Point(0, 0), Point(6, 0), Point(1, 1), Point(0, 6)], :open)
  expect region.has(Point(2, 3)) and not region.has(Point(3, 3))
}

// Five corners are too few for a second lap, so an outline is convex if no side has a corner
// beyond it.
test "an outline of five corners on a small grid is accepted just if it's convex" {
  grid = List.filled_by(9, i => Point(i % 3, i / 3))
  for code in 0..9.pow(5) {
    corners = List.filled_by(5, i => grid[code / 9.pow(i) % 9])
    sides = List.filled_by(5, i => (corners[i], corners[(i + 1) % 5]))
    areas = sides.flat_map(((from, to)) => corners.map(corner => area(from, to, corner)))
    winding = Int(areas.any(size => size > 0)) - Int(areas.any(size => size < 0))
    region = Region.polygon(corners, :closed) catch _ {
      expect winding == 0
      continue
    }

    expect winding != 0
    for point in grid {
      expect region.has(point) == sides.all(((from, to)) => winding * area(from, to, point) >= 0)
    }
  }
}
