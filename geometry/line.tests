const least = Int.min_value()
const most = Int.max_value()

test "a line from left to right has larger y above it" {
  line = Line.through(Point(0, 0), Point(4, 2))
  expect line.side(Point(2, 2)) == :above
  expect line.side(Point(2, 1)) == :on
  expect line.side(Point(2, 0)) == :below
  expect line.flipped().side(Point(2, 0)) == :above
}

test "one point doesn't make a line" {
  expect Line.through(Point(3, 4), Point(3, 4)) fails SamePoint { .. }
}

test "a line across the whole range tells neighboring points apart" {
  line = Line.through(Point(least, least), Point(most, most))
  expect line.side(Point(most - 1, most)) == :above
  expect line.side(Point(most - 1, most - 1)) == :on
  expect line.side(Point(most, most - 1)) == :below

  // For these two, a * x + b * y doesn't fit in an i128.
  expect line.side(Point(least, most)) == :above
  expect line.side(Point(most, least)) == :below
}

test "turn, rises and side agree at the ends of the range" {
  ends = [least, least + 1, -1, 0, most - 1, most]
  points = ends.flat_map(x => ends.map(y => Point(x, y)))
  for from in points {
    for to in points {
      line = joining(from, to)
      expect points.all(point => turn(from, to, point) == line.side(point))
      expect points.all(point => rises(line, to, point) == (line.side(point) is :above))
    }
  }
}
