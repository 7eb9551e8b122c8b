// On a small grid, generated points often repeat or line up.
type Small = Int where -3 <= it <= 3

test "corners match the plain hull's" (first: (Small, Small), rest: List<(Small, Small)>) {
  // The middle scale nearly fills the widest span that's packed.
  for scale in [1, widest_span / 6, widest_span] {
    points = (rest + [first]).map(((x, y)) => Point(scale * x, scale * y))
    expect corners_of(points) == Hull.around(points).corners()
  }
}

test "corners are right at the widest span, and at the ends of Int's range" {
  span = each(widest_span, widest_span + 1)
  low = each(Int.min_value(), Int.max_value() - span)
  points = [0, 1, span].flat_map(x => [0, span - 1, span].map(y => Point(low + x, low + y)))
  high = low + span
  expect corners_of(points)
    == [Point(low, low), Point(high, low), Point(high, high), Point(low, high)]
}
