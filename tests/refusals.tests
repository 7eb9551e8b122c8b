// What a caller's user is shown when a call fails.

import ../slant { Border, Coefficient, Index, Item, Line, Point, Region }
import ./support/indexes { add, grid }

fn refusal_of<T: Owned, E: Shown>(call: fn() -> T fails E) -> Text? {
  _ = call() catch e { return "{e}" }
  none
}

test "a line's refusal names its point" {
  expect refusal_of(() => Line.through(Point(3, 4), Point(3, 4)))
    == "a line needs two points, but both are (3, 4)"
}

test "a polygon's refusal says what's wrong with it" {
  expect refusal_of(() => Region.triangle(Point(0, 0), Point(1, 1), Point(2, 2), :closed))
    == "the polygon has no area"

  dart = [Point(0, 0), Point(4, 0), Point(1, 1), Point(0, 4)]
  expect refusal_of(() => Region.polygon(dart, :closed)) == "the polygon isn't convex"

  mixed: List<(Point, Border)> = [
    (Point(0, 0), :open),
    (Point(2, 0), :closed),
    (Point(4, 0), :closed),
    (Point(0, 4), :closed),
  ]
  expect refusal_of(() => Region.polygon_with_borders(mixed))
    == "a straight side changes between open and closed at (2, 0)"
}

test "the top k's refusal says why there's no cutoff" {
  expect refusal_of(() => grid().top(1, 1, 0)) == "there's nothing to take"

  far = Index<Int>.new([Item { point: Point(Int.max_value(), Int.max_value()), value: 1 }], add)
  heaviest: Coefficient = 0xffff_ffff_ffff_ffff
  expect refusal_of(() => far.top(heaviest, heaviest, 1)) == "the cutoff is too large for a line"
}
