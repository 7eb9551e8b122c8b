import random

import ../tests/support/path_model { is_in_line, path_has, place_of }
import ../tests/support/small_grid { path_of, random_points, stretched }

test "a path that's empty or lies on one line is refused" {
  border = each(Border.all)
  expect Lasso.new(path_of([(0, 0), (5, 5), (2, 2)]), border) fails :no_area
  expect Lasso.new(path_of([(3, 3)]), border) fails :no_area
  expect Lasso.new([], border) fails :no_area
  expect "{BadLasso.no_area}" == "the lasso has no area"
}

test "a path that only retraces itself is accepted, and has just its border" {
  border = each(Border.all)
  lasso = Lasso.new(path_of([(0, 0), (4, 0), (4, 4), (4, 0)]), border)
  expect lasso.has(Point(2, 0)) == (border is :closed) and not lasso.has(Point(3, 1))
}

test "overshooting the start leaves no hole" {
  lasso =
    Lasso.new(path_of([(0, 2), (9, 2), (9, 9), (2, 9), (2, 0), (6, 0), (6, 6), (0, 6)]), :open)
  expect lasso.has(Point(4, 4)) and not lasso.has(Point(6, 4))
}

test "any path has what its laps and its border say, with small or huge coordinates" (seed: Int) {
  var rng = random.new(seed)
  path = random_points(edit rng, rng.below(12), rng.between(1, 5))
  border = Border.all[rng.below(2)]
  if is_in_line(path) {
    expect Lasso.new(path, border) fails :no_area
    expect Lasso.new(path.map(stretched), border) fails :no_area
    return
  }

  (small, huge) = (Lasso.new(path, border), Lasso.new(path.map(stretched), border))
  for point in List.filled_by(169, i => Point(i % 13 - 6, i / 13 - 6)) {
    is_in = path_has(path, border, place_of(point))
    expect small.has(point) == is_in and huge.has(stretched(point)) == is_in
  }
}
