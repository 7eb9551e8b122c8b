import sim

import ./half_plane { Border }
import ./line { Line }

// The points whose x is from `low` to `high`, as far as the x axis goes.
fn band(low: Int, high: Int, border: Border = :closed) -> Shape {
  :lasso(Lasso.new([Point(low, -1), Point(high, -1), Point(high, 1), Point(low, 1)], border))
}

fn on_axis(selection: Selection) -> List<Int> {
  List.filled_by(10, x => x).filter(x => selection.has(Point(x, 0)))
}

test "each step makes a new selection, and leaves the earlier one as it was" {
  first = Selection.new(band(1, 4))
  expect on_axis(first.add(band(3, 6))) == [1, 2, 3, 4, 5, 6]
  expect on_axis(first.keep(band(3, 6))) == [3, 4]
  expect on_axis(first.cut(band(3, 6))) == [1, 2]
  expect on_axis(first) == [1, 2, 3, 4]
}

test "cutting an open shape leaves its border" {
  expect on_axis(Selection.new(band(1, 7)).cut(band(3, 6, :open))) == [1, 2, 3, 6, 7]
}

test "steps are taken in order, with lassos or regions" {
  (first, right) = (Selection.new(band(1, 4)), Region.above(Line { a: 1, b: 0, c: 3 }, :open))
  expect on_axis(first.cut(:region(right)).add(band(6, 7))) == [1, 2, 3, 6, 7]
  expect on_axis(first.add(band(6, 7)).cut(:region(right))) == [1, 2, 3]
}

test "keeping a selection for undo doesn't copy its shapes" {
  first = Selection.new(:lasso(Lasso.new(List.filled_by(10_000, x => Point(x, x * x)), :closed)))
  allocated = sim.bytes_allocated(() => { expect not first.cut(band(0, 1)).has(Point(0, 0)) })

  expect allocated < 10_000 and first.has(Point(0, 0))
}
