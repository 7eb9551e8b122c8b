// Selections. Answers that were worked out by hand come first, and then those that a scan and the
// models give.

import parallel
import random

import ../slant {
  Answer, Border, Count, Index, Item, Lasso, Line, Point, Region, Selection, Shape, Work,
}
import ../tree/layout { usual_leaf_size }
import ./support/indexes {
  add, everything, expect_scan, grid, grid_items, larger, nothing, numbered, selected,
}
import ./support/selection_model { random_actions, random_figure, selection_of, settled_by }
import ./support/small_grid { dent, path_of, random_points }
import ./support/work_model { groups_in, model_work }

fn on_grid(selection: Selection) -> (Int, Int?) { selected(selection, grid_items()) }

fn a() -> Shape {
  :lasso(Lasso.new(path_of([(0, 0), (5, 0), (5, 5), (0, 5)]), :closed))
}

fn b(border: Border = :closed) -> Shape {
  :region(Region.polygon(path_of([(3, 3), (8, 3), (8, 8), (3, 8)]), border))
}

test "a step adds, keeps or cuts, and the earlier selection can still be asked about" {
  first = Selection.new(a())
  expect on_grid(first.add(b())) == (63, 2772)
  expect on_grid(first.keep(b())) == (9, 396)
  expect on_grid(first.cut(b())) == (27, 594)
  expect on_grid(first.cut(b(:open))) == (32, 792)
  expect on_grid(first.cut(a())) == (0, none)
  expect on_grid(first) == (36, 990)
}

test "steps are taken in order, and one may be a threshold" {
  first = Selection.new(a())
  expect on_grid(first.cut(b()).add(b())) == (63, 2772)
  expect on_grid(first.add(b()).cut(b())) == (27, 594)

  threshold = Region.below(Line { a: 1, b: 1, c: 10 }, :open)
  expect on_grid(first.add(b()).keep(:region(threshold))) == (37, 1034)
}

test "a cut can lower a maximum" {
  index = Index<Int>.new(grid_items(), larger)
  expect index.total_selection(Selection.new(a())).total == 55
  expect index.total_selection(Selection.new(a()).cut(b())).total == 52
}

test "a step that settles everything opens no group" {
  index = grid()
  lasso = Shape.lasso(Lasso.new(dent(), :closed))
  right = Shape.region(Region.above(Line { a: 1, b: 0, c: 0 }, :closed))
  left = Shape.region(Region.below(Line { a: 1, b: 0, c: 0 }, :open))
  expect index.total_selection(Selection.new(lasso).add(right)) == everything()
  expect index.total_selection(Selection.new(lasso).cut(right)) == nothing()
  expect index.total_selection(Selection.new(lasso).keep(left)) == nothing()
  expect index.total_selection(Selection.new(right).add(lasso)) == everything()
}

test "an empty index has nothing selected, and does no work" {
  (index, lasso) = (Index<Int>.new([], add), Lasso.new(dent(), :closed))
  expect index.total_lasso(lasso) == Answer { count: 0, total: none, work: Work {} }
  expect index.count_lasso(lasso) == Count {}
}

test "a point is tested once, however many items and shapes it has" {
  items = List.filled_by(128, i => Item { point: Point(i % 8, i / 8 % 8), value: 1 })
  selection = Selection.new(:region(Region.above(Line { a: 1, b: 0, c: 4 }, :closed)))
    .add(:region(Region.above(Line { a: 0, b: 1, c: 6 }, :closed)))
    .cut(:lasso(Lasso.new(path_of([(5, 5), (7, 5), (7, 7), (5, 7)]), :closed)))
  expect Index<Int>.new(items, add).total_selection(selection)
    == Answer { count: 62, total: 62, work: Work { opened_groups: 1, tested_points: 64 } }
}

test "a selection matches a scan, and opens just the groups that aren't settled" (seed: Int) {
  set_time_limit(120s)
  var rng = random.new(seed)
  reach = rng.between(2, 6)
  actions = random_actions(max(rng.between(-1, 5), 1), edit rng)
  figures = actions.map(_ => random_figure(edit rng, reach))
  grid = random_points(edit rng, rng.between(1, 60), reach)
  (is_row, leaf_size) = (rng.below(4) == 0, [1, 2, 3, 5, usual_leaf_size][rng.below(5)])
  scale = [1, 100_003, Int.max_value() / 8][rng.below(3)]
  points = grid.map(point => Point(scale * point.x, if is_row { scale } else { scale * point.y }))
  shapes = figures.map(figure => figure.shape(point => Point(scale * point.x, scale * point.y)))
  (index, selection) = (numbered(points, leaf_size), selection_of(actions, shapes))

  answer = index.total_selection(selection)
  expect_scan(points, answer.count, answer.total, point => {
    alone = [Point(point.x / scale, point.y / scale)]
    settled_by(actions, figures.map(figure => figure.verdict(alone))) is :accept
  })

  work = model_work(groups_in(index), group => {
    small = group.map(point => Point(point.x / scale, point.y / scale))
    settled_by(actions, figures.map(figure => figure.verdict(small)))
  })

  expect answer.work == work
  expect index.count_selection(selection) == Count { count: answer.count, work }
}

test "several cores can build on one selection and ask about it at once" {
  var rng = random.new(1)
  points = random_points(edit rng, 300, 50)
  index = numbered(points, 4)
  shapes = List.filled_by(16, _ => Shape.lasso(Lasso.new(rng.sample(points, 9), :closed)))
  first = Selection.new(shapes[0])
  answers = parallel.filled_by(shapes.size, at => index.total_selection(first.cut(shapes[at])))
  for at, answer in answers {
    expect_scan(points, answer.count, answer.total, p => shapes[0].has(p) and not shapes[at].has(p))
  }
}
