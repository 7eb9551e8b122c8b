// Says what a selection makes of a group, from what the other models say of each of its shapes.

import random

import ../../geometry/selection { Action }
import ../../slant { Border, Lasso, Line, Point, Region, Selection, Shape }
import ../../tree/layout { usual_leaf_size }
import ./big_model { hull_meets, hull_sides, left_of }
import ./indexes { numbered }
import ./path_model { is_simple, meetings, path_has, place_of, random_simple_path, simple_verdict }
import ./small_grid { random_points }
import ./work_model { Decision }

// A shape on a small grid, as the models see it.
pub type Figure = path(List<Point>, Border) | convex(List<(Point, Point)>, Border)

pub fn random_figure(edit rng: random.Rng, reach: Int) -> Figure {
  (simple, border) = (random_simple_path(edit rng, rng.below(12), reach), Border.all[rng.below(2)])
  match rng.below(5) {
    0 => :convex(rng.sample(hull_sides(simple), 1), border)
    1 => :convex(hull_sides(simple), border)
    2 => :path(simple + random_points(edit rng, rng.between(1, 4), reach), border)
    else => :path(simple, border)
  }
}

pub fn Figure.shape(self, move: fn(Point) -> Point) -> Shape {
  match self {
    :path(path, border) => :lasso(Lasso.new(path.map(move), border))
    :convex([(p, q)], border) => :region(Region.above(Line.through(move(p), move(q)), border))
    :convex(sides, border) => :region(Region.polygon(sides.map(side => move(side.0)), border))
  }
}

// Whether it has all of the points' hull or none of it. A path that isn't simple may leave a hull
// that it meets undecided, so there the lasso is asked what it finds by itself.
pub fn Figure.verdict(self, points: [Point]) -> Bool? {
  match self {
    :convex(sides, border) => {
      bounds = sides.map(((p, q)) => left_of(p, q, border))
      if points.all(point => bounds.all(bound => bound.allows(point))) { return true }
      if hull_meets(points, bounds) { none } else { false }
    }
    :path(path, border) => {
      if meetings(path, points).is_empty() { return path_has(path, border, place_of(points[0])) }

      if is_simple(path) { return simple_verdict(path, border, points) }
      work = numbered(points, usual_leaf_size).count_lasso(Lasso.new(path, border)).work
      if work.opened_groups > 0 { none } else { work.accepted_groups > 0 }
    }
  }
}

// Tries every guess at what the undecided shapes hold.
pub fn settled_by(actions: [Action], verdicts: [Bool?]) -> Decision {
  outcomes = List.filled_by(1 << actions.size, guess => {
    var is_selected = false
    for at, action in actions {
      is_in = verdicts[at] else ((guess >> at) % 2 == 1)
      if action is :add and is_in { is_selected = true }
      if (action is :cut and is_in) or (action is :keep and not is_in) { is_selected = false }
    }

    is_selected
  })

  if not outcomes.has(false) { :accept } else if outcomes.has(true) { :open } else { :reject }
}

pub fn random_actions(count: Size, edit rng: random.Rng) -> List<Action> {
  List.filled_by(count, at => if at == 0 { Action.add } else { Action.all[rng.below(3)] })
}

pub fn selection_of(actions: [Action], shapes: [Shape]) -> Selection {
  var selection = Selection.new(shapes[0])
  for at in 1..shapes.size {
    selection = match actions[at] {
      :add => selection.add(shapes[at])
      :cut => selection.cut(shapes[at])
      :keep => selection.keep(shapes[at])
    }
  }

  selection
}
