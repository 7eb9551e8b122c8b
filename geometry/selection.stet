// A shape, and then steps that each add, cut or keep another.

import ./lasso { Lasso }
import ./line { Point }
import ./local_lasso { missed_points_agree, path_meets }
import ./proofs/spot { part_is_among }
import ./region { Region }

pub type Shape = lasso(Lasso) | region(Region)

pub fn Shape.has(self, point: Point) -> Bool {
  claim result == @holds(point)

  match self {
    :lasso(lasso) => lasso.has(point)
    :region(region) => region.has(point)
  }
}

pub type Action = add | cut | keep

// Whether a point is selected after a step.
pub fn Action.selects(self, was_selected: Bool, is_in_shape: Bool) -> Bool {
  match self {
    :add => was_selected or is_in_shape
    :cut => was_selected and not is_in_shape
    :keep => was_selected and is_in_shape
  }
}

// Selections that are kept for undo share their shapes.
pub data Step { action: Action, shape: Frozen<Shape> }

// The first step adds its shape to nothing.
pub type Selection { steps: List<Step> }

pub fn Selection.new(take shape: Shape) -> Selection {
  claim every point: Point { result.holds(point) == (old shape).holds(point) }
  claim identical(moves_of(result), [(Action.add, old shape)])

  Selection { steps: [] }.then(:add, shape)
}

// The points that are selected or in the shape. Like the other steps, it returns a new selection,
// and this one can still be used.
pub fn Selection.add(take self, take shape: Shape) -> Selection {
  claim every point: Point {
    result.holds(point) == ((old self).holds(point) or (old shape).holds(point))
  }

  @then(:add, shape)
}

// The points that are selected and not in the shape.
pub fn Selection.cut(take self, take shape: Shape) -> Selection {
  claim every point: Point {
    result.holds(point) == ((old self).holds(point) and not (old shape).holds(point))
  }

  @then(:cut, shape)
}

// The points that are both selected and in the shape.
pub fn Selection.keep(take self, take shape: Shape) -> Selection {
  claim every point: Point {
    result.holds(point) == ((old self).holds(point) and (old shape).holds(point))
  }

  @then(:keep, shape)
}

fn Selection.then(take self, action: Action, take shape: Shape) -> Selection {
  claim identical(moves_of(result), moves_of(old self) + [(action, old shape)])

  @steps.push(Step { action, shape: Frozen.of(shape) })
  self
}

pub fn Selection.has(self, point: Point) -> Bool {
  claim result == @holds(point)

  var is_selected = false
  for at, step in @steps {
    // It's what the steps so far select.
    invariant is_selected == selects(false, moves_of(self)[..at], point)

    is_selected = step.action.selects(is_selected, step.shape.has(point))
  }

  is_selected
}

// This isn't a method, since the package's callers would see that.
pub fn steps_of(selection: Selection) -> [Step] { selection.steps }

// These two are what `has` returns.
pub spec fn Shape.holds(self, point: Point) -> Bool {
  match self {
    :lasso(lasso) => lasso.holds(point)
    :region(region) => region.has(point)
  }
}

pub spec fn Selection.holds(self, point: Point) -> Bool { selects(false, moves_of(self), point) }

// Whether a lasso's path meets the points' hull, or a region leaves out one of the points and, if
// it's a half-plane, has another.
pub spec fn Shape.may_cut(self, points: [Point]) -> Bool {
  match self {
    :lasso(lasso) => path_meets(lasso, points)
    :region(region) => (any point in points { not region.has(point) })
      and (not region.is_half_plane() or any point in points { region.has(point) })
  }
}

// Whether it could go either way, if the shapes that may cut the points could hold anything.
pub spec fn Selection.may_cut(self, points: [Point]) -> Bool {
  may_give(true, false, moves_of(self), points) and may_give(false, false, moves_of(self), points)
}

pub spec fn moves_of(selection: Selection) -> [(Action, Shape)] {
  selection.steps.map(step => (step.action, step.shape.value))
}

// Whether a point is selected after some steps, given whether it was at the start.
pub spec fn selects(start: Bool, moves: [(Action, Shape)], point: Point) -> Bool {
  (action, shape) = moves.last() else return start
  action.selects(selects(start, moves[..moves.size - 1], point), shape.holds(point))
}

pub spec fn may_give(
  outcome: Bool,
  start: Bool,
  moves: [(Action, Shape)],
  points: [Point],
) -> Bool {
  (action, shape) = moves.last() else return outcome == start
  before = moves[..moves.size - 1]
  (may_give(true, start, before, points) and may_lead(outcome, true, action, shape, points))
    or (may_give(false, start, before, points) and may_lead(outcome, false, action, shape, points))
}

pub spec fn may_lead(
  outcome: Bool,
  was_selected: Bool,
  action: Action,
  shape: Shape,
  points: [Point],
) -> Bool {
  (action.selects(was_selected, true) == outcome and may_say(shape, true, points))
    or (action.selects(was_selected, false) == outcome and may_say(shape, false, points))
}

pub spec fn may_say(shape: Shape, is_inside: Bool, points: [Point]) -> Bool {
  opaque

  shape.may_cut(points) or any point in points { shape.holds(point) == is_inside }
}

pub proof fn whole_may_give(start: Bool, moves: [(Action, Shape)], part: [Point], whole: [Point]) {
  require every point in part { whole.has(point) }

  claim every outcome: Bool {
    not may_give(outcome, start, moves, part) or may_give(outcome, start, moves, whole)
  }

  if moves.last() is some((_, shape)) {
    whole_may_give(start, moves[..moves.size - 1], part, whole)
    part_is_among(part, whole)
    prove every is_inside: Bool {
      not may_say(shape, is_inside, part) or may_say(shape, is_inside, whole)
    }
  }
}

pub proof fn lone_shape_cuts(selection: Selection, shape: Shape, points: [Point]) {
  require identical(moves_of(selection), [(Action.add, shape)])

  claim not selection.may_cut(points) or shape.may_cut(points)

  if shape is :lasso(lasso) and not path_meets(lasso, points) { missed_points_agree(lasso, points) }
}
