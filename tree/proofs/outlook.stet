// Why the steps that are left select the same points, and why none is left in a settled group.

part of outlook

pub spec fn Outlook.moves(self) -> [(Action, Shape)] {
  @steps.map(step => (step.action, step.local.shape()))
}

pub spec fn Outlook.is_sound(self, points: [Point]) -> Bool {
  every step in @steps { step.local.stands_for(points) }
}

// The points of a smaller group.
spec data Part { points: [Point] }

spec fn Part.is_in(self, points: [Point]) -> Bool {
  @points.size > 0 and every point in @points { points.has(point) }
}

// Whether some steps select the same of the points as others do, and leave no more doubt about any
// part of them.
pub spec fn is_reduced(
  start: Bool,
  moves: [(Action, Shape)],
  outer_start: Bool,
  outer: [(Action, Shape)],
  points: [Point],
) -> Bool {
  opaque

  (every point in points {
    selects(start, moves, point) == selects(outer_start, outer, point)
  })
    and every part: Part {
      every outcome: Bool {
        if part.is_in(points) and may_give(outcome, start, moves, part.points) {
          may_give(outcome, outer_start, outer, part.points)
        }
      }
    }
}

// Whether there are either no steps, or steps that could go either way.
pub spec fn is_tight(start: Bool, moves: [(Action, Shape)], points: [Point]) -> Bool {
  moves.size == 0
    or (may_give(true, start, moves, points) and may_give(false, start, moves, points))
}

proof fn selects_one_more(start: Bool, moves: [(Action, Shape)], action: Action, shape: Shape) {
  claim every point: Point {
    selects(start, moves + [(action, shape)], point)
      == action.selects(selects(start, moves, point), shape.holds(point))
  }
}

proof fn gives_one_more(
  start: Bool,
  moves: [(Action, Shape)],
  action: Action,
  shape: Shape,
  points: [Point],
) {
  claim every outcome: Bool {
    may_give(outcome, start, moves + [(action, shape)], points)
      == ((may_give(true, start, moves, points) and may_lead(outcome, true, action, shape, points))
        or (may_give(false, start, moves, points)
          and may_lead(outcome, false, action, shape, points)))
  }
}

proof fn some_outcome(start: Bool, moves: [(Action, Shape)], points: [Point]) {
  require points.size > 0

  claim may_give(true, start, moves, points) or may_give(false, start, moves, points)

  if moves.last() is some((_, shape)) { some_outcome(start, moves[..moves.size - 1], points) }
}

proof fn tight_after_step(
  start: Bool,
  moves: [(Action, Shape)],
  action: Action,
  shape: Shape,
  points: [Point],
) {
  require is_tight(start, moves, points)

  claim if shape.may_cut(points) and (moves.size > 0 or start != (action is :add)) {
    is_tight(start, moves + [(action, shape)], points)
  }
}

// A step can be kept, or left out if it changes nothing, or replace all the others if it overrules
// them.
proof fn one_more_step(
  start: Bool,
  moves: [(Action, Shape)],
  outer_start: Bool,
  done: [(Action, Shape)],
  action: Action,
  shape: Shape,
  points: [Point],
) {
  require is_reduced(start, moves, outer_start, done, points)

  spec outer = done + [(action, shape)]
  claim is_reduced(start, moves + [(action, shape)], outer_start, outer, points)
  claim if moves.size == 0 and start == (action is :add) {
    is_reduced(start, moves, outer_start, outer, points)
  }

  claim every is_inside: Bool {
    if every point in points { shape.holds(point) == is_inside } {
      if action.selects(false, is_inside) == action.selects(true, is_inside) {
        is_reduced(action.selects(false, is_inside), [], outer_start, outer, points)
      } else {
        is_reduced(start, moves, outer_start, outer, points)
      }
    }
  }

  unfold is_reduced(start, moves, outer_start, done, points)
  selects_one_more(start, moves, action, shape)
  selects_one_more(outer_start, done, action, shape)
  prove every part: Part {
    if part.is_in(points) {
      spec few = part.points
      points.has(few[0])
        and may_say(shape, shape.holds(few[0]), few)
        and (may_give(true, outer_start, done, few) or may_give(false, outer_start, done, few))
        and every outcome: Bool {
          (not may_give(outcome, start, moves + [(action, shape)], few)
              or may_give(outcome, outer_start, outer, few))
            and (not may_give(outcome, outer_start, done, few)
              or may_give(action.selects(outcome, shape.holds(few[0])), outer_start, outer, few))
        }
    }
  } by {
    some_outcome(outer_start, done, part.points)
    gives_one_more(start, moves, action, shape, part.points)
    gives_one_more(outer_start, done, action, shape, part.points)
    prove may_say(shape, shape.holds(part.points[0]), part.points)
  }
}

// Whether it says what a selection does at these points.
pub spec fn Outlook.stands_for(self, selection: Selection, points: [Point]) -> Bool {
  @is_sound(points)
    and (not margins_hold()
      or is_reduced(@starts_full, @moves(), false, moves_of(selection), points))
}

pub proof fn outlook_stands_for_part(
  outlook: Outlook,
  selection: Selection,
  whole: [Point],
  part: [Point],
) {
  require outlook.stands_for(selection, whole), every point in part { whole.has(point) }

  claim outlook.stands_for(selection, part)

  prove every step in outlook.steps { step.local.stands_for(part) } by {
    shape_stands_for_part(step.local, whole, part)
  }
}

pub proof fn inner_outlook_decides(
  inner: Outlook,
  outer: Outlook,
  selection: Selection,
  points: [Point],
) {
  require margins_hold(),
    points.size > 0,
    outer.stands_for(selection, points),
    inner.is_sound(points)
  require is_reduced(inner.starts_full, inner.moves(), outer.starts_full, outer.moves(), points)
  require is_tight(inner.starts_full, inner.moves(), points)

  claim inner.stands_for(selection, points)
  claim every point in points {
    selection.holds(point) == selects(inner.starts_full, inner.moves(), point)
  }

  claim inner.moves().size == 0 or selection.may_cut(points)

  unfold is_reduced(inner.starts_full, inner.moves(), outer.starts_full, outer.moves(), points)
}
