// A shape, and then steps that each add, cut or keep another.

import ./lasso { Lasso }
import ./line { Point }
import ./region { Region }

pub type Shape = lasso(Lasso) | region(Region)

pub fn Shape.has(self, point: Point) -> Bool {
  match self {
    :lasso(lasso) => lasso.has(point)
    :region(region) => region.has(point)
  }
}

pub type Action = add | cut | keep

// Whether a point is selected after a step.
pub fn Action.selects(self, was_selected: Bool, is_in_shape: Bool) -> Bool {
  match self {
    :add => was_selected or is_in_shape
    :cut => was_selected and not is_in_shape
    :keep => was_selected and is_in_shape
  }
}

// Selections that are kept for undo share their shapes.
pub data Step { action: Action, shape: Frozen<Shape> }

// The first step adds its shape to nothing.
pub type Selection { steps: List<Step> }

pub fn Selection.new(take shape: Shape) -> Selection { Selection { steps: [] }.add(shape) }

// The points that are selected or in the shape. Like the other steps, it returns a new selection,
// and this one can still be used.
pub fn Selection.add(take self, take shape: Shape) -> Selection { @then(:add, shape) }

// The points that are selected and not in the shape.
pub fn Selection.cut(take self, take shape: Shape) -> Selection { @then(:cut, shape) }

// The points that are both selected and in the shape.
pub fn Selection.keep(take self, take shape: Shape) -> Selection { @then(:keep, shape) }

fn Selection.then(take self, action: Action, take shape: Shape) -> Selection {
  @steps.push(Step { action, shape: Frozen.of(shape) })
  self
}

pub fn Selection.has(self, point: Point) -> Bool {
  var is_selected = false
  for step in @steps {
    is_selected = step.action.selects(is_selected, step.shape.has(point))
  }

  is_selected
}

// This isn't a method, since the package's callers would see that.
pub fn steps_of(selection: Selection) -> [Step] { selection.steps }
