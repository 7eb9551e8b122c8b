// What any test of a group's hull finds, whatever the shape.

import ./line { Side }

// A shape's inside counts as `:above`, and its outside as `:below`. Only a split has an `:on`.
// `:crossed` holds what's left of the border there, so that smaller groups needn't test all of it.
pub type Verdict<Rest> = whole(Side) | crossed(Rest)

pub inline fn side_for(is_inside: Bool) -> Side {
  if is_inside { :above } else { :below }
}
