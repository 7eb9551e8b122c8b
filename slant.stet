// A frozen index that counts or combines the points inside half-planes, triangles and convex
// polygons, taking whole groups of points at once where it can.

pub module

import ./geometry/line as lines

pub type Offset = lines.Offset

pub type Coefficient = lines.Coefficient

pub type Point = lines.Point
pub type Line = lines.Line
pub type Side = lines.Side
pub type SamePoint = lines.SamePoint
