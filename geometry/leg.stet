// One straight piece of a lasso's path, in exact arithmetic.

import ./line { Point, turn }

pub data Leg { from: Point, to: Point }

pub fn Leg.has(self, point: Point) -> Bool {
  (@from <= point <= @to or @to <= point <= @from) and turn(@from, @to, point) is :on
}

// What it adds to a path's counterclockwise laps around a point: 1 if it passes on the right going
// up, and -1 going down. An end that's level with the point counts as lower.
pub fn Leg.laps_around(self, point: Point) -> Int {
  if @from.y <= point.y < @to.y { return Int(turn(@from, @to, point) is :above) }
  if @to.y <= point.y < @from.y { return -Int(turn(@from, @to, point) is :below) }
  0
}
