// One straight piece of a lasso's path.

import ./frame { FloatLine }
import ./line { Point, joining, turn }

// `line` is for estimates. Everything else here is exact.
pub type Leg { pub readonly from: Point, pub readonly to: Point, pub readonly line: FloatLine }

pub fn Leg.new(from: Point, to: Point) -> Leg {
  Leg { from, to, line: FloatLine.of(joining(from, to)) }
}

pub fn Leg.has(self, point: Point) -> Bool { is_between(@from, @to, point) }

pub fn is_between(from: Point, to: Point, point: Point) -> Bool {
  (from <= point <= to or to <= point <= from) and turn(from, to, point) is :on
}

// What it adds to a path's counterclockwise laps around a point: 1 if it passes on the right going
// up, and -1 going down. An end that's level with the point counts as lower.
pub fn Leg.laps_around(self, point: Point) -> Int {
  if @from.y <= point.y < @to.y { return Int(turn(@from, @to, point) is :above) }
  if @to.y <= point.y < @from.y { return -Int(turn(@from, @to, point) is :below) }
  0
}

// Its share of the laps that are gained in going straight from one point to another, which is 0
// unless it meets that way. The terms for its ends cancel with those of the legs before and after.
pub fn Leg.laps_gained(self, start: Point, end: Point) -> Int {
  @laps_around(end) - @laps_around(start) + passes(start, end, @to) - passes(start, end, @from)
}

// It's 1 if the way from `start` to `end` passes to the left of a point going up, and -1 going
// down.
fn passes(start: Point, end: Point, point: Point) -> Int {
  if start.y < point.y <= end.y { return Int(turn(start, end, point) is :below) }
  if end.y < point.y <= start.y { return -Int(turn(start, end, point) is :above) }
  0
}
