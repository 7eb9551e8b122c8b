// One straight piece of a lasso's path.

import ./frame { FloatLine }
import ./line { Point, joining, turn }
import ./proofs/laps { gain_of, laps_of, lies_between, passes_of }
import ./proofs/spot { Spot, spot_at }

// `line` is for estimates. Everything else here is exact.
pub type Leg { pub readonly from: Point, pub readonly to: Point, pub readonly line: FloatLine }
  claim @from != @to and is_float_line(@line, @from, @to)

pub fn Leg.new(from: Point, to: Point) -> Leg {
  proved require from != to

  claim result.from == from and result.to == to

  Leg { from, to, line: FloatLine.of(joining(from, to)) }
}

pub fn Leg.has(self, point: Point) -> Bool { is_between(@from, @to, point) }

pub fn is_between(from: Point, to: Point, point: Point) -> Bool {
  claim result == lies_between(from, to, point)

  (from <= point <= to or to <= point <= from) and turn(from, to, point) is :on
}

// What it adds to a path's counterclockwise laps around a point: 1 if it passes on the right going
// up, and -1 going down. An end that's level with the point counts as lower.
pub fn Leg.laps_around(self, point: Point) -> Int {
  claim result == laps_of(@from, @to, spot_at(point)) and -1 <= result <= 1

  if @from.y <= point.y < @to.y { return Int(turn(@from, @to, point) is :above) }
  if @to.y <= point.y < @from.y { return -Int(turn(@from, @to, point) is :below) }
  0
}

// Its share of the laps that are gained in going straight from one point to another, which is 0
// unless it meets that way. The terms for its ends cancel with those of the legs before and after.
pub fn Leg.laps_gained(self, start: Point, end: Point) -> Int {
  claim result == gain_of(@from, @to, spot_at(start), end) and -4 <= result <= 4

  @laps_around(end) - @laps_around(start) + passes(start, end, @to) - passes(start, end, @from)
}

// It's 1 if the way from `start` to `end` passes to the left of a point going up, and -1 going
// down.
fn passes(start: Point, end: Point, point: Point) -> Int {
  claim result == passes_of(spot_at(start), end, point) and -1 <= result <= 1

  if start.y < point.y <= end.y { return Int(turn(start, end, point) is :below) }
  if end.y < point.y <= start.y { return -Int(turn(start, end, point) is :above) }
  0
}

pub spec fn is_float_line(line: FloatLine, from: Point, to: Point) -> Bool {
  opaque

  identical(line, FloatLine.of(joining(from, to)))
}

pub spec fn is_on(legs: [Leg], point: Point) -> Bool {
  any leg in legs { lies_between(leg.from, leg.to, point) }
}

pub spec fn laps_in(legs: [Leg], spot: Spot) -> Int {
  legs.sum(leg => laps_of(leg.from, leg.to, spot))
}

pub spec fn gain_in(legs: [Leg], start: Spot, end: Point) -> Int {
  legs.sum(leg => gain_of(leg.from, leg.to, start, end))
}

// Whether each leg starts where the last one ended.
pub spec fn is_chain(legs: [Leg]) -> Bool {
  legs.size > 0 and every i in 1..legs.size { legs[i - 1].to == legs[i].from }
}

pub spec fn is_loop(legs: [Leg]) -> Bool {
  is_chain(legs) and legs[legs.size - 1].to == legs[0].from
}

// Along a chain, the terms for all but its two ends cancel.
pub proof fn gains_add_up(legs: [Leg], start: Spot, end: Point) {
  require is_chain(legs)

  claim gain_in(legs, start, end)
    == laps_in(legs, spot_at(end))
      - laps_in(legs, start)
      + passes_of(start, end, legs[legs.size - 1].to)
      - passes_of(start, end, legs[0].from)

  if legs.size > 1 { gains_add_up(legs[..legs.size - 1], start, end) }
}
