// Counts and totals, as sums of numbers. Only claims use these.

import ../../geometry/line { Point }
import ../sum { Sum }

// Items are measured by how many they are, or by how many have one value.
pub spec type Measure<T: Owned + Copy> = count | times(T)

pub spec fn Measure.of(self, count: Int, total: Sum<T>) -> Int {
  if self is :times(value) { total.times(value) } else { count }
}

pub spec fn Measure.of_one(self, value: T) -> Int {
  if self is :times(wanted) { Int(identical(wanted, value)) } else { 1 }
}

// An amount at a point.
pub spec data Load { point: Point, amount: Int }

pub spec fn Load.at(self, point: Point) -> Int {
  if @point == point { @amount } else { 0 }
}

// Whether two lists have the same amount at each point.
pub spec fn is_same_load(first: [Load], second: [Load]) -> Bool {
  every point: Point {
    first.sum(load => load.at(point)) == second.sum(load => load.at(point))
  }
}

pub proof fn same_load_anywhere(first: [Load], second: [Load], has: fn(Point) -> Bool) {
  require is_same_load(first, second)

  claim first.sum(load => if has(load.point) { load.amount } else { 0 })
    == second.sum(load => if has(load.point) { load.amount } else { 0 })
  decreases first.size + second.size

  if first.size + second.size > 0 {
    point = if first.size > 0 { first[0].point } else { second[0].point }
    (first_rest, second_rest) =
      (first.filter(load => load.point != point), second.filter(load => load.point != point))
    take_out(first, point, has)
    take_out(second, point, has)
    same_load_anywhere(first_rest, second_rest, has)
  }
}

proof fn take_out(loads: [Load], point: Point, has: fn(Point) -> Bool) {
  spec rest = loads.filter(load => load.point != point)
  claim every other: Point {
    rest.sum(load => load.at(other))
      == if other == point { 0 } else { loads.sum(load => load.at(other)) }
  }

  claim loads.sum(load => if has(load.point) { load.amount } else { 0 })
    == rest.sum(load => if has(load.point) { load.amount } else { 0 })
      + if has(point) { loads.sum(load => load.at(point)) } else { 0 }

  if loads.size > 0 { take_out(loads[..loads.size - 1], point, has) }
}
