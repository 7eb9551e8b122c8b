// Counts and totals, as sums of numbers. Only claims use these.

import ../geometry/line { Point }

// An item amounts to 1, or else to the weight of its value.
pub spec type Measure<T: Owned + Copy> = count | weight(fn(T) -> Int)

pub spec fn Measure.of(self, count: Int, total: T) -> Int {
  match self {
    :count => count
    :weight(weight) => weight(total)
  }
}

pub spec fn Measure.suits(self, combine: fn(take T, T) -> T) -> Bool {
  match self {
    :count => true
    :weight(weight) => adds_up(weight, combine)
  }
}

// Whether combining two values adds their weights. If values are summed, a value's weight can be
// itself. If they're lists that are joined, it can be how often the list has some member.
pub spec fn adds_up<T: Owned + Copy>(weight: fn(T) -> Int, combine: fn(take T, T) -> T) -> Bool {
  every a: T {
    every b: T {
      if combine(a, b) returns both { weight(both) == weight(a) + weight(b) }
    }
  }
}

// An amount at a point.
pub spec data Load { point: Point, amount: Int }

pub spec fn Load.at(self, point: Point) -> Int {
  if @point == point { @amount } else { 0 }
}

// Whether two lists have the same amount at each point.
pub spec fn is_same_load(first: [Load], second: [Load]) -> Bool {
  every point: Point {
    first.sum(load => load.at(point)) == second.sum(load => load.at(point))
  }
}

pub proof fn same_load_anywhere(first: [Load], second: [Load], has: fn(Point) -> Bool) {
  require is_same_load(first, second)

  claim first.sum(load => if has(load.point) { load.amount } else { 0 })
    == second.sum(load => if has(load.point) { load.amount } else { 0 })
  decreases first.size + second.size

  if first.size + second.size > 0 {
    point = if first.size > 0 { first[0].point } else { second[0].point }
    (first_rest, second_rest) =
      (first.filter(load => load.point != point), second.filter(load => load.point != point))
    take_out(first, point, has)
    take_out(second, point, has)
    same_load_anywhere(first_rest, second_rest, has)
  }
}

proof fn take_out(loads: [Load], point: Point, has: fn(Point) -> Bool) {
  spec rest = loads.filter(load => load.point != point)
  claim every other: Point {
    rest.sum(load => load.at(other))
      == if other == point { 0 } else { loads.sum(load => load.at(other)) }
  }

  claim loads.sum(load => if has(load.point) { load.amount } else { 0 })
    == rest.sum(load => if has(load.point) { load.amount } else { 0 })
      + if has(point) { loads.sum(load => load.at(point)) } else { 0 }

  if loads.size > 0 { take_out(loads[..loads.size - 1], point, has) }
}

// No total weighs nothing.
pub spec fn weigh<T: Owned + Copy>(total: T?, weight: fn(T) -> Int) -> Int {
  if total is some(value) { weight(value) } else { 0 }
}
