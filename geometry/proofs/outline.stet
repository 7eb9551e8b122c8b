// Why a ring that only turns left, and goes back and forth once, is convex.

part of outline

// Each segment starts where the last one ended.
spec fn is_path(segments: [Segment]) -> Bool {
  (every segment in segments { segment.from != segment.to })
    and every i in 1..segments.size { segments[i - 1].to == segments[i].from }
}

spec fn is_ring(segments: [Segment]) -> Bool {
  is_path(segments) and (segments.size == 0 or segments[segments.size - 1].to == segments[0].from)
}

// Positions go on into a second lap.
spec fn at(ring: [Segment], i: Int) -> Segment {
  require 0 <= i <= 2 * ring.size, ring.size > 0

  ring[if i < ring.size { i } else if i < 2 * ring.size { i - ring.size } else { 0 }]
}

// This is positive if the ring turns left at the end of segment i.
spec fn bend(ring: [Segment], i: Int) -> Int {
  require 0 <= i < 2 * ring.size

  cross(at(ring, i).from, at(ring, i).to, at(ring, i + 1).to)
}

spec fn reverses(ring: [Segment], i: Int) -> Bool {
  require 0 <= i < 2 * ring.size

  is_forward(at(ring, i)) != is_forward(at(ring, i + 1))
}

spec fn reversals_in(ring: [Segment], from: Int, to: Int) -> Int {
  require 0 <= from <= to <= 2 * ring.size

  claim result >= 0
  decreases to - from

  if from == to {
    0
  } else {
    reversals_in(ring, from, to - 1) + Int(reverses(ring, to - 1))
  }
}

proof fn reversals_add_up(ring: [Segment], from: Int, middle: Int, to: Int) {
  require 0 <= from <= middle <= to <= 2 * ring.size

  claim reversals_in(ring, from, to)
    == reversals_in(ring, from, middle) + reversals_in(ring, middle, to)
  decreases to - middle

  if middle < to { reversals_add_up(ring, from, middle, to - 1) }
}

proof fn any_lap_reverses_alike(ring: [Segment], start: Int) {
  require 0 <= start <= ring.size

  claim reversals_in(ring, start, start + ring.size) == reversals_in(ring, 0, ring.size)
  decreases start

  if start > 0 { any_lap_reverses_alike(ring, start - 1) }
}

// How much further to the left of one segment another ends than it starts.
spec fn gain(base: Segment, step: Segment) -> Int {
  (base.to.x - base.from.x) * (step.to.y - step.from.y)
    - (base.to.y - base.from.y) * (step.to.x - step.from.x)
}

spec fn height(base: Segment, point: Point) -> Int { cross(base.from, base.to, point) }

// Directions that are all forward, or all backward, are within half a turn, so they have an order.
proof fn turns_are_ordered(base: Segment, first: Segment, second: Segment) {
  require base.from != base.to, first.from != first.to, second.from != second.to
  require is_forward(first) == is_forward(second), gain(first, second) >= 0

  claim if is_forward(base) == is_forward(first) {
    (gain(base, first) < 0 or gain(base, second) >= 0)
      and (gain(base, second) > 0 or gain(base, first) <= 0)
  } else {
    (gain(base, second) < 0 or gain(base, first) >= 0)
      and (gain(base, first) > 0 or gain(base, second) <= 0)
  }

  directions_are_ordered(
    forward_step(base).0,
    forward_step(base).1,
    forward_step(first).0,
    forward_step(first).1,
    forward_step(second).0,
    forward_step(second).1,
  )
}

spec fn forward_step(segment: Segment) -> (Int, Int) {
  (dx, dy) = (segment.to.x - segment.from.x, segment.to.y - segment.from.y)
  if is_forward(segment) { (dx, dy) } else { (-dx, -dy) }
}

proof fn directions_are_ordered(x: Int, y: Int, px: Int, py: Int, qx: Int, qy: Int) {
  require x > 0 or (x == 0 and y > 0),
    px > 0 or (px == 0 and py > 0),
    qx > 0 or (qx == 0 and qy > 0)
  require px * qy - py * qx >= 0

  claim if x * py - y * px >= 0 { x * qy - y * qx >= 0 }
  claim if x * py - y * px > 0 { x * qy - y * qx > 0 }
}

spec fn turns_only_left(ring: [Segment]) -> Bool {
  is_ring(ring) and every i in 0..ring.size { bend(ring, i) >= 0 }
}

proof fn next_segment(ring: [Segment], base: Segment, i: Int) {
  require turns_only_left(ring), 0 <= i < 2 * ring.size

  claim at(ring, i).to == at(ring, i + 1).from and gain(at(ring, i), at(ring, i + 1)) >= 0
  claim at(ring, i).from != at(ring, i).to and at(ring, i + 1).from != at(ring, i + 1).to
  claim every step: Segment {
    height(base, step.to) == height(base, step.from) + gain(base, step)
  }

  prove bend(ring, i) == bend(ring, if i < ring.size { i } else { i - ring.size })
}

// Going on from a segment, the ring first rises to its left.
proof fn rises_at_first(ring: [Segment], start: Int, i: Int) {
  require turns_only_left(ring), 0 <= start < ring.size, start <= i <= start + ring.size

  spec base = at(ring, start)
  spec reversals = reversals_in(ring, start, i)
  claim (reversals % 2 == 0) == (is_forward(base) == is_forward(at(ring, i)))
  claim if reversals == 0 { gain(base, at(ring, i)) >= 0 }
  claim if reversals <= 1 and gain(base, at(ring, i)) >= 0 {
    height(base, at(ring, i).from) >= 0 and height(base, at(ring, i).to) >= 0
  }

  decreases i - start

  if i > start {
    rises_at_first(ring, start, i - 1)
    next_segment(ring, base, i - 1)
    if not reverses(ring, i - 1) { turns_are_ordered(base, at(ring, i - 1), at(ring, i)) }
  }
}

// Coming back to it, the ring falls.
proof fn falls_at_last(ring: [Segment], start: Int, i: Int) {
  require turns_only_left(ring), 0 <= start < ring.size, start <= i <= start + ring.size

  spec base = at(ring, start)
  spec reversals = reversals_in(ring, i, start + ring.size)
  claim (reversals % 2 == 0) == (is_forward(base) == is_forward(at(ring, i)))
  claim if reversals == 0 { gain(base, at(ring, i)) <= 0 }
  claim if reversals <= 1 and gain(base, at(ring, i)) <= 0 {
    height(base, at(ring, i).from) >= 0 and height(base, at(ring, i).to) >= 0
  }

  decreases start + ring.size - i

  if i < start + ring.size {
    falls_at_last(ring, start, i + 1)
    next_segment(ring, base, i)
    reversals_add_up(ring, i, i + 1, start + ring.size)
    if not reverses(ring, i) { turns_are_ordered(base, at(ring, i), at(ring, i + 1)) }
  }
}

proof fn stays_left(ring: [Segment], start: Int, other: Int) {
  require turns_only_left(ring), reversals_in(ring, 0, ring.size) <= 2
  require 0 <= start < ring.size, 0 <= other < ring.size

  claim height(ring[start], ring[other].from) >= 0 and height(ring[start], ring[other].to) >= 0

  i = if other < start { other + ring.size } else { other }
  any_lap_reverses_alike(ring, start)
  reversals_add_up(ring, start, i, start + ring.size)
  rises_at_first(ring, start, i)
  falls_at_last(ring, start, i)
}

proof fn one_lap_is_convex(ring: [Segment]) {
  require turns_only_left(ring), reversals_in(ring, 0, ring.size) <= 2

  claim every i in 0..ring.size {
    every k in 0..ring.size {
      height(ring[i], ring[k].from) >= 0 and height(ring[i], ring[k].to) >= 0
    }
  } by {
    stays_left(ring, i, k)
  }
}

// Whether the next segment is more of the same straight side.
spec fn goes_on(ring: [Segment], i: Int) -> Bool {
  require 0 <= i < ring.size

  bend(ring, i) == 0 and not reverses(ring, i) and at(ring, i).border == at(ring, i + 1).border
}

proof fn one_line(first: Segment, second: Segment, point: Point) {
  require first.from != first.to, second.from != second.to, first.to == second.from
  require is_forward(first) == is_forward(second), cross(first.from, first.to, second.to) == 0

  claim side_at(height(first, point)) == side_at(height(second, point))

  (px, py) = (first.to.x - first.from.x, first.to.y - first.from.y)
  (qx, qy) = (second.to.x - second.from.x, second.to.y - second.from.y)
  (x, y) = (point.x - first.to.x, point.y - first.to.y)
  same_direction(px, py, qx, qy, x, y)
}

spec fn is_in_line(first: Segment, second: Segment) -> Bool {
  every point: Point {
    side_at(height(first, point)) == side_at(height(second, point))
  }
}

proof fn one_step(ring: [Segment], i: Int) {
  require is_ring(ring), 0 <= i < ring.size

  claim if bend(ring, i) > 0 { turns_into(ring[i], at(ring, i + 1)) }
  claim every point: Point {
    if goes_on(ring, i) {
      side_at(height(ring[i], point)) == side_at(height(at(ring, i + 1), point))
    }
  } by {
    if goes_on(ring, i) { one_line(ring[i], at(ring, i + 1), point) }
  }
}

proof fn same_direction(px: Int, py: Int, qx: Int, qy: Int, x: Int, y: Int) {
  require px != 0 or py != 0, qx != 0 or qy != 0, px * qy == py * qx
  require (px > 0 or (px == 0 and py > 0)) == (qx > 0 or (qx == 0 and qy > 0))

  claim side_at(px * y - py * x) == side_at(qx * y - qy * x)
}

proof fn follows_from_last(ring: [Segment], kept: [Segment], corner: Int, i: Int, point: Point) {
  require is_ring(ring), 0 <= corner < ring.size, 0 <= i < ring.size, kept.has(ring[corner])
  require every k in 0..ring.size { kept.has(ring[k]) or goes_on(ring, k) }
  require is_left_of(kept, point)

  claim ring[i].allows(point)
  decreases if i <= corner { corner - i } else { corner + ring.size - i }

  if not kept.has(ring[i]) {
    follows_from_last(ring, kept, corner, if i + 1 < ring.size { i + 1 } else { 0 }, point)
    one_line(ring[i], at(ring, i + 1), point)
  }
}

proof fn last_segments_suffice(ring: [Segment], kept: [Segment], corner: Int) {
  require is_ring(ring), 0 <= corner < ring.size, kept.has(ring[corner])
  require every k in 0..ring.size { kept.has(ring[k]) or goes_on(ring, k) }

  claim every point: Point {
    every i in 0..ring.size { not is_left_of(kept, point) or ring[i].allows(point) }
  } by {
    if is_left_of(kept, point) { follows_from_last(ring, kept, corner, i, point) }
  }
}
