import math { tau }
import random

import ./frame { FloatLine }
import ./hull { Hull }
import ./line { joining }

// Points on an ellipse, so that most of them are corners.
fn ring(size: Size, width: F64, height: F64, edit rng: random.Rng) -> List<Point> {
  List.filled_by(size, _ => {
    angle = tau * rng.float()
    (x, y) = (width * angle.cos(), height * angle.sin())
    Point(x.to_int_clamped(), (y + x / 3.0).to_int_clamped())
  })
}

fn sketched(points: [Point]) -> (Sketch, Frame) {
  grid = Grid.around(points)
  (sketch, blur) = Sketch.of(Hull.around(points).corners(), grid)
  (sketch, Frame.new(grid, blur))
}

test "a small hull is kept exactly" {
  points = List.filled_by(16, i => Point(i - 1000, i * i))
  (sketch, frame) = sketched(points)
  expect sketch.points(frame) == points and frame == Frame.new(Grid.around(points), 0)
}

test "a large hull loses little" {
  corners = List.filled_by(200, i => Point(200 * i, i * i))
  expect 1 <= Sketch.of(corners, Grid.around(corners)).1 < 100
}

test "a sketch is never wrong about a line, however many corners it left out" (seed: Int) {
  var rng = random.new(seed)
  for (width, height) in [(20.0, 20.0), (2e4, 2e4), (1e6, 30.0), (1e18, 1e18)] {
    points = ring(rng.between(1, 40), width, height, edit rng)
    (sketch, frame) = sketched(points)
    corners = Hull.around(points).corners()
    for i, corner in corners {
      // This line touches the hull, or cuts off a corner or two.
      chord = joining(corner, corners[(i + rng.between(1, 3)) % corners.size])
      line = Line { ..chord, c: chord.c + rng.between(-1, 1) }
      sides = sketch.sides(frame.ruler(FloatLine.of(line)))
      truth = points.map(point => line.side(point))
      if sides.is_above() { expect truth.all(side => side is :above) }
      if sides.is_below() { expect truth.all(side => side is :below) }
      if sides.is_crossed() { expect truth.has(:above) and truth.has(:below) }
    }
  }
}

// The segment's line has to cross the hull.
fn meets(corners: [Point], from: Point, to: Point) -> Bool {
  List
    .filled_by(corners.size, i => joining(corners[i], corners[(i + 1) % corners.size]))
    .all(edge => edge.side(from) is not :below or edge.side(to) is not :below)
}

fn expect_right_reach(sketch: Sketch, frame: Frame, corners: [Point], from: Point, to: Point) {
  if not sketch.sides(frame.ruler(FloatLine.of(joining(from, to)))).is_crossed() { return }
  segment = frame.segment((F64(from.x), F64(from.y)), (F64(to.x), F64(to.y)))
  reach = sketch.edges().reach(segment)
  if reach.is_met { expect meets(corners, from, to) }
  if reach.is_missed { expect not meets(corners, from, to) }
}

// Far ends lose the most to rounding. That matters if they're nearly in line with a hull's edge.
test "a sketch is never wrong about a segment, however far away it ends" (seed: Int) {
  var rng = random.new(seed)
  for (size, width, height) in [(2, 9.0, 9.0), (3, 2e3, 2e3), (9, 1e6, 30.0), (40, 2e4, 2e4)] {
    shift = rng.between(-1, 1) << rng.below(60)
    points = ring(size, width, height, edit rng).map(point => Point(point.x + shift, point.y))
    (sketch, frame) = sketched(points)
    corners = Hull.around(points).corners()
    for i, corner in corners {
      next = corners[(i + 1) % corners.size]
      inside = Point(corner.x + (points[0].x - corner.x) / 2, (corner.y + points[0].y) / 2)
      [from, to] = [rng.below(40), rng.below(40)].map(bits => {
        steps = rng.between(-(1 << bits), 1 << bits)
        Point(
          inside.x + steps * (next.x - corner.x) + rng.between(-9, 9),
          inside.y + steps * (next.y - corner.y) + rng.between(-9, 9),
        )
      }) else panic("a segment has two ends")

      expect_right_reach(sketch, frame, corners, from, to)
    }
  }
}

// A sketch shares its frame with another, which may make its cells coarser and its blur larger.
test "a sketch is never wrong about a segment that ends near it, in any frame" (seed: Int) {
  var rng = random.new(seed)
  for (width, height) in [(3.0, 3.0), (40.0, 2.0), (300.0, 300.0), (1e5, 1e5), (1e17, 1e12)] {
    points = ring(rng.between(2, 1 << rng.between(1, 6)), width, height, edit rng)
    corners = corners_of(points)
    grid =
      Grid.around(points + [Point(rng.below(1 << rng.below(24)), -rng.below(1 << rng.below(24)))])
    (sketch, blur) = Sketch.of(corners, grid)
    frame = Frame.new(grid, blur + u16(rng.below(4) / 3))
    for _ in 0..40 {
      [from, to] = [0, 1].map(_ => {
        (corner, stray) =
          (corners[rng.below(corners.size)], (2.0 * width).to_int_clamped() >> rng.below(12))
        Point(
          corner.x + rng.between(-stray, stray),
          corner.y + (rng.between(-stray, stray) >> rng.below(8)),
        )
      }) else panic("a segment has two ends")

      expect_right_reach(sketch, frame, corners, from, to)
    }
  }
}
