import math { tau }
import random

import ./frame { FloatLine }
import ./hull { Hull }
import ./line { Line, joining }

// Points on an ellipse, so that most of them are corners.
fn ring(size: Size, width: F64, height: F64, edit rng: random.Rng) -> List<Point> {
  List.filled_by(size, _ => {
    angle = tau * rng.float()
    (x, y) = (width * angle.cos(), height * angle.sin())
    Point(x.to_int_clamped(), (y + x / 3.0).to_int_clamped())
  })
}

fn sketched(points: [Point]) -> (Sketch, Frame) {
  frame = Frame.around(points)
  (sketch, error) = Sketch.of(Hull.around(points).corners(), frame)
  (sketch, frame.loosened(error))
}

test "a small hull is kept exactly" {
  points = List.filled_by(16, i => Point(i - 1000, i * i))
  (sketch, frame) = sketched(points)
  expect sketch.points(frame) == points and frame == Frame.around(points)
}

test "a large hull loses little" {
  (_, frame) = sketched(List.filled_by(200, i => Point(200 * i, i * i)))
  expect 1.0 < frame.x.slack < 100.0
}

test "a sketch is never wrong about a line, however many corners it left out" (seed: Int) {
  var rng = random.new(seed)
  for (width, height) in [(20.0, 20.0), (2e4, 2e4), (1e6, 30.0), (1e18, 1e18)] {
    points = ring(rng.between(1, 40), width, height, edit rng)
    (sketch, frame) = sketched(points)
    corners = Hull.around(points).corners()
    for i, corner in corners {
      // This line touches the hull, or cuts off a corner or two.
      chord = joining(corner, corners[(i + rng.between(1, 3)) % corners.size])
      line = Line { ..chord, c: chord.c + rng.between(-1, 1) }
      sides = sketch.sides(frame.ruler(FloatLine.of(line)))
      truth = points.map(point => line.side(point))
      if sides.is_above() { expect truth.all(side => side is :above) }
      if sides.is_below() { expect truth.all(side => side is :below) }
      if sides.is_crossed() { expect truth.has(:above) and truth.has(:below) }
    }
  }
}
