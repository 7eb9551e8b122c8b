import random

import ../tests/support/big_model { hull_meets, segment_bounds }
import ../tests/support/small_grid { area, random_points, stretched }

// Tries every line through two of the points or of the leg's ends.
fn can_be_parted(from: Point, to: Point, points: [Point]) -> Bool {
  all = points + [from, to]
  all.any(p => all.any(q => {
    p != q
      and area(p, q, from) >= 0
      and area(p, q, to) >= 0
      and points.all(point => area(p, q, point) <= 0)
  }))
}

pub fn contact_with(leg: Leg, points: [Point]) -> Contact {
  contact(leg, Hull.around(points), proof_only(points))
}

fn expect_matches_model(from: Point, to: Point, points: [Point]) {
  if from == to { return }
  expected: Contact = if not hull_meets(points, segment_bounds(from, to)) {
    :missed
  } else if can_be_parted(from, to, points) {
    :grazed
  } else {
    :entered
  }

  expect contact_with(Leg(from, to), points) == expected
  huge = Leg(stretched(from), stretched(to))
  expect contact_with(huge, points.map(stretched)) == expected
}

test "every leg on a small grid is judged rightly against a point, a segment or a polygon" {
  corners =
    each([(2, 2)].list(), [(1, 1), (3, 3)], [(2, 1), (2, 3)], [(1, 1), (3, 1), (3, 3), (1, 2)])
  grid = List.filled_by(25, i => Point(i % 5, i / 5))
  for from in grid {
    for to in grid {
      expect_matches_model(from, to, corners.map(((x, y)) => Point(x, y)))
    }
  }
}

test "any leg is judged rightly against any hull, with small or huge coordinates" (seed: Int) {
  var rng = random.new(seed)
  points = random_points(edit rng, rng.between(1, 25), rng.between(1, 6))
  ends = random_points(edit rng, 12, 7)
  for i in 1..ends.size { expect_matches_model(ends[i - 1], ends[i], points) }
}

test "a leg that stops short of a large hull, on it or inside it is told apart" {
  points = List.filled_by(2000, x => Point(2 * x, 2 * x * x))
  hull = Hull.around(copy points)
  for x in 0..1999 {
    // This is the middle of one of the hull's sides.
    (middle, from) = (Point(2 * x + 1, x * x + (x + 1) * (x + 1)), Point(2 * x + 1, -5))
    expect contact(Leg(from, Point(middle.x, middle.y - 1)), hull, proof_only(points)) is :missed
    expect contact(Leg(from, middle), hull, proof_only(points)) is :grazed
    expect contact(Leg(from, Point(middle.x, middle.y + 1)), hull, proof_only(points)) is :entered
  }
}
