import random

import ../tests/support/path_model { is_in_line, meetings, random_simple_path, simple_verdict }
import ../tests/support/small_grid { path_of, random_points, stretched }
import ./contact { contact_with }
import ./half_plane { Border }

// The models' form of a verdict, which is none if the hull is crossed.
pub fn is_inside(verdict: Verdict<LocalLasso>) -> Bool? {
  if verdict is :whole(side) { side is :above } else { none }
}

// It also checks that what's left of the lasso still knows each of the points.
fn verdict_on(path: [Point], border: Border, points: [Point]) -> Bool? {
  lasso = Lasso.new(path, border)
  var local = LocalLasso.new(lasso, proof_only(points))
    .narrowed(points[0], legs_of(lasso), proof_only(points))
  verdict = is_inside(local.judge(Hull.around(points), proof_only(points)))
  _ = local.drop_far_legs(Hull.around(points), proof_only(points))
  for point in points {
    expect local.has(point, proof_only(points)) == lasso.has(point)
  }

  expect points.all(point => verdict != not lasso.has(point))
  verdict
}

// Hulls that are flat, or whose corners are on the path, are the hard ones.
fn random_group(path: [Point], edit rng: random.Rng, reach: Int) -> List<Point> {
  var points = random_points(edit rng, rng.below(3), reach)
  points.append(rng.sample(path, rng.between(1, 3) - Int(points.size == 2)))
  if rng.below(2) == 0 { points } else { points.map(point => Point(point.x, points[0].y)) }
}

test "a hull that's the lasso itself is inside if it's closed, and undecided if it's open" {
  triangle = path_of([(0, 0), (1, 0), (0, 1)])
  expect verdict_on(triangle, :closed, triangle) == true
  expect verdict_on(triangle, :open, triangle) is none
}

test "a hull that fills a dent is outside if the lasso is open, though its corners are on the path" {
  dent = path_of([(0, 0), (8, 0), (8, 8), (6, 8), (4, 2), (2, 8), (0, 8)])
  expect verdict_on(dent, :open, dent[3..6]) == false
  expect verdict_on(dent, :closed, dent[3..6]) is none
}

test "a flat hull is settled if the path only touches it, and not if it crosses at a corner" {
  comb = path_of([(0, 0), (8, 0), (8, 4), (6, 2), (5, 2), (4, 4), (2, 2), (0, 4)])
  expect verdict_on(comb, :closed, path_of([(0, 2), (8, 2)])) == true
  expect verdict_on(comb, :open, path_of([(-1, 4), (9, 4)])) == false
  expect verdict_on(comb, :closed, path_of([(2, 1), (2, 3)])) is none
}

test "a simple path settles just the hulls that are wholly inside or outside" (seed: Int) {
  var rng = random.new(seed)
  reach = rng.between(1, 4)
  path = random_simple_path(edit rng, rng.below(25), reach)
  for _ in 0..10 {
    (points, border) = (random_group(path, edit rng, reach), Border.all[rng.below(2)])
    expected = simple_verdict(path, border, points)
    expect verdict_on(path, border, points) == expected
    expect verdict_on(path.map(stretched), border, points.map(stretched)) == expected
  }
}

test "any path settles the hulls that it misses, and settles none wrongly" (seed: Int) {
  var rng = random.new(seed)
  reach = rng.between(1, 5)
  path = random_points(edit rng, rng.between(3, 9), reach)
  if is_in_line(path) { return }
  for _ in 0..10 {
    points = if rng.below(2) == 0 {
      random_group(path, edit rng, reach)
    } else {
      random_points(edit rng, rng.between(1, 4), reach)
    }

    border = Border.all[rng.below(2)]
    verdict = verdict_on(path, border, points)
    expect verdict is not none or not meetings(path, points).is_empty()
    expect verdict is none or verdict == simple_verdict(path, border, points)
    expect verdict_on(path.map(stretched), border, points.map(stretched)) == verdict
  }
}

// Half of the path's corners are on the x axis, and so is the group unless it has a point below.
test "any path that only grazes a hull settles it just if all of it follows the border" (
  seed: Int,
) {
  var rng = random.new(seed)
  (run, rise, lowest) = (rng.between(-1, 1), rng.between(0, 1), -rng.below(2))
  path = List.filled_by(rng.between(3, 10), _ => {
    Point(rng.between(-4, 4), rng.below(2) * rng.between(lowest, 2))
  })

  if is_in_line(path) or (run, rise) == (0, 0) { return }
  turned = path.map(p => Point(run * p.x - rise * p.y, rise * p.x + run * p.y))
  for _ in 0..10 {
    group = List.filled_by(rng.between(1, 3), i => Point(rng.between(-4, 4), -(i / 2)))
    points = group.map(p => Point(run * p.x - rise * p.y, rise * p.x + run * p.y))
    border = Border.all[rng.below(2)]
    contacts = legs_of(Lasso.new(turned, border)).map(leg => contact_with(leg, points))
    if contacts.has(:entered) or not contacts.has(:grazed) { continue }

    expected = simple_verdict(turned, border, points)
    expect verdict_on(turned, border, points) == expected
    expect verdict_on(turned.map(stretched), border, points.map(stretched)) == expected
  }
}
