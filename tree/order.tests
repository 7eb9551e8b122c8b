import random

// The order that the exact algorithm gives.
fn divide_plainly(edit points: [Point], leaf_size: LeafSize) {
  middle = points.size / 2
  if points.size - middle <= leaf_size { return }
  halve_both(edit points[..middle], edit points[middle..], point => point)
  divide_plainly(edit points[..middle], leaf_size)
  divide_plainly(edit points[middle..], leaf_size)
}

fn leaves_of(points: [Point], leaf_size: LeafSize) -> List<List<Point>> {
  if points.size <= leaf_size { return [points.sorted()] }
  middle = points.size / 2
  leaves_of(points[..middle], leaf_size) + leaves_of(points[middle..], leaf_size)
}

fn expect_same_leaves(take points: List<Point>) {
  var fast = copy points
  put_in_order(edit fast, 64, point => point)
  halve(edit points, point => point)
  divide_plainly(edit points, 64)
  expect leaves_of(fast, 64) == leaves_of(points, 64)
}

fn scattered(size: Size, width: Int, height: Int, edit rng: random.Rng) -> List<Point> {
  Set.of(List.filled_by(size, _ => Point(rng.below(width), rng.below(height)))).keys()
}

test "the leaves are the exact algorithm's, whether points are sparse or line up" (seed: Int) {
  var rng = random.new(seed)
  for (width, height) in [(1, 2000), (2000, 1), (24, 24), (100, 100), (1 << 20, 1 << 62)] {
    expect_same_leaves(scattered(rng.between(130, 700), width, height, edit rng))
  }
}

test "the leaves are the same when the work is shared among cores" {
  set_time_limit(120s)
  var rng = random.new(1)
  expect_same_leaves(scattered(2 * least_shared + 99, 1_000_000, 1_000_000, edit rng))
}

test "the median is found when the sample misleads" {
  xs = List.filled_by(1600, i => F32(if i % 16 == 0 { i } else { 2000 + i }))
  expect median(xs) == xs.sorted()[800]
}

test "an ordinary group is cut without the exact algorithm" {
  var rng = random.new(each(0..10))
  var points = scattered(2000, 1_000_000, 1_000_000, edit rng)
  var xs = List.filled(points.size, F32(0)), ys = List.filled(points.size, F32(0))
  measure(points, edit xs, edit ys, point => point)
  halve_by_column(edit xs, edit ys, edit points, point => point)
  expect cut_quickly(edit xs, edit ys, edit points, point => point)
}
