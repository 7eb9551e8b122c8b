// On a small grid, generated points often repeat, line up or lie on a border.
type Small = Int where -5 <= it <= 5

fn add(a: Int, b: Int) -> Int { a + b }
fn joined(take a: List<Int>, b: List<Int>) -> List<Int> { a + b }

// Each value is a list of its item's position, so a total shows which items it took and how often.
fn numbered(points: [Point], leaf_size: LeafSize) -> Index<List<Int>> {
  items = List.filled_by(points.size, i => Item<List<Int>> { point: points[i], value: [i] })
  Index.with_leaf_size(items, joined, leaf_size)
}

fn points_of(pairs: [(Small, Small)]) -> List<Point> { pairs.map(((x, y)) => Point(x, y)) }

fn expect_scan(points: [Point], count: Int, total: List<Int>?, is_wanted: fn(Point) -> Bool) {
  wanted = List.filled_by(points.size, i => i).filter(i => is_wanted(points[i]))
  expect count == wanted.size
  expect total.map(found => found.sorted()) == if wanted.is_empty() { none } else { some(wanted) }
}

fn expect_matches_scan(points: [Point], region: Region, is_wanted: fn(Point) -> Bool) {
  for leaf_size in [1, 3, usual_leaf_size] {
    index = numbered(points, leaf_size)
    answer = index.total(region)
    expect index.size() == points.size
    expect_scan(points, answer.count, answer.total, is_wanted)
    expect index.count(region) == Count { count: answer.count, work: answer.work }
  }
}

test "a border's points are counted only if it's closed" {
  values = [(Point(1, 2), 1), (Point(2, 2), 10), (Point(3, 2), 100)]
  index = Index<Int>.new(values.map(((point, value)) => Item { point, value }), add)
  diagonal = Line.through(Point(0, 0), Point(1, 1))
  expect index.total(Region.above(diagonal, :open)).total == 1
  expect index.total(Region.above(diagonal, :closed)).total == 11
  expect index.total(Region.below(diagonal, :open)).total == 100
  expect index.total(Region.below(diagonal, :closed)).total == 110
}

test "an empty index has no total, and does no work" {
  answer = Index<Int>.new([], add).total(Region.above(Line { a: 1, b: 1, c: 0 }, :closed))
  expect answer == Answer { count: 0, total: none, work: Work {} }
}

test "half-planes match a scan" (
  pairs: List<(Small, Small)>,
  a: Small,
  b: Small,
  c: Small,
  border: Border,
) {
  (points, line) = (points_of(pairs), Line { a, b, c })
  slack = if border is :closed { 1 } else { 0 }
  expect_matches_scan(points, Region.above(line, border), p => a * p.x + b * p.y > c - slack)
  expect_matches_scan(points, Region.below(line, border), p => a * p.x + b * p.y < c + slack)
}

test "the two sides of a line and the line itself have every item once" (
  pairs: List<(Small, Small)>,
  a: Small,
  b: Small,
  c: Small,
) {
  points = points_of(pairs)
  for leaf_size in [1, 3, usual_leaf_size] {
    Split { below, on, above, .. } = numbered(points, leaf_size).split(Line { a, b, c })
    expect_scan(points, below.count, below.total, p => a * p.x + b * p.y < c)
    expect_scan(points, on.count, on.total, p => a * p.x + b * p.y == c)
    expect_scan(points, above.count, above.total, p => a * p.x + b * p.y > c)
  }
}

test "a group that lies along the line is taken whole" {
  row = numbered(List.filled_by(100, i => Point(3 * i, 2 * i)), usual_leaf_size)
  sides = row.split(Line.through(Point(0, 0), Point(3, 2)))
  expect sides.on.count == 100 and sides.work == Work { accepted_groups: 1 }
}
