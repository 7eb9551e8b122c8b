import ./line { Line }

type Small = Int where -4 <= it <= 4

// Whether no point of the first half is above the line, none of the second is below it, and those
// that are on it don't interleave.
fn is_halved_by(line: Line, points: [Point]) -> Bool {
  (front, back) = (points[..points.size / 2], points[points.size / 2..])
  front.all(p => line.side(p) is not :above)
    and back.all(q => line.side(q) is not :below)
    and front.all(p => back.all(q => line.side(p) != line.side(q) or p < q))
}

// Cuts the two sets, and then the halves of each, as an index does.
fn expect_cuts(edit first: [Point], edit second: [Point], guided_rounds: Size) {
  if first.is_empty() { return }
  before = (first.sorted(), second.sorted())
  halve_both(edit first, edit second, point => point, guided_rounds)
  expect (first.sorted(), second.sorted()) == before

  cut = joining(first[first.size / 2], second[second.size / 2])
  expect is_halved_by(cut, first) and is_halved_by(cut, second)

  (i, j) = (first.size / 2, second.size / 2)
  expect_cuts(edit first[..i], edit first[i..], guided_rounds)
  expect_cuts(edit second[..j], edit second[j..], guided_rounds)
}

fn expect_all_cuts(take points: List<Point>, guided_rounds: Size) {
  if points.is_empty() { return }
  halve(edit points, point => point)
  middle = points.size / 2
  expect is_halved_by(Line { a: 1, b: 0, c: points[middle].x }, points)
  expect_cuts(edit points[..middle], edit points[middle..], guided_rounds)
}

test "one line halves both sets, though many points line up" (pairs: Set<(Small, Small)>) {
  for guided_rounds in [0, 1, usual_guided_rounds] {
    expect_all_cuts(pairs.map(((x, y)) => Point(x, y)), guided_rounds)
  }
}

test "one line halves both sets, whatever the coordinates" (points: Set<Point>) {
  expect_all_cuts(points.keys(), usual_guided_rounds)
}

test "one line halves both sets of a grid, a row or a column" {
  width = each(1, 2, 17, 300)
  expect_all_cuts(List.filled_by(300, i => Point(i % width, i / width)), each(0, 8))
}
