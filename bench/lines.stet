// Times long lassos that touch a million points on one line, at several slants. It panics if an
// answer is wrong, and fails if a lasso takes over half a second.

import slant { Answer, Border, Index, Item, Lasso, Point, Region, Selection }

import ./report { Report }

// Each takes the x axis to a line, by a map that moves no point across a border.
table Slant | along: (Int, Int)      | across: (Int, Int) | origin: Int {
  level     | (1, 0)                 | (0, 1)             | 0
  upright   | (0, 1)                 | (1, 0)             | 0
  falling   | (3, -2)                | (-1, 1)            | 7
  far       | (1_000_003, 1_000_002) | (1, 1)             | 1 << 61
}

const item_count = 1_000_000
const time_limit = 500ms

fn add(a: Int, b: Int) -> Int { a + b }

fn Slant.at(self, x: Int, y: Int) -> Point {
  Point(@origin + x * @along.0 + y * @across.0, x * @along.1 + y * @across.1 - @origin)
}

// A path's points are `step` apart along the line, at these heights. It comes back far above.
fn path_of(slant: Slant, step: Int, heights: [Int]) -> List<Point> {
  List.filled_by(heights.size, j => slant.at(step * j, heights[j]))
    + [slant.at(step * (heights.size - 1), 1000), slant.at(0, 1000)]
}

fn check(answer: Answer<Int>, count: Int) {
  if answer.count != count or (answer.total else 0) != count { panic("the answer is wrong") }
}

// `touched` is how many items are on the path. No others are inside it.
fn time_path(edit report: Report, name: Str, index: Index<Int>, path: [Point], touched: Int) {
  around = Selection.new(:region(Region.hull_of(path, :closed)))
  for border in Border.all {
    (lasso, count) = (Lasso.new(path, border), if border is :closed { touched } else { 0 })
    check(report.time("{name}, {border}", time_limit, () => index.total_lasso(lasso)), count)

    selection = (copy around).keep(:lasso(lasso))
    check(
      report.time("{name}, {border}, kept", time_limit, () => index.total_selection(selection)),
      count,
    )
  }
}

fn main() -> u8 {
  var report = Report.new()
  side = List.filled(50_000, 0)
  touches = List.filled_by(199_998, j => if j % 100 == 0 { 0 } else { 10 + j % 2 })
  for slant in Slant.all {
    items = List.filled_by(item_count, x => Item { point: slant.at(x, 0), value: 1 })
    index = Index<Int>.new(items, add)
    time_path(edit report, "{slant}, a side", index, path_of(slant, 20, side), 999_981)
    time_path(edit report, "{slant}, touches", index, path_of(slant, 5, touches), 2000)
  }

  report.exit_code()
}
