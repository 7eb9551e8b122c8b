// Times long lassos that are traced along a million points, which lie on one line or on a few, at
// several slants. It panics if an answer is wrong, and fails if a lasso takes over half a second.

import random

import slant { Answer, Border, Index, Item, Lasso, Point, Region, Selection }

import ./report { Report }

// Each takes the x axis to a line, by a map that moves no point across a border.
table Slant | along: (Int, Int)      | across: (Int, Int) | origin: Int {
  level     | (1, 0)                 | (0, 1)             | 0
  upright   | (0, 1)                 | (1, 0)             | 0
  falling   | (3, -2)                | (-1, 1)            | 7
  far       | (1_000_003, 1_000_002) | (1, 1)             | 1 << 61
}

const item_count = 1_000_000
const time_limit = 500ms

fn add(a: Int, b: Int) -> Int { a + b }

fn Slant.at(self, x: Int, y: Int) -> Point {
  Point(@origin + x * @along.0 + y * @across.0, x * @along.1 + y * @across.1 - @origin)
}

// A path's points are `step` apart along the line, at these heights. It comes back far above.
fn path_of(slant: Slant, step: Int, heights: [Int]) -> List<Point> {
  List.filled_by(heights.size, j => slant.at(step * j, heights[j]))
    + [slant.at(step * (heights.size - 1), 1000), slant.at(0, 1000)]
}

fn check(answer: Answer<Int>, count: Int) {
  if answer.count != count or (answer.total else 0) != count { panic("the answer is wrong") }
}

// Counts the items that are above the path, or on it if it's closed.
fn scan(rows: Int, step: Int, heights: [Int], border: Border) -> Int {
  var count = 0
  end = step * (heights.size - 1)
  for x in 0..=end {
    (j, past) = (x / step, x % step)
    under = heights[j] * (step - past) + if past > 0 { heights[j + 1] * past } else { 0 }
    y = -(x % rows) * step
    count += Int(if border is :closed { y >= under } else { y > under and 0 < x < end })
  }

  count
}

// The items are at each x, on the axis or in a few rows just below it.
data Plot { slant: Slant, rows: Int, index: Index<Int> }

fn Plot.new(slant: Slant, rows: Int) -> Plot {
  items = List.filled_by(item_count, x => Item { point: slant.at(x, -(x % rows)), value: 1 })
  Plot { slant, rows, index: Index<Int>.new(items, add) }
}

fn Plot.time(self, edit report: Report, kind: Str, step: Int, heights: [Int]) {
  path = path_of(@slant, step, heights)
  around = Selection.new(:region(Region.hull_of(path, :closed)))
  for border in Border.all {
    (lasso, count) = (Lasso.new(path, border), scan(@rows, step, heights, border))
    name = "{@slant}, {@rows.with_noun("row", "rows")}, {kind}, {border}"
    check(report.time(name, time_limit, () => @index.total_lasso(lasso)), count)

    kept = (copy around).keep(:lasso(lasso))
    check(report.time("{name}, kept", time_limit, () => @index.total_selection(kept)), count)
  }
}

// A hand that traces the line, and strays from it seldom or often, to one side or to both.
fn random_heights(edit rng: random.Rng) -> List<Int> {
  (odds, lowest) = (1 << rng.below(8), -rng.below(2))
  List.filled_by(50_000, _ => if rng.below(odds) == 0 { rng.between(lowest, 1) } else { 0 })
}

fn main() -> u8 {
  var report = Report.new(), rng = random.new(1)
  side = List.filled(50_000, 0)
  touches = List.filled_by(199_998, j => if j % 100 == 0 { 0 } else { 10 + j % 2 })
  if scan(1, 20, side, :closed) != 999_981 or scan(1, 5, touches, :closed) != 2000 {
    panic("the scan is wrong")
  }

  for slant in Slant.all {
    for rows in [1, 3] {
      plot = Plot(slant, rows)
      plot.time(edit report, "a side", 20, side)
      plot.time(edit report, "touches", 5, touches)
      for _ in 0..4 {
        plot.time(edit report, "by hand", 20, random_heights(edit rng))
      }
    }
  }

  report.exit_code()
}
