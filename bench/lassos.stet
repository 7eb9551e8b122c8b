// Times lassos and selections on the plot of clusters.stet, from their points to their totals.
// It panics if one disagrees with a full scan, and fails if a kind typically takes over 5 ms. Its
// argument is the number of points, which is a million if it's left out.

import math { tau }
import random

import slant { Answer, Border, Index, Item, Lasso, Point, Selection }

import ./arguments { requested_points }
import ./clusters { cluster_point, scatter }
import ./report { Report, Samples }

// A mouse reports whole pixels, so its path has steps and repeats, and doubles back.
table Drawing | lassos: Size | points: Size | pixel: Int {
  smooth      | 1            | 1000         | 1
  by_mouse    | 1            | 1000         | 1000
  ten_lassos  | 10           | 100          | 1
}

const query_count = 200
const scan_count = 1
const time_limit = 5ms

fn add(a: Int, b: Int) -> Int { a + b }

// Three lobes around a point in the clusters, drawn by an unsteady hand.
fn lobes(drawing: Drawing, edit rng: random.Rng) -> List<Point> {
  (center, size, tilt) = (cluster_point(edit rng), 30e3 + 150e3 * rng.float(), tau * rng.float())
  List.filled_by(drawing.points, i => {
    angle = tau * F64(i) / F64(drawing.points)
    radius = size * (1.0 + 0.4 * (3.0 * angle + tilt).cos() + 0.02 * rng.float())
    x = center.x + (radius * angle.cos()).to_int_clamped()
    y = center.y + (radius * angle.sin()).to_int_clamped()
    Point(x.round_up(drawing.pixel), y.round_up(drawing.pixel))
  })
}

// Every third lasso is cut, and the others are added.
fn selection_of(paths: [List<Point>], border: Border) -> Selection {
  var selection = Selection.new(:lasso(Lasso.new(paths[0], border)))
  for at in 1..paths.size {
    lasso = Lasso.new(paths[at], border)
    selection = if at % 3 == 2 {
      selection.cut(:lasso(lasso))
    } else {
      selection.add(:lasso(lasso))
    }
  }

  selection
}

fn matches_scan(answer: Answer<Int>, selection: Selection, items: [Item<Int>]) -> Bool {
  found = items.filter(item => selection.has(item.point))
  answer.count == found.size and (answer.total else 0) == found.sum(item => item.value)
}

fn time_drawings(
  drawing: Drawing,
  index: Index<Int>,
  items: [Item<Int>],
  edit rng: random.Rng,
) -> Samples {
  var samples = Samples {}
  for number in 0..query_count {
    (paths, border) =
      (List.filled_by(drawing.lassos, _ => lobes(drawing, edit rng)), Border.all[number % 2])
    (selection, answer) = samples.time(() => {
      drawn = selection_of(paths, border)
      found = index.total_selection(drawn)
      (drawn, found)
    })

    samples.opened_groups += answer.work.opened_groups
    if number < scan_count and not matches_scan(answer, selection, items) {
      panic("the index disagrees with a scan")
    }
  }

  samples
}

fn main() -> u8 {
  size = requested_points(1_000_000) else return 2
  var rng = random.new(1)
  items = scatter(size, edit rng)
  index = Index<Int>.new(items, add)
  var report = Report.new()
  for drawing in Drawing.all {
    report.add_typical(drawing.name, time_limit, time_drawings(drawing, index, items, edit rng))
  }

  report.exit_code()
}
