// Times the top k on the plot of clusters.stet, for each k at every tilt. It panics if an answer
// disagrees with a full scan, and fails if some k typically takes over 5 ms. Its argument is the
// number of points, which is a million if it's left out.

import math { tau }
import random

import slant { Coefficient, Index, Item, Top }

import ./arguments { requested_points }
import ./clusters { scatter }
import ./report { Report, Samples }

const tilt_count = 100
const time_limit = 5ms

fn add(a: Int, b: Int) -> Int { a + b }

// The first tilt is along an axis, where many items tie.
fn weights_at(tilt: Int) -> (Coefficient, Coefficient) {
  angle = tau * F64(tilt) / F64(tilt_count)
  ((1e6 * angle.cos()).to_int_clamped(), (1e6 * angle.sin()).to_int_clamped())
}

fn matches_scan(top: Top<Int>, a: Coefficient, b: Coefficient, k: Int, items: [Item<Int>]) -> Bool {
  taken = items.filter(item => a * item.point.x + b * item.point.y >= top.cutoff)
  higher = taken.count(item => a * item.point.x + b * item.point.y > top.cutoff)
  higher < min(k, items.size) <= taken.size
    and top.count == taken.size
    and top.total == taken.sum(item => item.value)
}

fn time_tilts(k: Int, index: Index<Int>, items: [Item<Int>]) -> Samples {
  var samples = Samples {}
  for tilt in 0..tilt_count {
    (a, b) = weights_at(tilt)
    top = samples.time(() => index.top(a, b, k)) catch e { panic("{e}") }
    samples.opened_groups += top.work.opened_groups
    if tilt % 33 == 0 and not matches_scan(top, a, b, k, items) {
      panic("the index disagrees with a scan")
    }
  }

  samples
}

fn main() -> u8 {
  size = requested_points(1_000_000, least: 10) else return 2
  var rng = random.new(1)
  items = scatter(size, edit rng)
  index = Index<Int>.new(items, add)
  ks = [1, 500].list() + List.filled_by(9, i => size / 10 * (i + 1)) + [size - 1, size + 1]
  var report = Report.new()
  for k in ks {
    report.add_typical("top {k}", time_limit, time_tilts(k, index, items))
  }

  report.exit_code()
}
