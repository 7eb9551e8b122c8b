// Times the top k on the plot of clusters.stet, for each k at every tilt. It panics if an answer
// disagrees with a full scan, and fails if some k typically takes over 5 ms. Its argument is the
// number of points, which is a million if it's left out.

import math { tau }
import random

import slant { Coefficient, Index, Item, Top }

import ./arguments { requested_points }
import ./clusters { scatter }

const tilt_count = 100
const time_limit = 5ms

fn add(a: Int, b: Int) -> Int { a + b }

// The first tilt is along an axis, where many items tie.
fn weights_at(tilt: Int) -> (Coefficient, Coefficient) {
  angle = tau * F64(tilt) / F64(tilt_count)
  ((1e6 * angle.cos()).to_int_clamped(), (1e6 * angle.sin()).to_int_clamped())
}

fn matches_scan(top: Top<Int>, a: Coefficient, b: Coefficient, k: Int, items: [Item<Int>]) -> Bool {
  taken = items.filter(item => a * item.point.x + b * item.point.y >= top.cutoff)
  higher = taken.count(item => a * item.point.x + b * item.point.y > top.cutoff)
  higher < min(k, items.size) <= taken.size
    and top.count == taken.size
    and top.total == taken.sum(item => item.value)
}

// Returns the median time.
fn time_tilts(k: Int, index: Index<Int>, items: [Item<Int>]) -> Duration {
  var times = List<Duration>(), opened = 0
  for tilt in 0..tilt_count {
    (a, b) = weights_at(tilt)
    start = Clock.monotonic()
    top = index.top(a, b, k) catch e { panic("{e}") }
    times.push(Clock.monotonic() - start)
    opened += top.work.opened_groups
    if tilt % 33 == 0 and not matches_scan(top, a, b, k, items) {
      panic("the index disagrees with a scan")
    }
  }

  times.sort()
  (median, most) = (times[tilt_count / 2], times[tilt_count - 1])
  Console.print("top {k}: {median}, at most {most}, {opened / tilt_count} groups opened")
  median
}

fn main() -> u8 {
  size = requested_points(1_000_000, least: 10) else return 2
  var rng = random.new(1)
  items = scatter(size, edit rng)
  index = Index<Int>.new(items, add)
  ks = [1, 500].list() + List.filled_by(9, i => size / 10 * (i + 1)) + [size - 1, size + 1]
  times = ks.map(k => time_tilts(k, index, items))
  if times.all(time => time < time_limit) { return 0 }
  Log.line("that's over {time_limit}")
  1
}
