// Shares out a tree's items among the two sides of a line and the line itself, in one walk.

import ../geometry/line { Line, Point, Side }
import ../tree/sites { Site }
import ../tree/work { Work }
import ./group { Group, points_in }
import ./site { item_points }

// A value for each side of a line.
pub data BySide<V: Owned> { below: V, on: V, above: V }

pub fn BySide.at(self, side: Side) -> edit V {
  match side {
    :below => @below
    :on => @on
    :above => @above
  }
}

// Adds each of the group's items to its side's count, and passes their totals to `accept`.
pub fn share_out<T: Owned + Copy>(
  group: Group<T>,
  line: Line,
  edit counts: BySide<Int>,
  edit work: Work,
  accept: fn(Side, T),
) {
  claim has_added(counts, old counts, points_in(group.parts), line)

  // A group isn't opened if its items are all below the line, all on it or all above it.
  claim if work.opened_groups != old work.opened_groups {
    any p in points_in(group.parts) {
      any q in points_in(group.parts) { line.side(p) != line.side(q) }
    }
  }

  lowest_side = line.side(group.hull.lowest(line))
  if line.side(group.hull.highest(line)) == lowest_side {
    work.accepted_groups += 1
    counts.at(lowest_side) += group.count
    accept(lowest_side, group.total)
    return
  }

  work.opened_groups += 1
  match group.parts {
    :halves(first, second) => {
      first.hull.prefetch()
      second.hull.prefetch()
      share_out(first, line, edit counts, edit work, accept)
      share_out(second, line, edit counts, edit work, accept)
    }
    :sites(sites) => share_out_sites(sites, line, edit counts, edit work, accept)
  }
}

fn share_out_sites<T: Owned + Copy>(
  sites: [Site<T>],
  line: Line,
  edit counts: BySide<Int>,
  edit work: Work,
  accept: fn(Side, T),
) {
  claim has_added(counts, old counts, item_points(sites), line)

  work.tested_points += sites.size
  for at, site in sites {
    invariant has_added(counts, old counts, item_points(sites[..at]), line)

    side = line.side(site.point)
    counts.at(side) += site.count
    accept(side, site.total)
  }
}

spec fn has_added(after: BySide<Int>, before: BySide<Int>, points: [Point], line: Line) -> Bool {
  after.below == before.below + points.count(point => line.height(point) < 0)
    and after.on == before.on + points.count(point => line.height(point) == 0)
    and after.above == before.above + points.count(point => line.height(point) > 0)
}
