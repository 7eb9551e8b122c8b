// Shares out a tree's items among the two sides of a line and the line itself, in one walk.

import ../geometry/line { Line, Side }
import ./group { Group }
import ./search { Work }

// A value for each side of a line.
pub data BySide<V: Owned> { below: V, on: V, above: V }

pub fn BySide.at(self, side: Side) -> edit V {
  match side {
    :below => @below
    :on => @on
    :above => @above
  }
}

// Adds each of the group's items to its side's count, and passes their totals to `accept`.
pub fn share_out<T: Owned + Copy>(
  group: Group<T>,
  line: Line,
  edit counts: BySide<Int>,
  edit work: Work,
  accept: fn(Side, T),
) {
  lowest_side = line.side(group.hull.lowest(line))
  if line.side(group.hull.highest(line)) == lowest_side {
    work.accepted_groups += 1
    counts.at(lowest_side) += group.count
    accept(lowest_side, group.total)
    return
  }

  work.opened_groups += 1
  match group.parts {
    :halves(first, second) => {
      first.hull.prefetch()
      second.hull.prefetch()
      share_out(first, line, edit counts, edit work, accept)
      share_out(second, line, edit counts, edit work, accept)
    }
    :sites(sites) => {
      work.tested_points += sites.size
      for site in sites {
        side = line.side(site.point)
        counts.at(side) += site.count
        accept(side, site.total)
      }
    }
  }
}
