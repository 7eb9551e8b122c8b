// What a tree is built from. Only claims use it.

import ../../geometry/line { Point }
import ../layout { Layout, halves_part_group }

// Each site's point and number of items, in the layout's order. A tree keeps its plan, and a
// page can't keep a borrow even for proofs, so these aren't slices.
pub spec data Plan { layout: Layout, points: List<Point>, counts: List<Int> }
  where points.size == layout.site_count and counts.size == layout.site_count

pub spec fn Plan.points_in(self, group: Int) -> [Point] {
  @points[@layout.start(group)..@layout.end(group)]
}

pub spec fn Plan.counts_in(self, group: Int) -> [Int] {
  @counts[@layout.start(group)..@layout.end(group)]
}

// The points that a group's hull is around. An empty first half is given its sibling's.
pub spec fn Plan.around(self, group: Int) -> [Point] {
  opaque

  claim if @layout.size(group) > 0 { result == @points_in(group) }

  @points_in(if @layout.size(group) > 0 { group } else { group + 1 })
}

pub proof fn halves_make_whole(plan: Plan, group: Int) {
  require group >= 1, plan.layout.size(group) > 0

  spec (first, second) = (2 * group, 2 * group + 1)
  claim plan.counts_in(group).sum() == plan.counts_in(first).sum() + plan.counts_in(second).sum()
  claim every point: Point {
    plan.around(group).has(point)
      == (plan.around(first).has(point) or plan.around(second).has(point))
  }

  claim plan.layout.size(first) > 0 or plan.around(first) == plan.around(group)
}
