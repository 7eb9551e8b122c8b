// Why a verdict follows from the estimates.

part of region_judging

proof fn ruler_is_for_line(query: Query, frame: Frame, edge: Int) {
  require 0 <= edge < query.lines.size

  claim identical(frame.ruler(query.lines[edge]), ruler_for(frame, line_of(query.region, edge)))
}

proof fn reach_is_for_edge(query: Query, sketch: Sketch, frame: Frame, edge: Int) {
  require 0 <= edge < query.lines.size, query.lines.size > 1

  spec (from, to) = (corner_of(query.region, edge), corner_of(query.region, edge + 1))
  claim sketch.edges().reach(frame.segment(query.corners[edge], query.corners[edge + 1]))
    == reach_for(sketch, frame, from, to)

  unfold reach_for(sketch, frame, from, to)
}

proof fn reach_is_right(tree: Tree, query: Query, group: Int, edge: Int) {
  require margins_hold(), tree.has_group(group), 0 <= edge < query.lines.size, query.lines.size > 1

  spec (region, points, line) = (query.region, tree.plan.around(group), line_of(query.region, edge))
  spec (sketch, frame) = (tree.forks[group / 2].sketches[group % 2], tree.forks[group / 2].frame)
  spec reach = reach_for(sketch, frame, corner_of(region, edge), corner_of(region, edge + 1))
  claim if sides_for(sketch, frame, line).is_crossed() {
    if touches(region, edge, points) { not reach.is_missed } else { not reach.is_met }
  }

  claim if (every point in points { line.height(point) < 0 }) { not touches(region, edge, points) }

  group_is_described(tree, group)
  ends_are_on_line(region, edge)
  if every point in points { line.height(point) < 0 } { far_edge_is_idle(region, edge, points) }
}

pub proof fn halves_are_due(plan: Plan, query: Query, group: Int, edges: [Int]) {
  require 1 <= group < 1 << plan.layout.depth, is_crossed(plan, query, group, edges)

  claim is_due(plan, query, 2 * group, edges) and is_due(plan, query, 2 * group + 1, edges)

  halves_make_whole(plan, group)
  halves_part_group(plan.layout, group)
  if margins_hold() {
    part_is_narrowed(query.region, edges, plan.around(group), plan.around(2 * group))
  }
}

proof fn verdict_is_whole(plan: Plan, query: Query, group: Int, edges: [Int], side: Side) {
  require is_due(plan, query, group, edges),
    not margins_hold() or query.puts_all(plan.around(group), side)

  claim is_whole(plan, query, group, side)
}

spec fn is_judged(plan: Plan, query: Query, visit: Visit, sides: Sides) -> Bool {
  is_due(plan, query, visit.group, [visit.edge])
    and (not sides.is_above() or is_whole(plan, query, visit.group, :above))
    and (not sides.is_below() or is_whole(plan, query, visit.group, :below))
    and (not sides.is_crossed() or is_crossed(plan, query, visit.group, [visit.edge]))
}

proof fn one_edge_judges(plan: Plan, query: Query, visit: Visit, sides: Sides) {
  spec (points, edges) = (plan.around(visit.group), [visit.edge])

  require visit.edge < query.lines.size, is_due(plan, query, visit.group, edges)
  require not margins_hold() or are_right_sides(sides, line_of(query.region, visit.edge), points)

  claim is_judged(plan, query, visit, sides)

  prove every point: Point {
    all_allow(query.region, edges, point) == allows(query.region, visit.edge, point)
  }

  if sides.is_above() { verdict_is_whole(plan, query, visit.group, edges, :above) }
  if sides.is_below() { verdict_is_whole(plan, query, visit.group, edges, :below) }
}

// A hull's points, and the edges that it has been tested against.
spec data Trial { points: [Point], edges: [Int] }

spec fn EdgeEstimate.is_right(self, points: [Point], query: Query, edge: Int) -> Bool {
  region = query.region
  not margins_hold()
    or ((not @is_missed or is_idle(region, edge, points))
      and (not @is_met or (touches(region, edge, points) and @corners_outside != 0))
      and (@corners_outside == 0 or any point in points { not allows(region, edge, point) })
      and (not @is_missed
        or @corners_outside != 0
        or every point in points { allows(region, edge, point) }))
}

pub spec fn Evidence.is_about(
  self,
  points: [Point],
  query: Query,
  edges: [Int],
  kept_edges: [Int],
) -> Bool {
  @kept <= edges.size
    and @kept <= kept_edges.size
    and is_evidence(self, points, query, edges, kept_edges[..@kept])
}

spec fn is_evidence(
  found: Evidence,
  points: [Point],
  query: Query,
  edges: [Int],
  kept: [Int],
) -> Bool {
  opaque

  region = query.region
  (every edge in kept { 0 <= edge < query.lines.size })
    and (not margins_hold()
      or ((every edge in edges { kept.has(edge) or is_idle(region, edge, points) })
        and (not found.is_met
          or (found.corners_outside != 0
            and any edge in 0..query.lines.size { touches(region, edge, points) }))
        and (found.corners_outside == 0 or any point in points {
          any edge in 0..query.lines.size { not allows(region, edge, point) }
        })
        and (found.corners_outside != 0 or every edge in edges {
          kept.has(edge) or every point in points { allows(region, edge, point) }
        })))
}

// If no edge reaches a hull, it's wholly on one side of the border.
pub proof fn evidence_judges(
  plan: Plan,
  query: Query,
  group: Int,
  edges: [Int],
  found: Evidence,
  kept_edges: [Int],
) {
  spec (region, points) = (query.region, plan.around(group))

  require query.lines.size > 1, query.has_edges(edges), is_due(plan, query, group, edges)
  require found.is_about(points, query, edges, kept_edges)

  spec kept = kept_edges[..found.kept]
  claim found.kept == 0 or query.has_edges(kept)
  claim not found.is_met or is_crossed(plan, query, group, kept)
  claim found.kept > 0
    or is_whole(plan, query, group, if found.corners_outside == 0 { :above } else { :below })

  if margins_hold() and (found.is_met or any point in points { region.has(point) }) {
    drop_idle_edges(region, edges, kept, points)
    edges_decide(query, kept, points)
  }
}
