// Judges groups, or a leaf's sites, against a region or a split. Floats decide what they can, which
// is right if the margins hold, and exact tests decide the rest.

part proofs/region_judging

import masks { bitmask_x64, clear_first_set_bit, first_set_bit }

import ../geometry/frame { Frame }
import ../geometry/line { Point, Side }
import ../geometry/margins { margins_hold, reach_for, ruler_for, sides_for, tells_reach }
import ../geometry/placement { all_allow, allows }
import ../geometry/proofs/estimates { are_right_sides, tells_side, tells_sides }
import ../geometry/proofs/narrowing {
  corner_of, drop_idle_edges, ends_are_on_line, far_edge_is_idle, has_means_all_allow, is_idle,
  is_narrowed, line_of, part_is_narrowed, touches,
}
import ../geometry/sketch { Edges, Sides, Sketch }
import ../geometry/verdict { Verdict, side_for }
import ./layout { halves_part_group }
import ./proofs/plan { Plan, halves_make_whole }
import ./query { Query, are_floats_of, edges_decide }
import ./tree { Tree, group_is_described }

// A group that one edge crosses, which is the usual case.
pub data Visit { group: Size, edge: Size }

// How one half of a group lies against an edge's line.
inline fn half_sides(tree: Tree, query: Query, parent: Int, half: Int, edge: Int) -> Sides {
  proved require 0 <= parent < tree.forks.size and 0 <= half < 2 and 0 <= edge < query.lines.size

  spec line = line_of(query.region, edge)
  claim result == sides_for(tree.forks[parent].sketches[half], tree.forks[parent].frame, line)
  claim result.above <= 0xffff and result.below <= 0xffff
  claim not margins_hold() or are_right_sides(result, line, tree.plan.around(2 * parent + half))

  fork = tree.forks[parent]
  proof ruler_is_for_line(query, fork.frame, edge)
  fork.sketches[half].sides(fork.frame.ruler(query.lines[edge]))
}

// Each has a bit for some halves of a batch of groups, and each half is in just one.
pub data Verdicts { above: u64, below: u64, crossed: u64, unsure: u64 }

// Judges the halves of up to 32 groups.
pub inline fn judge_halves(tree: Tree, query: Query, batch: [Visit]) -> Verdicts {
  require 0 < batch.size <= 32
  proved require every visit in batch {
    1 <= visit.group < tree.forks.size and visit.edge < query.lines.size
  }

  proved require every visit in batch { is_crossed(tree.plan, query, visit.group, [visit.edge]) }

  claim every k in 0..64 {
    Int(has_bit(result.above, k))
        + Int(has_bit(result.below, k))
        + Int(has_bit(result.crossed, k))
        + Int(has_bit(result.unsure, k))
      == Int(k < 2 * batch.size)
  }

  claim every k in 0..2 * batch.size {
    spec half = half_of(batch, k)
    is_due(tree.plan, query, half.group, [half.edge])
      and (not has_bit(result.above, k) or is_whole(tree.plan, query, half.group, :above))
      and (not has_bit(result.below, k) or is_whole(tree.plan, query, half.group, :below))
      and (not has_bit(result.crossed, k) or is_crossed(tree.plan, query, half.group, [half.edge]))
  }

  var above = [u16(0); 64], below = [u16(0); 64]
  for i, visit in batch {
    invariant every k in 0..2 * i {
      is_judged(tree.plan, query, half_of(batch, k), Sides { above: above[k], below: below[k] })
    }

    first = half_sides(tree, query, visit.group, 0, visit.edge)
    second = half_sides(tree, query, visit.group, 1, visit.edge)
    proof {
      halves_are_due(tree.plan, query, visit.group, [visit.edge])
      one_edge_judges(tree.plan, query, half_of(batch, 2 * i), first)

      // The same goes for the second half.
      one_edge_judges(tree.plan, query, half_of(batch, 2 * i + 1), second)
    }

    (above[2 * i], below[2 * i]) = (u16(first.above), u16(first.below))
    (above[2 * i + 1], below[2 * i + 1]) = (u16(second.above), u16(second.below))
  }

  Verdicts.of(
    low_bits(2 * batch.size),
    bitmask_x64(k => above[k] == 0xffff),
    bitmask_x64(k => below[k] == 0xffff),
    bitmask_x64(k => min(above[k], below[k]) != 0),
  )
}

inline fn Verdicts.of(halves: u64, above: u64, below: u64, crossed: u64) -> Verdicts {
  claim every k in 0..64 {
    spec (is_half, is_above, is_below) = (has_bit(halves, k), has_bit(above, k), has_bit(below, k))
    has_bit(result.above, k) == (is_half and is_above)
      and has_bit(result.below, k) == (is_half and is_below and not is_above)
      and has_bit(result.crossed, k)
        == (is_half and has_bit(crossed, k) and not is_above and not is_below)
      and has_bit(result.unsure, k)
        == (is_half and not has_bit(crossed, k) and not is_above and not is_below)
  }

  rest = halves & ~(above | below)
  Verdicts {
    above: halves & above,
    below: halves & below & ~above,
    crossed: rest & crossed,
    unsure: rest & ~crossed,
  }
}

pub inline fn low_bits(count: Int) -> u64 {
  require 0 < count <= 64

  claim every k in 0..64 { has_bit(result, k) == (k < count) }

  u64.max_value() >> (64 - count)
}

// Each visit's first half has an even bit, and its second has the next.
pub inline fn half_of(batch: [Visit], bit: Int) -> Visit {
  require 0 <= bit < 2 * batch.size
  require batch[bit >> 1].group < 1 << 48

  visit = batch[bit >> 1]
  Visit { ..visit, group: 2 * visit.group + (bit & 1) }
}

// What some edges have shown about a hull. `kept` is the number that may reach it.
pub data Evidence { kept: Size = 0, is_met: Bool = false, corners_outside: u64 = 0 }

// Tests both halves of a group against some of a polygon's edges, and lists those that may reach
// each.
pub inline fn weigh_halves(
  tree: Tree,
  query: Query,
  parent: Int,
  edges: [Int],
  edit first_kept: [Int],
  edit second_kept: [Int],
) -> (Evidence, Evidence) {
  proved require 0 <= parent < tree.forks.size and query.has_edges(edges) and query.lines.size > 1
  proved require first_kept.size >= edges.size and second_kept.size >= edges.size

  claim result.0.is_about(tree.plan.around(2 * parent), query, edges, first_kept)
  claim result.1.is_about(tree.plan.around(2 * parent + 1), query, edges, second_kept)

  fork = tree.forks[parent]
  (first_sides, second_sides) = (fork.sketches[0].edges(), fork.sketches[1].edges())
  var first = Evidence {}, second = Evidence {}
  for at, edge in edges {
    one = estimate_edge(tree, query, parent, 0, edge, first_sides)
    other = estimate_edge(tree, query, parent, 1, edge, second_sides)
    first.add(
      edge,
      one,
      edit first_kept,
      proof_only(Trial { points: tree.plan.around(2 * parent), edges: edges[..at] }),
      query,
    )
    second.add(
      edge,
      other,
      edit second_kept,
      proof_only(Trial { points: tree.plan.around(2 * parent + 1), edges: edges[..at] }),
      query,
    )
  }

  (first, second)
}

// How an edge lies against a hull. If it's neither missed nor met, it's too close to call.
data EdgeEstimate { is_missed: Bool, is_met: Bool, corners_outside: u64 }

inline fn estimate_edge(
  tree: Tree,
  query: Query,
  parent: Int,
  half: Int,
  edge: Int,
  outline: Edges,
) -> EdgeEstimate {
  proved require 0 <= parent < tree.forks.size
    and 0 <= half < 2
    and 0 <= edge < query.lines.size
    and query.lines.size > 1
  proved require identical(outline, tree.forks[parent].sketches[half].edges())

  claim result.is_right(tree.plan.around(2 * parent + half), query, edge)

  sides = half_sides(tree, query, parent, half, edge)
  reach =
    outline.reach(tree.forks[parent].frame.segment(query.corners[edge], query.corners[edge + 1]))
  proof reach_is_for_edge(query, tree.forks[parent].sketches[half], tree.forks[parent].frame, edge)
  proof if margins_hold() { reach_is_right(tree, query, 2 * parent + half, edge) }
  EdgeEstimate {
    is_missed: sides.is_above() | sides.is_below() | (sides.is_crossed() & reach.is_missed),
    is_met: sides.is_crossed() & reach.is_met,
    corners_outside: sides.below,
  }
}

inline fn Evidence.add(
  edit self,
  edge: Int,
  estimate: EdgeEstimate,
  edit kept_edges: [Int],
  trial: ProofOnly<Trial>,
  query: Query,
) {
  proved require @is_about(trial.points, query, trial.edges, kept_edges)
    and trial.edges.size < kept_edges.size
  proved require 0 <= edge < query.lines.size and estimate.is_right(trial.points, query, edge)

  claim @is_about(trial.points, query, trial.edges + [edge], kept_edges)

  kept_edges[@kept] = edge
  @kept += Int(not estimate.is_missed)
  @is_met |= estimate.is_met
  @corners_outside |= estimate.corners_outside
}

// What the evidence shows, given the edges that it kept. It's none if that's too close to call.
pub inline fn Evidence.verdict(self, kept_edges: [Int]) -> Verdict<[Int]>? {
  proved require @kept <= kept_edges.size

  if @kept == 0 { return :whole(side_for(@corners_outside == 0)) }
  if @is_met { :crossed(kept_edges[..@kept]) } else { none }
}

// Judges one group by itself, given the edges that may cross it.
pub simd fn judge_group(tree: Tree, query: Query, group: Int, edges: [Int]) -> Verdict<List<Int>> {
  proved require tree.has_group(group)
    and query.has_edges(edges)
    and is_due(tree.plan, query, group, edges)

  claim is_right_verdict(result, tree.plan, query, group)

  if edges is [edge] {
    sides = half_sides(tree, query, group / 2, group % 2, edge)
    proof one_edge_judges(tree.plan, query, Visit { group, edge }, sides)
    if sides.is_above() { return :whole(:above) }
    if sides.is_below() { return :whole(:below) }
    if sides.is_crossed() { return :crossed([edge]) }
  } else {
    var room = List.filled(2 * edges.size, 0)
    both =
      weigh_halves(tree, query, group / 2, edges, edit room[..edges.size], edit room[edges.size..])
    (found, kept) = if group % 2 == 0 {
      (both.0, room[..edges.size])
    } else {
      (both.1, room[edges.size..])
    }

    proof evidence_judges(tree.plan, query, group, edges, found, kept)
    match found.verdict(kept) {
      some(:whole(side)) => return :whole(side)
      some(:crossed(crossing)) => return :crossed(crossing)
      none => {}
    }
  }

  judge_exactly(tree, query, group, edges)
}

// The same, for a group that floats leave too close to call.
pub inline fn judge_exactly(
  tree: Tree,
  query: Query,
  group: Int,
  edges: [Int],
) -> Verdict<List<Int>> {
  proved require tree.has_group(group)
    and query.has_edges(edges)
    and is_due(tree.plan, query, group, edges)

  claim is_right_verdict(result, tree.plan, query, group)

  query.judge(tree.hull_of(group).get(), edges, proof_only(tree.plan.around(group)))
}

// Returns a bit for each of a leaf's sites that's above, and for each that's on.
pub inline fn judge_sites(
  tree: Tree,
  query: Query,
  group: Int,
  edges: [Int],
  all: u64,
) -> (u64, u64) {
  spec points = tree.plan.points_in(group)
  proved require tree.has_leaf(group) and query.has_edges(edges)
  proved require every k in 0..64 { has_bit(all, k) == (k < points.size) }

  claim every k in 0..64 {
    has_bit(all, k) or not (has_bit(result.0, k) or has_bit(result.1, k))
  }

  claim not margins_hold() or every k in 0..64 {
    k >= points.size
      or is_sorted_out(query, edges, points[k], has_bit(result.0, k), has_bit(result.1, k))
  }

  var above = all, below = u64(0)
  for at, edge in edges {
    invariant not margins_hold() or every k in 0..64 {
      k >= points.size
        or ((not has_bit(above, k)
            or every i in 0..at { line_of(query.region, edges[i]).height(points[k]) > 0 })
          and (not has_bit(below, k)
            or any i in 0..at { line_of(query.region, edges[i]).height(points[k]) < 0 }))
    }

    sides = tree.site_sides(group, query.lines[edge], proof_only(line_of(query.region, edge)))
    above &= sides.above
    below |= sides.below & all
  }

  unsure = all & ~(above | below)

  prove not margins_hold() or every k in 0..64 {
    k >= points.size
      or has_bit(unsure, k)
      or is_sorted_out(query, edges, points[k], has_bit(above, k), false)
  }

  if unsure == 0 { (above, 0) } else { sort_out(tree, query, group, edges, above, unsure) }
}

// Tests the sites that were too close to call, and returns all that are above and that are on.
fn sort_out(
  tree: Tree,
  query: Query,
  group: Int,
  edges: [Int],
  surely_above: u64,
  unsure: u64,
) -> (u64, u64) {
  spec points = tree.plan.points_in(group)
  proved require tree.has_leaf(group) and query.has_edges(edges)
  proved require every k in 0..64 {
    not has_bit(unsure, k) or (k < points.size and not has_bit(surely_above, k))
  }

  claim every k in 0..64 {
    if has_bit(unsure, k) {
      is_sorted_out(query, edges, points[k], has_bit(result.0, k), has_bit(result.1, k))
    } else {
      has_bit(result.0, k) == has_bit(surely_above, k) and not has_bit(result.1, k)
    }
  }

  tree.prefetch_points(group)
  var above = surely_above, on = u64(0), rest = unsure
  while rest != 0 {
    invariant every k in 0..64 { has_bit(unsure, k) or not has_bit(rest, k) }
    invariant every k in 0..64 {
      if has_bit(unsure, k) and not has_bit(rest, k) {
        is_sorted_out(query, edges, points[k], has_bit(above, k), has_bit(on, k))
      } else {
        has_bit(above, k) == has_bit(surely_above, k) and not has_bit(on, k)
      }
    }

    site = first_set_bit(rest)
    side = side_among(query, edges, tree.point(group, site))
    above |= if side is :above { u64(1) <<% site } else { 0 }
    on |= if side is :on { u64(1) <<% site } else { 0 }
    rest = clear_first_set_bit(rest)
  }

  (above, on)
}

inline fn side_among(query: Query, edges: [Int], point: Point) -> Side {
  proved require query.has_edges(edges)

  claim is_sorted_out(query, edges, point, result is :above, result is :on)

  if edges is [edge] { return query.side(edge, point) }
  if edges.all(edge => query.side(edge, point) is :above) { :above } else { :below }
}

// Whether a group can be judged by these edges. An empty half stands for its parent, which was
// opened.
pub spec fn is_due(plan: Plan, query: Query, group: Int, edges: [Int]) -> Bool {
  opaque

  not margins_hold()
    or (is_narrowed(query.region, edges, plan.around(group))
      and (plan.layout.size(group) > 0 or query.cuts(plan.around(group))))
}

// Whether a group may be opened, and tested against just these edges.
pub spec fn is_crossed(plan: Plan, query: Query, group: Int, edges: [Int]) -> Bool {
  opaque

  not margins_hold()
    or (is_narrowed(query.region, edges, plan.around(group)) and query.cuts(plan.around(group)))
}

// Whether a group can be taken or left whole. One that's empty has no total, so it can't be taken.
pub spec fn is_whole(plan: Plan, query: Query, group: Int, side: Side) -> Bool {
  opaque

  not margins_hold()
    or (query.puts_all(plan.around(group), side)
      and (plan.layout.size(group) > 0 or (side is :below and not query.is_split)))
}

pub spec fn is_right_verdict(
  verdict: Verdict<List<Int>>,
  plan: Plan,
  query: Query,
  group: Int,
) -> Bool {
  match verdict {
    :whole(side) => is_whole(plan, query, group, side)
    :crossed(kept) => query.has_edges(kept) and is_crossed(plan, query, group, kept)
  }
}

pub spec fn is_sorted_out(
  query: Query,
  edges: [Int],
  point: Point,
  is_above: Bool,
  is_on: Bool,
) -> Bool {
  if query.is_split {
    return is_above == (query.side_of(point) is :above) and is_on == (query.side_of(point) is :on)
  }

  is_above == all_allow(query.region, edges, point) and not is_on
}
