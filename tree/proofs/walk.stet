// What a walk keeps true as it goes.

part of walk

// A weight for each site, to be added up on one side. A region's outside is never added up.
pub spec data Scale { side: Side, weights: [Int] }

pub spec fn Scale.applies(self, plan: Plan, query: Query) -> Bool {
  margins_hold()
    and @weights.size == plan.layout.site_count
    and (query.is_split or @side is not :below)
}

// The weight of each site that's on the scale's side, and 0 for the others.
pub spec fn query_weights(plan: Plan, query: Query, scale: Scale) -> [Int] {
  opaque

  claim result.size == plan.layout.site_count
  claim every site in 0..result.size {
    result[site]
      == if query.side_of(plan.points[site]) == scale.side {
        scale.weights.get(site) else 0
      } else {
        0
      }
  }

  range_list(0, plan.layout.site_count)
    .map(site => if query.side_of(plan.points[site]) == scale.side {
      scale.weights.get(site) else 0
    } else {
      0
    })
}

// What a full scan of a group would find.
pub spec fn query_scan(plan: Plan, query: Query, scale: Scale, group: Int) -> Int {
  opaque

  query_weights(plan, query, scale)[plan.layout.start(group)..plan.layout.end(group)].sum()
}

spec fn visits_scan(visits: [Visit], plan: Plan, query: Query, scale: Scale) -> Int {
  visits.sum(visit => query_scan(plan, query, scale, visit.group))
}

spec fn tangles_scan(tangles: [Tangle], plan: Plan, query: Query, scale: Scale) -> Int {
  tangles.sum(tangle => query_scan(plan, query, scale, tangle.group))
}

spec fn Level.mass(self, plan: Plan, query: Query, scale: Scale) -> Int {
  visits_scan(@visits, plan, query, scale) + tangles_scan(@tangles, plan, query, scale)
}

// What it has found so far.
pub spec fn Walk.weight(self, plan: Plan, scale: Scale) -> Int {
  match scale.side {
    :below => @below.weight(plan.layout, scale.weights)
    :on => @on.weight(plan.layout, scale.weights)
    :above => @above.weight(plan.layout, scale.weights)
  }
}

pub spec fn Walk.mass(self, plan: Plan, query: Query, scale: Scale) -> Int {
  opaque

  @weight(plan, scale) + @next.mass(plan, query, scale)
}

spec fn Walk.has_taken(self, before: Walk, plan: Plan, query: Query, groups: [Int]) -> Bool {
  every scale: Scale {
    if scale.applies(plan, query) {
      @mass(plan, query, scale)
        == before.mass(plan, query, scale)
          + if groups.size > 0 { query_scan(plan, query, scale, groups[0]) } else { 0 }
    }
  }
}

pub spec fn Walk.is_idle(self) -> Bool { @opened_groups == 0 and @next.size() == 0 }

spec fn is_at(group: Int, depth: Int) -> Bool {
  0 <= depth <= 48 and 1 << depth <= group < 2 << depth
}

spec fn is_waiting(group: Int, edges: [Int], depth: Int, tree: Tree, query: Query) -> Bool {
  is_at(group, depth) and query.has_edges(edges) and is_crossed(tree.plan, query, group, edges)
}

spec fn are_crossed(visits: [Visit], depth: Int, tree: Tree, query: Query) -> Bool {
  every visit in visits {
    is_at(visit.group, depth)
      and visit.edge < query.lines.size
      and is_crossed(tree.plan, query, visit.group, [visit.edge])
  }
}

spec fn Level.is_sound(self, tree: Tree, query: Query) -> Bool {
  are_crossed(@visits, @depth, tree, query) and every tangle in @tangles {
    tangle.start + 1 < tangle.end <= @edges.size
      and is_waiting(tangle.group, @edges[tangle.start..tangle.end], @depth, tree, query)
  }
}

pub spec fn Walk.has_found(self, tree: Tree) -> Bool {
  is_found(@below, tree.plan) and is_found(@on, tree.plan) and is_found(@above, tree.plan)
}

pub spec fn is_found(found: Catch, plan: Plan) -> Bool {
  found.fits(plan.layout) and (not margins_hold() or found.has_no_empty_group(plan.layout))
}

pub spec fn Walk.is_sound(self, tree: Tree, query: Query) -> Bool {
  @next.depth <= tree.depth and @holds_together(tree, query)
}

spec fn Walk.holds_together(self, tree: Tree, query: Query) -> Bool {
  opaque

  @has_found(tree) and @next.is_sound(tree, query)
}

proof fn levels_nest(depth: Int, last: Int) {
  require 0 <= depth <= last <= 48

  claim 1 << depth <= 1 << last
    and 1 << last <= 1 << 48
    and 2 << depth == 2 * (1 << depth)
    and 2 << last == 2 * (1 << last)
  claim depth == 0 or (2 << (depth - 1) == 1 << depth and 2 * (1 << (depth - 1)) == 1 << depth)
}

proof fn new_walk_is_sound(walk: Walk, tree: Tree, query: Query, edges: [Int]) {
  require walk == Walk {},
    edges.size == query.lines.size,
    every i in 0..edges.size { edges[i] == i }

  claim walk.is_sound(tree, query) and query.has_edges(edges) and is_due(tree.plan, query, 1, edges)
  claim every scale: Scale { walk.mass(tree.plan, query, scale) == 0 }

  all_edges_are_narrowed(query.region, edges, tree.plan.around(1))
}

// Sharing a walk.

spec fn dealt<T: Exact>(groups: [T], number: Int) -> [T] {
  claim every group in result {
    any each in groups { identical(each, group) }
  }

  last = groups.last() else return []
  dealt(groups[..groups.size - 1], number)
    + if (groups.size - 1) % part_count == number { [last] } else { [] }
}

proof fn all_are_dealt<T: Exact>(groups: [T], amount: fn(T) -> Int) {
  claim groups.sum(amount)
    == dealt(groups, 0).sum(amount)
      + dealt(groups, 1).sum(amount)
      + dealt(groups, 2).sum(amount)
      + dealt(groups, 3).sum(amount)

  if groups.size > 0 { all_are_dealt(groups[..groups.size - 1], amount) }
}

pub spec fn Walk.part_mass(self, number: Int, plan: Plan, query: Query, scale: Scale) -> Int {
  opaque

  visits_scan(dealt(@next.visits, part_count - 1 - number), plan, query, scale)
    + tangles_scan(dealt(@next.tangles, number), plan, query, scale)
    + if number == 0 { @weight(plan, scale) } else { 0 }
}

pub proof fn parts_make_whole(walk: Walk, plan: Plan, query: Query) {
  claim every scale: Scale {
    walk.mass(plan, query, scale)
      == walk.part_mass(0, plan, query, scale)
        + walk.part_mass(1, plan, query, scale)
        + walk.part_mass(2, plan, query, scale)
        + walk.part_mass(3, plan, query, scale)
  } by {
    all_are_dealt(walk.next.visits, visit => query_scan(plan, query, scale, visit.group))
    all_are_dealt(walk.next.tangles, tangle => query_scan(plan, query, scale, tangle.group))
  }
}

// Groups.

proof fn scan_of_halves(plan: Plan, query: Query, group: Int) {
  require group >= 1

  claim every scale: Scale {
    query_scan(plan, query, scale, group)
      == query_scan(plan, query, scale, 2 * group) + query_scan(plan, query, scale, 2 * group + 1)
  }
}

proof fn scan_of_whole_group(plan: Plan, query: Query, group: Int, side: Side) {
  require is_whole(plan, query, group, side)

  claim not margins_hold() or plan.layout.size(group) > 0 or (side is :below and not query.is_split)
  claim every scale: Scale {
    if scale.applies(plan, query) {
      query_scan(plan, query, scale, group)
        == if scale.side == side { group_weight(plan.layout, scale.weights, group) } else { 0 }
    }
  } by {
    (start, end) = (plan.layout.start(group), plan.layout.end(group))
    unfold query_scan(plan, query, scale, group)
    unfold group_weight(plan.layout, scale.weights, group)
    if scale.applies(plan, query) {
      prove every site in start..end { query.side_of(plan.points[site]) == side } by {
        prove plan.around(group)[site - start] == plan.points[site]
      }
    }
  }
}

spec fn groups_of(visits: [Visit]) -> [Int] { visits.map(visit => Int(visit.group)) }

proof fn scan_of_whole_groups(visits: [Visit], plan: Plan, query: Query, side: Side) {
  require every visit in visits { is_whole(plan, query, visit.group, side) }

  claim not margins_hold()
    or (side is :below and not query.is_split)
    or every visit in visits { plan.layout.size(visit.group) > 0 }
  claim every scale: Scale {
    if scale.applies(plan, query) {
      visits_scan(visits, plan, query, scale)
        == if scale.side == side {
          groups_of(visits).sum(group => group_weight(plan.layout, scale.weights, group))
        } else {
          0
        }
    }
  }

  if visits.last() is some(last) {
    scan_of_whole_groups(visits[..visits.size - 1], plan, query, side)
    scan_of_whole_group(plan, query, last.group, side)
  }
}

// Batches.

spec fn halves_of(batch: [Visit]) -> [Visit] {
  opaque

  claim result.size == 2 * batch.size
  claim every k in 0..result.size {
    batch[k / 2].group >= 1 << 48
      or result[k] == Visit { group: 2 * batch[k / 2].group + k % 2, edge: batch[k / 2].edge }
  }

  range_list(0, 2 * batch.size).map(k => Visit {
    group: 2 * min(batch[k / 2].group, 1 << 48) + k % 2,
    edge: batch[k / 2].edge,
  })
}

spec fn are_halves(batch: [Visit], halves: u64) -> Bool {
  batch.size <= 32
    and (every visit in batch { visit.group < 1 << 48 })
    and every k in 0..64 { k < 2 * batch.size or not has_bit(halves, k) }
}

// Those that a mask has bits for.
spec fn picked(halves: [Visit], mask: u64) -> [Visit] {
  claim every half in result {
    any k in 0..halves.size { has_bit(mask, k) and halves[k] == half }
  }

  last = halves.last() else return []
  picked(halves[..halves.size - 1], mask) + if has_bit(mask, halves.size - 1) { [last] } else { [] }
}

proof fn none_are_picked(halves: [Visit], mask: u64, start: Int, end: Int) {
  require 0 <= start <= end <= halves.size, every k in start..end { not has_bit(mask, k) }

  claim picked(halves[..end], mask) == picked(halves[..start], mask)
  decreases end

  if start < end { none_are_picked(halves, mask, start, end - 1) }
}

proof fn next_is_picked(halves: [Visit], mask: u64, start: Int, bit: Int) {
  require 0 <= start <= bit < halves.size,
    has_bit(mask, bit),
    every k in start..bit { not has_bit(mask, k) }

  claim picked(halves[..bit + 1], mask) == picked(halves[..start], mask) + [halves[bit]]

  none_are_picked(halves, mask, start, bit)
}

spec fn is_shared_out(found: Verdicts, size: Int) -> Bool {
  every k in 0..size {
    Int(has_bit(found.above, k))
        + Int(has_bit(found.below, k))
        + Int(has_bit(found.crossed, k))
        + Int(has_bit(found.unsure, k))
      == 1
  }
}

spec fn verdicts_scan(
  halves: [Visit],
  found: Verdicts,
  plan: Plan,
  query: Query,
  scale: Scale,
) -> Int {
  visits_scan(picked(halves, found.above), plan, query, scale)
    + visits_scan(picked(halves, found.below), plan, query, scale)
    + visits_scan(picked(halves, found.crossed), plan, query, scale)
    + visits_scan(picked(halves, found.unsure), plan, query, scale)
}

proof fn all_are_picked(halves: [Visit], found: Verdicts, plan: Plan, query: Query, scale: Scale) {
  require is_shared_out(found, halves.size)

  claim visits_scan(halves, plan, query, scale) == verdicts_scan(halves, found, plan, query, scale)

  if halves.size > 0 {
    all_are_picked(halves[..halves.size - 1], found, plan, query, scale)
  }
}

proof fn scan_of_batch(batch: [Visit], size: Int, plan: Plan, query: Query, scale: Scale) {
  require 0 <= size <= batch.size, every visit in batch { 1 <= visit.group < 1 << 48 }

  claim visits_scan(halves_of(batch)[..2 * size], plan, query, scale)
    == visits_scan(batch[..size], plan, query, scale)
  decreases size

  if size > 0 {
    scan_of_batch(batch, size - 1, plan, query, scale)
    scan_of_halves(plan, query, batch[size - 1].group)
  }
}

proof fn verdicts_share_out(batch: [Visit], found: Verdicts, depth: Int, tree: Tree, query: Query) {
  require 0 < depth <= tree.depth,
    are_crossed(batch, depth - 1, tree, query),
    is_shared_out(found, 2 * batch.size)

  spec halves = halves_of(batch)
  claim every k in 0..halves.size {
    halves[k] == half_of(batch, k)
      and is_at(halves[k].group, depth)
      and halves[k].edge < query.lines.size
  }

  claim every scale: Scale {
    visits_scan(batch, tree.plan, query, scale)
      == verdicts_scan(halves, found, tree.plan, query, scale)
  } by {
    scan_of_batch(batch, batch.size, tree.plan, query, scale)
    all_are_picked(halves, found, tree.plan, query, scale)
  }
}

// Leaves.

spec fn for_side(side: Side, below: Share, on: Share, above: Share) -> Share {
  match side {
    :below => below
    :on => on
    :above => above
  }
}

proof fn empty_share_weighs_nothing(layout: Layout, share: Share) {
  require share.sites == 0

  claim every scale: Scale { share_weight(layout, scale.weights, share) == 0 }
}

proof fn scan_of_share(plan: Plan, query: Query, scale: Scale, share: Share) {
  spec group = plan.layout.first_leaf() + share.leaf
  spec points = plan.points_in(group)

  require scale.applies(plan, query)
  require every k in 0..points.size {
    has_bit(share.sites, k) == (query.side_of(points[k]) == scale.side)
  }

  claim query_scan(plan, query, scale, group) == share_weight(plan.layout, scale.weights, share)

  (start, end) = (plan.layout.start(group), plan.layout.end(group))
  masked_sum(share.sites, scale.weights[start..end], query_weights(plan, query, scale)[start..end])
}

proof fn scan_of_shares(
  plan: Plan,
  query: Query,
  group: Int,
  edges: [Int],
  all: u64,
  shares: [Share; 3],
) {
  spec points = plan.points_in(group)
  spec on = shares[1].sites
  spec above = shares[2].sites

  require 0 < points.size <= 64, is_crossed(plan, query, group, edges)
  require every k in 0..64 { has_bit(all, k) == (k < points.size) }
  require every k in 0..64 { has_bit(all, k) or not (has_bit(above, k) or has_bit(on, k)) }
  require not margins_hold() or every k in 0..64 {
    k >= points.size or is_sorted_out(query, edges, points[k], has_bit(above, k), has_bit(on, k))
  }

  require every share in shares {
    share.leaf == group - plan.layout.first_leaf()
      and share.leaf < plan.layout.leaf_count()
      and share.start == plan.layout.start(group)
  }

  require shares[0].sites == all & ~(above | on), shares[0].others == above | on
  require shares[1].others == all & ~on, shares[2].others == all & ~above

  claim is_share(shares[0], plan.layout)
    and is_share(shares[1], plan.layout)
    and is_share(shares[2], plan.layout)
  claim every scale: Scale {
    if scale.applies(plan, query) {
      query_scan(plan, query, scale, group) == share_weight(
        plan.layout,
        scale.weights,
        for_side(scale.side, shares[0], shares[1], shares[2]),
      )
    }
  } by {
    if scale.applies(plan, query) {
      scan_of_share(plan, query, scale, for_side(scale.side, shares[0], shares[1], shares[2]))
    }
  }

  unfold is_crossed(plan, query, group, edges)
}
