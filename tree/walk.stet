// Walks the tree a level at a time, opening only the groups that a border crosses. A whole level is
// known before it's read, so its loads overlap, and its loop needs almost no branches.
//
// Every step keeps the same sum: what the walk has found on one side, plus what's on that side in
// the groups that it has yet to open. proofs/walk.stet calls that its mass.

part proofs/walk

import masks { clear_first_set_bit, first_set_bit }

import ../geometry/line { Side }
import ../geometry/margins { margins_hold }
import ../geometry/proofs/narrowing { all_edges_are_narrowed, is_narrowed }
import ../geometry/verdict { Verdict }
import ./catch { Catch, Share, group_weight, is_share, share_weight, weights_in }
import ./counts { add_counts }
import ./extras { masked_sum }
import ./layout { Layout, halves_part_group }
import ./proofs/plan { Plan }
import ./query { Query, edges_decide }
import ./region_judging {
  Evidence, Verdicts, Visit, evidence_judges, half_of, halves_are_due, is_crossed, is_due,
  is_right_verdict, is_sorted_out, is_whole, judge_exactly, judge_group, judge_halves, judge_sites,
  low_bits, weigh_halves,
}
import ./tree { Extent, Tree }
import ./work { Work }

// A group that several edges may cross. They're at `start..end` in its level's `edges`.
data Tangle { group: Size, start: Size, end: Size }

// The groups to open at one depth.
data Level {
  depth: Size = 0,
  visits: List<Visit> = [],
  tangles: List<Tangle> = [],
  edges: List<Int> = [],
}

fn Level.size(self) -> Int { @visits.size + @tangles.size }

pub type Walk {
  // Only a split fills `below` and `on`.
  pub readonly below: Catch = Catch {},
  pub readonly on: Catch = Catch {},
  pub readonly above: Catch = Catch {},
  pub readonly opened_groups: Int = 0,
  rejected_groups: Int = 0,
  tested_points: Int = 0,
  next: Level = Level {},
}

// A long walk is shared among this many parts, which may run at the same time. It's fixed, so that
// values are combined in the same order on every machine.
pub const part_count = 4

// A shallower tree fits in one core's cache, and gains nothing. In others, sharing starts at the
// first level with enough groups, if enough levels are left to repay it.
const least_shared_depth = 13
const least_shared_groups = 12
const least_shared_levels = 6

// A walk's lists start with room for this many groups, which saves growing them at each of the
// first levels. Only speed depends on it.
const reserved_groups = 128

// Walks down to where it may be worth sharing.
pub fn Walk.new(tree: Tree, query: Query) -> Walk {
  claim result.is_sound(tree, query)
  claim every scale: Scale {
    if scale.applies(tree.plan, query) {
      result.mass(tree.plan, query, scale) == query_scan(tree.plan, query, scale, 1)
    }
  }

  claim not margins_hold() or query.cuts(tree.plan.points) or result.is_idle()

  var walk = Walk {}, spare = Level {}
  walk.start(tree, query)
  while tree.depth - walk.next.depth >= least_shared_levels
      and 0 < walk.next.size() < least_shared_groups {
    // What's been found and what's waiting always add up to what's in the root.
    invariant every scale: Scale {
      if scale.applies(tree.plan, query) {
        walk.mass(tree.plan, query, scale) == query_scan(tree.plan, query, scale, 1)
      }
    }

    walk.descend(tree, query, edit spare)
  }

  walk
}

pub fn Walk.is_worth_sharing(self, tree: Tree) -> Bool {
  claim not (result and @is_idle())

  tree.depth >= least_shared_depth
    and tree.depth - @next.depth >= least_shared_levels
    and @next.size() > 0
}

// Deals the groups out in turn, since neighbors tend to cost the same. The first part has what's
// been found so far.
pub fn Walk.part(self, number: Int, tree: Tree, query: Query) -> Walk {
  require 0 <= number < part_count
  proved require @is_sound(tree, query)

  claim result.is_sound(tree, query)
  claim every scale: Scale {
    result.mass(tree.plan, query, scale) == @part_mass(number, tree.plan, query, scale)
  }

  next = Level {
    depth: @next.depth,
    visits: deal(@next.visits, part_count - 1 - number),
    tangles: deal(@next.tangles, number),
    edges: @next.edges,
  }

  if number == 0 { Walk { ..self, next } } else { Walk { next } }
}

fn deal<T: Plain>(groups: [T], number: Int) -> List<T> {
  claim identical(result, dealt(groups, number))

  var hand = List<T>()
  for at, group in groups {
    if at % part_count == number { hand.push(group) }
  }

  hand
}

pub fn Walk.finish(edit self, tree: Tree, query: Query) {
  proved require @is_sound(tree, query)

  claim @has_found(tree)
  claim every scale: Scale {
    if scale.applies(tree.plan, query) {
      @weight(tree.plan, scale) == (old self).mass(tree.plan, query, scale)
    }
  }

  claim not (old self).is_idle() or @opened_groups == 0

  if @next.size() == 0 { return }

  var spare = Level {}
  spare.visits.reserve(reserved_groups)
  @reserve()
  while @next.depth < tree.depth {
    invariant @is_sound(tree, query) and @has_taken(old self, tree.plan, query, [])

    @descend(tree, query, edit spare)
  }

  @take_level(edit spare, @next.depth, tree, query)
  @scan(tree, query, spare)
}

fn Walk.reserve(edit self) {
  claim self == old self

  @next.visits.reserve(reserved_groups)
  @above.groups.reserve(reserved_groups)
}

pub fn Walk.work(self) -> Work {
  Work {
    accepted_groups: @below.groups.size + @on.groups.size + @above.groups.size,
    rejected_groups: @rejected_groups,
    opened_groups: @opened_groups,
    tested_points: @tested_points,
  }
}

// Judges the root.
fn Walk.start(edit self, tree: Tree, query: Query) {
  proved require self == Walk {}

  claim @is_sound(tree, query) and @has_taken(old self, tree.plan, query, [1])
  claim every scale: Scale { (old self).mass(tree.plan, query, scale) == 0 }
  claim not margins_hold() or query.cuts(tree.plan.points) or @is_idle()

  // A list for a half-plane's one edge would slow a small index's queries by a few percent. Either
  // way, the lemma says that the root may be judged by all the edges.
  verdict = if query.lines.size == 1 {
    proof new_walk_is_sound(self, tree, query, [0])
    judge_group(tree, query, 1, [0])
  } else {
    edges = List.filled_by(query.lines.size, edge => edge)
    proof new_walk_is_sound(self, tree, query, edges)
    judge_group(tree, query, 1, edges)
  }

  @record(tree, query, 1, verdict)
}

// Opens the groups that are waiting. `level` is scratch space.
inline fn Walk.descend(edit self, tree: Tree, query: Query, edit level: Level) {
  proved require @is_sound(tree, query) and @next.depth < tree.depth

  claim @is_sound(tree, query) and @has_taken(old self, tree.plan, query, [])
  claim @next.depth == old @next.depth + 1

  @opened_groups = add_counts(@opened_groups, @next.size())
  @take_level(edit level, @next.depth + 1, tree, query)
  if not level.tangles.is_empty() { @open_tangles(tree, query, level) }
  @open_visits(tree, query, level.visits)
}

// Moves the groups that are waiting to `level`, and starts an empty one at `depth`.
inline fn Walk.take_level(edit self, edit level: Level, depth: Size, tree: Tree, query: Query) {
  proved require @is_sound(tree, query) and depth <= tree.depth

  claim level == old @next and level.is_sound(tree, query)
  claim @is_sound(tree, query) and @next.depth == depth and @next.size() == 0
  claim every scale: Scale {
    @mass(tree.plan, query, scale) + level.mass(tree.plan, query, scale)
      == (old self).mass(tree.plan, query, scale)
  }

  swap(edit level, edit @next)
  @next.depth = depth
  @next.visits.clear()
  @next.tangles.clear()
  @next.edges.clear()
}

// Opens 32 groups at a time, so that each verdict on their halves is a mask.
simd fn Walk.open_visits(edit self, tree: Tree, query: Query, visits: [Visit]) {
  // A group is opened only if the query cuts it.
  proved require are_crossed(visits, @next.depth - 1, tree, query)
  proved require @is_sound(tree, query)

  claim @is_sound(tree, query) and @next.depth == old @next.depth
  claim every scale: Scale {
    if scale.applies(tree.plan, query) {
      @mass(tree.plan, query, scale)
        == (old self).mass(tree.plan, query, scale) + visits_scan(visits, tree.plan, query, scale)
    }
  }

  var start = 0
  while start < visits.size {
    invariant every scale: Scale {
      if scale.applies(tree.plan, query) {
        @mass(tree.plan, query, scale)
          == (old self).mass(tree.plan, query, scale)
            + visits_scan(visits[..start], tree.plan, query, scale)
      }
    }

    end = min(start + 32, visits.size)
    @open_batch(tree, query, visits[start..end])
    prove visits[..end] == visits[..start] + visits[start..end]
    start = end
  }
}

inline fn Walk.open_batch(edit self, tree: Tree, query: Query, batch: [Visit]) {
  require 0 < batch.size <= 32
  proved require @is_sound(tree, query) and are_crossed(batch, @next.depth - 1, tree, query)

  claim @is_sound(tree, query) and @next.depth == old @next.depth
  claim every scale: Scale {
    if scale.applies(tree.plan, query) {
      @mass(tree.plan, query, scale)
        == (old self).mass(tree.plan, query, scale) + visits_scan(batch, tree.plan, query, scale)
    }
  }

  proof levels_nest(@next.depth, tree.depth)
  found = judge_halves(tree, query, batch)
  proof verdicts_share_out(batch, found, @next.depth, tree, query)
  @queue_halves(tree, query, batch, found.crossed)
  @settle_halves(tree, query, batch, found.above, :above)
  @settle_halves(tree, query, batch, found.below, :below)
  if found.unsure != 0 {
    @judge_unsure(tree, query, batch, found.unsure)
  } else {
    proof none_are_picked(halves_of(batch), 0, 0, 2 * batch.size)
  }
}

inline fn Walk.queue_halves(edit self, tree: Tree, query: Query, batch: [Visit], halves: u64) {
  spec chosen = picked(halves_of(batch), halves)
  proved require @is_sound(tree, query)
    and are_halves(batch, halves)
    and are_crossed(chosen, @next.depth, tree, query)

  claim @is_sound(tree, query) and @next.depth == old @next.depth
  claim every scale: Scale {
    @mass(tree.plan, query, scale)
      == (old self).mass(tree.plan, query, scale) + visits_scan(chosen, tree.plan, query, scale)
  }

  add_visits(edit @next.visits, tree, batch, halves)
}

inline fn Walk.settle_halves(
  edit self,
  tree: Tree,
  query: Query,
  batch: [Visit],
  halves: u64,
  side: Side,
) {
  spec chosen = picked(halves_of(batch), halves)
  proved require @is_sound(tree, query) and are_halves(batch, halves)
  proved require every half in chosen {
    is_at(half.group, @next.depth) and is_whole(tree.plan, query, half.group, side)
  }

  claim @is_sound(tree, query) and @next.depth == old @next.depth
  claim every scale: Scale {
    if scale.applies(tree.plan, query) {
      @mass(tree.plan, query, scale)
        == (old self).mass(tree.plan, query, scale) + visits_scan(chosen, tree.plan, query, scale)
    }
  }

  proof levels_nest(@next.depth, tree.depth)
  proof scan_of_whole_groups(chosen, tree.plan, query, side)
  match side {
    :below if not query.is_split =>
      @rejected_groups = add_counts(@rejected_groups, halves.count_ones())
    :below => add_groups(edit @below.groups, batch, halves)
    :on => add_groups(edit @on.groups, batch, halves)
    :above => add_groups(edit @above.groups, batch, halves)
  }
}

// Most halves are unsure if the points lie in a thin, slanted sliver, so their loads overlap too.
fn Walk.judge_unsure(edit self, tree: Tree, query: Query, batch: [Visit], unsure: u64) {
  spec chosen = picked(halves_of(batch), unsure)
  proved require @is_sound(tree, query) and are_halves(batch, unsure)
  proved require every half in chosen {
    is_at(half.group, @next.depth)
      and half.edge < query.lines.size
      and is_due(tree.plan, query, half.group, [half.edge])
  }

  claim @is_sound(tree, query) and @next.depth == old @next.depth
  claim every scale: Scale {
    if scale.applies(tree.plan, query) {
      @mass(tree.plan, query, scale)
        == (old self).mass(tree.plan, query, scale) + visits_scan(chosen, tree.plan, query, scale)
    }
  }

  var halves = List<Visit>()
  add_visits(edit halves, tree, batch, unsure)
  for half in halves { tree.prefetch_hull(half.group) }
  for at, half in halves {
    invariant every scale: Scale {
      if scale.applies(tree.plan, query) {
        @mass(tree.plan, query, scale)
          == (old self).mass(tree.plan, query, scale)
            + visits_scan(halves[..at], tree.plan, query, scale)
      }
    }

    @judge_exactly(tree, query, half.group, [half.edge])
  }
}

// Adds the halves that a mask has bits for, and starts loading them.
inline fn add_visits(edit visits: List<Visit>, tree: Tree, batch: [Visit], halves: u64) {
  proved require are_halves(batch, halves)

  claim visits == old visits + picked(halves_of(batch), halves)

  var rest = halves
  spec var done = 0
  while rest != 0 {
    invariant 0 <= done <= 2 * batch.size
      and visits == old visits + picked(halves_of(batch)[..done], halves)
    invariant every k in 0..64 { has_bit(rest, k) == (k >= done and has_bit(halves, k)) }

    bit = first_set_bit(rest)
    proof next_is_picked(halves_of(batch), halves, done, bit)
    half = half_of(batch, bit)
    tree.prefetch(half.group)
    visits.push(half)
    rest = clear_first_set_bit(rest)
    spec done = bit + 1
  }

  proof none_are_picked(halves_of(batch), halves, done, 2 * batch.size)
}

inline fn add_groups(edit groups: List<Int>, batch: [Visit], halves: u64) {
  proved require are_halves(batch, halves)

  claim groups == old groups + groups_of(picked(halves_of(batch), halves))

  var rest = halves
  spec var done = 0
  while rest != 0 {
    invariant 0 <= done <= 2 * batch.size
      and groups == old groups + groups_of(picked(halves_of(batch)[..done], halves))
    invariant every k in 0..64 { has_bit(rest, k) == (k >= done and has_bit(halves, k)) }

    bit = first_set_bit(rest)
    proof next_is_picked(halves_of(batch), halves, done, bit)
    groups.push(half_of(batch, bit).group)
    rest = clear_first_set_bit(rest)
    spec done = bit + 1
  }

  proof none_are_picked(halves_of(batch), halves, done, 2 * batch.size)
}

// Each half keeps only the edges that may reach it. geometry/proofs/narrowing.stet says why that's
// enough.
simd fn Walk.open_tangles(edit self, tree: Tree, query: Query, level: Level) {
  // A group is opened only if the query cuts it.
  proved require level.is_sound(tree, query)
  proved require @is_sound(tree, query) and @next.depth == level.depth + 1

  claim @is_sound(tree, query) and @next.depth == old @next.depth
  claim every scale: Scale {
    if scale.applies(tree.plan, query) {
      @mass(tree.plan, query, scale)
        == (old self).mass(tree.plan, query, scale)
          + tangles_scan(level.tangles, tree.plan, query, scale)
    }
  }

  var kept = List.filled(2 * query.lines.size, 0)
  for tangle in level.tangles {
    invariant @is_sound(tree, query)
      and @next.depth == old @next.depth
      and kept.size == 2 * query.lines.size

    edges = level.edges[tangle.start..tangle.end]
    @open_tangle(tree, query, tangle.group, edges, edit kept[..edges.size], edit kept[edges.size..])
  }
}

inline fn Walk.open_tangle(
  edit self,
  tree: Tree,
  query: Query,
  group: Int,
  edges: [Int],
  edit first_kept: [Int],
  edit second_kept: [Int],
) {
  proved require is_waiting(group, edges, @next.depth - 1, tree, query) and edges.size > 1
  proved require @is_sound(tree, query)
    and first_kept.size >= edges.size
    and second_kept.size >= edges.size

  claim @is_sound(tree, query) and @next.depth == old @next.depth
  claim @has_taken(old self, tree.plan, query, [group])

  proof halves_are_due(tree.plan, query, group, edges)
  proof scan_of_halves(tree.plan, query, group)
  (first, second) = weigh_halves(tree, query, group, edges, edit first_kept, edit second_kept)
  @judge(tree, query, 2 * group, edges, first, first_kept)
  @judge(tree, query, 2 * group + 1, edges, second, second_kept)
}

inline fn Walk.judge(
  edit self,
  tree: Tree,
  query: Query,
  group: Int,
  edges: [Int],
  found: Evidence,
  kept: [Int],
) {
  proved require @is_sound(tree, query) and is_at(group, @next.depth) and query.lines.size > 1
  proved require query.has_edges(edges) and is_due(tree.plan, query, group, edges)
  proved require found.is_about(tree.plan.around(group), query, edges, kept)

  claim @is_sound(tree, query)
    and @next.depth == old @next.depth
    and @opened_groups == old @opened_groups
  claim @has_taken(old self, tree.plan, query, [group])

  proof evidence_judges(tree.plan, query, group, edges, found, kept)
  match found.verdict(kept) {
    some(:whole(side)) => @settle(tree, query, group, side)
    some(:crossed(crossing)) => @queue(tree, query, group, crossing)
    none => @judge_exactly(tree, query, group, edges)
  }
}

// Settles a group or queues it, given the edges that may cross it.
fn Walk.judge_exactly(edit self, tree: Tree, query: Query, group: Int, edges: [Int]) {
  proved require @is_sound(tree, query) and is_at(group, @next.depth)
  proved require query.has_edges(edges) and is_due(tree.plan, query, group, edges)

  claim @is_sound(tree, query)
    and @next.depth == old @next.depth
    and @opened_groups == old @opened_groups
  claim @has_taken(old self, tree.plan, query, [group])

  tree.prefetch_hull(group)
  @record(tree, query, group, judge_exactly(tree, query, group, edges))
}

inline fn Walk.record(
  edit self,
  tree: Tree,
  query: Query,
  group: Int,
  verdict: Verdict<List<Int>>,
) {
  proved require @is_sound(tree, query) and is_at(group, @next.depth)
  proved require is_right_verdict(verdict, tree.plan, query, group)

  claim @is_sound(tree, query)
    and @next.depth == old @next.depth
    and @opened_groups == old @opened_groups
  claim @has_taken(old self, tree.plan, query, [group])

  match verdict {
    :whole(side) => @settle(tree, query, group, side)
    :crossed(kept) => @queue(tree, query, group, kept)
  }
}

inline fn Walk.queue(edit self, tree: Tree, query: Query, group: Int, edges: [Int]) {
  proved require @is_sound(tree, query) and is_waiting(group, edges, @next.depth, tree, query)

  claim @is_sound(tree, query)
    and @next.depth == old @next.depth
    and @opened_groups == old @opened_groups
  claim @has_taken(old self, tree.plan, query, [group])

  tree.prefetch(group)
  if edges is [edge] {
    @next.visits.push(Visit { group, edge })
    return
  }

  start = @next.edges.size
  @next.edges.extend(edges)

  @next.tangles.push(Tangle { group, start, end: start + edges.size })
}

inline fn Walk.settle(edit self, tree: Tree, query: Query, group: Int, side: Side) {
  proved require @is_sound(tree, query)
    and is_at(group, @next.depth)
    and is_whole(tree.plan, query, group, side)

  claim @is_sound(tree, query)
    and @next.depth == old @next.depth
    and @opened_groups == old @opened_groups
  claim @has_taken(old self, tree.plan, query, [group])

  proof levels_nest(@next.depth, tree.depth)
  proof scan_of_whole_group(tree.plan, query, group, side)
  match side {
    :below => if query.is_split { @below.groups.push(group) } else { @rejected_groups += 1 }
    :on => @on.groups.push(group)
    :above => @above.groups.push(group)
  }
}

// Tests the points of the last level's groups, which are all leaves.
simd fn Walk.scan(edit self, tree: Tree, query: Query, level: Level) {
  proved require @is_sound(tree, query)
    and level.is_sound(tree, query)
    and level.depth == tree.depth

  claim @is_sound(tree, query) and @next == old @next
  claim every scale: Scale {
    if scale.applies(tree.plan, query) {
      @mass(tree.plan, query, scale)
        == (old self).mass(tree.plan, query, scale) + level.mass(tree.plan, query, scale)
    }
  }

  @above.shares.reserve(level.size())
  for at, tangle in level.tangles {
    invariant every scale: Scale {
      if scale.applies(tree.plan, query) {
        @mass(tree.plan, query, scale)
          == (old self).mass(tree.plan, query, scale)
            + tangles_scan(level.tangles[..at], tree.plan, query, scale)
      }
    }

    @scan_leaf(tree, query, tangle.group, level.edges[tangle.start..tangle.end])
  }

  for at, visit in level.visits {
    invariant @is_sound(tree, query) and @next == old @next

    if level.visits.get(at + 16) is some(later) { tree.prefetch(later.group) }
    @scan_leaf(tree, query, visit.group, [visit.edge])
  }
}

inline fn Walk.scan_leaf(edit self, tree: Tree, query: Query, group: Int, edges: [Int]) {
  // A leaf is opened only if the query cuts it.
  proved require is_waiting(group, edges, tree.depth, tree, query)
  proved require @is_sound(tree, query)

  claim @is_sound(tree, query)
    and @next == old @next
    and @has_taken(old self, tree.plan, query, [group])

  Extent { leaf, start, size } = tree.extent_of(group)
  if size == 0 { return }

  // A leaf that was passed down has been counted, as its parent.
  if not tree.is_passed_down(group) { @opened_groups = add_counts(@opened_groups, 1) }
  @tested_points = add_counts(@tested_points, size)
  all = low_bits(size)
  (above, on) = judge_sites(tree, query, group, edges, all)
  above_share = Share { leaf, start, sites: above, others: all & ~above }
  on_share = Share { leaf, start, sites: on, others: all & ~on }
  below_share = Share { leaf, start, sites: all & ~(above | on), others: above | on }
  proof scan_of_shares(tree.plan, query, group, edges, all, [below_share, on_share, above_share])
  @add_shares(tree, query, below_share, on_share, above_share)
}

inline fn Walk.add_shares(
  edit self,
  tree: Tree,
  query: Query,
  below: Share,
  on: Share,
  above: Share,
) {
  spec layout = tree.plan.layout
  proved require @is_sound(tree, query)
    and is_share(below, layout)
    and is_share(on, layout)
    and is_share(above, layout)

  claim @is_sound(tree, query) and @next == old @next
  claim every scale: Scale {
    if scale.applies(tree.plan, query) {
      @mass(tree.plan, query, scale)
        == (old self).mass(tree.plan, query, scale)
          + share_weight(layout, scale.weights, for_side(scale.side, below, on, above))
    }
  }

  @above.shares.push(above)
  proof if on.sites == 0 { empty_share_weighs_nothing(layout, on) }
  if on.sites != 0 { @on.shares.push(on) }
  if query.is_split { @below.shares.push(below) }
}
