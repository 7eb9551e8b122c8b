// Walks the tree a level at a time, opening only the groups that a border crosses. A whole level is
// known before it's read, so its loads overlap, and its loop needs almost no branches.

import masks { bitmask_x64, clear_first_set_bit, first_set_bit }
import parallel

import ../geometry/line { Side }
import ../geometry/sketch { Reach, Sides }
import ./query { Query }
import ./tree { Tree }

// Each group that a query looks at is accepted whole, rejected whole or opened.
pub data Work {
  accepted_groups: Int = 0,
  rejected_groups: Int = 0,
  opened_groups: Int = 0,

  // The distinct points that were tested one by one, in the smallest groups that were opened.
  tested_points: Int = 0,
}

pub fn sum_of_work(a: Work, b: Work) -> Work {
  Work {
    accepted_groups: a.accepted_groups + b.accepted_groups,
    rejected_groups: a.rejected_groups + b.rejected_groups,
    opened_groups: a.opened_groups + b.opened_groups,
    tested_points: a.tested_points + b.tested_points,
  }
}

// A bit for each of a leaf's sites that's on one side, and for each of its other sites. Its first
// site is at `start` in the order of them all.
pub data Share { leaf: Size, start: Size, sites: u64, others: u64 }

// What a walk found on one side: whole groups, and shares of the leaves that it opened.
pub data Catch { groups: List<Int> = [], shares: List<Share> = [] }

// A group that one edge crosses, which is the usual case.
data Visit { group: Size, edge: Size }

// A group that several edges may cross. They're at `start..end` in its level's `edges`.
data Tangle { group: Size, start: Size, end: Size }

// The groups to open at one depth.
data Level { visits: List<Visit> = [], tangles: List<Tangle> = [], edges: List<Int> = [] }

fn Level.size(self) -> Int { @visits.size + @tangles.size }

// Deals the groups out in turn, since neighbors tend to cost the same.
fn Level.part(self, number: Int) -> Level {
  var part = Level { edges: @edges }
  for at in number..@size() by part_count {
    if at < @tangles.size {
      part.tangles.push(@tangles[at])
    } else {
      part.visits.push(@visits[at - @tangles.size])
    }
  }

  part
}

fn Level.clear(edit self) {
  @visits.clear()
  @tangles.clear()
  @edges.clear()
}

pub type Walk {
  // Only a split fills `below` and `on`.
  pub readonly below: Catch = Catch {},
  pub readonly on: Catch = Catch {},
  pub readonly above: Catch = Catch {},
  pub readonly on_count: Int = 0,
  pub readonly above_count: Int = 0,
  rejected_groups: Int = 0,
  opened_groups: Int = 0,
  tested_points: Int = 0,
}

// A long walk is shared among this many parts, which may run at the same time. It's fixed, so that
// values are combined in the same order on every machine.
const part_count = 4

// A shallower tree fits in one core's cache, and gains nothing. In others, sharing starts at the
// first level with enough groups, if enough levels are left to repay it.
const least_shared_depth = 13
const least_shared_groups = 12
const least_shared_levels = 6

// Returns a summary of each part of the walk.
pub fn walk<R: Owned>(tree: Tree, query: Query, summarize: pure fn(Walk) -> R) -> List<R> {
  var top = Walk {}, level = Level {}
  top.start(tree, query, edit level)
  var left = tree.depth
  var spare = Level {}
  while left >= least_shared_levels and 0 < level.size() < least_shared_groups {
    top.descend(tree, query, edit level, edit spare)
    left -= 1
  }

  if tree.depth < least_shared_depth or left < least_shared_levels or level.size() == 0 {
    top.finish(tree, query, level, left)
    return [summarize(top)]
  }

  parallel.filled_by(part_count, number => {
    var part = if number == 0 { copy top } else { Walk {} }
    part.finish(tree, query, level.part(number), left)
    summarize(part)
  })
}

inline fn Walk.descend(edit self, tree: Tree, query: Query, edit level: Level, edit spare: Level) {
  spare.clear()
  @opened_groups += level.size()
  if not level.tangles.is_empty() { @open_tangles(tree, query, level, edit spare) }
  @open_visits(tree, query, level.visits, edit spare)
  swap(edit level, edit spare)
}

fn Walk.finish(edit self, tree: Tree, query: Query, take first: Level, levels_left: Int) {
  var level = first, spare = Level {}
  if level.size() > 0 {
    level.visits.reserve(128)
    spare.visits.reserve(128)
    @above.groups.reserve(128)
    for _ in 0..levels_left { @descend(tree, query, edit level, edit spare) }
    @scan(tree, query, level)
  }

  @on_count += @on.groups.sum(group => tree.count_of(group))
  @above_count += @above.groups.sum(group => tree.count_of(group))
}

pub fn Walk.work(self) -> Work {
  Work {
    accepted_groups: @below.groups.size + @on.groups.size + @above.groups.size,
    rejected_groups: @rejected_groups,
    opened_groups: @opened_groups,
    tested_points: @tested_points,
  }
}

// Judges the root.
simd fn Walk.start(edit self, tree: Tree, query: Query, edit next: Level) {
  if query.lines is [line] {
    sides = tree.forks[0].sketches[1].sides(tree.forks[0].frame.ruler(line))
    if sides.is_crossed() {
      next.visits.push(Visit { group: 1, edge: 0 })
    } else if sides.is_above() or sides.is_below() {
      @settle(query, 1, if sides.is_above() { :above } else { :below })
    } else {
      @judge_exactly(tree, query, 1, [0], edit next)
    }
  } else {
    edges = List.filled_by(query.lines.size, edge => edge)
    above_root = Level { tangles: [Tangle { group: 0, start: 0, end: edges.size }], edges }
    @open_tangles(tree, query, above_root, edit next)
  }
}

// Opens 32 groups at a time, so that each verdict on their halves is a mask.
simd fn Walk.open_visits(edit self, tree: Tree, query: Query, visits: [Visit], edit next: Level) {
  var above = [u16(0); 64], below = [u16(0); 64]
  for start in 0..visits.size by 32 {
    batch = visits[start..min(start + 32, visits.size)]
    for i, visit in batch {
      fork = tree.forks[visit.group]
      ruler = fork.frame.ruler(query.lines[visit.edge])
      for half in 0..2 {
        sides = fork.sketches[half].sides(ruler)
        (above[2 * i + half], below[2 * i + half]) = (u16(sides.above), u16(sides.below))
      }
    }

    halves = u64.max_value() >> (64 - 2 * batch.size)
    is_above = halves & bitmask_x64(k => above[k] == 0xffff)
    is_below = halves & bitmask_x64(k => below[k] == 0xffff)
    is_crossed = halves & bitmask_x64(k => min(above[k], below[k]) != 0)
    add_halves(edit next.visits, batch, is_crossed, visit => {
      tree.prefetch(visit.group)
      visit
    })

    add_halves(edit @above.groups, batch, is_above, visit => visit.group)
    if query.is_split {
      add_halves(edit @below.groups, batch, is_below, visit => visit.group)
    } else {
      @rejected_groups += is_below.count_ones()
    }

    unsure = halves & ~(is_above | is_below | is_crossed)
    if unsure != 0 { @judge_unsure(tree, query, batch, unsure, edit next) }
  }
}

// Most halves are unsure if the points lie in a thin, slanted sliver, so their loads overlap too.
fn Walk.judge_unsure(
  edit self,
  tree: Tree,
  query: Query,
  batch: [Visit],
  unsure: u64,
  edit next: Level,
) {
  var halves = List<Visit>()
  add_halves(edit halves, batch, unsure, visit => visit)
  for half in halves { tree.prefetch_hull(half.group) }
  for half in halves {
    @judge_exactly(tree, query, half.group, [half.edge], edit next)
  }
}

inline fn half_of(batch: [Visit], bit: Int) -> Visit {
  visit = batch[bit >> 1]
  Visit { ..visit, group: 2 * visit.group + (bit & 1) }
}

inline fn add_halves<T: Owned>(
  edit list: List<T>,
  batch: [Visit],
  halves: u64,
  entry: fn(Visit) -> T,
) {
  var rest = halves
  for _ in 0..halves.count_ones() {
    list.push(entry(half_of(batch, first_set_bit(rest))))
    rest = clear_first_set_bit(rest)
  }
}

// An edge whose line crosses a hull may end before it gets there. If the polygon meets the hull at
// all, such an edge makes no difference inside it. If no edge reaches the hull, it's wholly on one
// side of the border.
simd fn Walk.open_tangles(edit self, tree: Tree, query: Query, level: Level, edit next: Level) {
  var used = 0
  next.edges.grow_by(2 * level.tangles.sum(tangle => tangle.end - tangle.start), 0)
  for tangle in level.tangles {
    fork = tree.forks[tangle.group]
    edges = level.edges[tangle.start..tangle.end]
    (first_edges, second_edges) = (fork.sketches[0].edges(), fork.sketches[1].edges())
    var first = Evidence { start: used, end: used }
    var second = Evidence { start: used + edges.size, end: used + edges.size }
    for edge in edges {
      ruler = fork.frame.ruler(query.lines[edge])
      segment = fork.frame.segment(query.corners[edge], query.corners[edge + 1])
      next.edges[first.end] = edge
      first.add(fork.sketches[0].sides(ruler), first_edges.reach(segment))
      next.edges[second.end] = edge
      second.add(fork.sketches[1].sides(ruler), second_edges.reach(segment))
    }

    used += 2 * edges.size
    if tangle.group > 0 {
      @judge(tree, query, 2 * tangle.group, first, edges, edit next)
    }

    @judge(tree, query, 2 * tangle.group + 1, second, edges, edit next)
  }
}

// What some edges have shown about a hull. Those that may reach it are at `start..end` in the next
// level's `edges`.
data Evidence { start: Size, end: Size, is_met: Bool = false, corners_outside: u64 = 0 }

inline fn Evidence.add(edit self, sides: Sides, reach: Reach) {
  is_missed = sides.is_above() | sides.is_below() | (sides.is_crossed() & reach.is_missed)
  @end += Int(not is_missed)
  @is_met |= sides.is_crossed() & reach.is_met
  @corners_outside |= sides.below
}

inline fn Walk.judge(
  edit self,
  tree: Tree,
  query: Query,
  group: Size,
  found: Evidence,
  edges: [Int],
  edit next: Level,
) {
  if found.is_met {
    tree.prefetch(group)
    if found.end == found.start + 1 {
      next.visits.push(Visit { group, edge: next.edges[found.start] })
    } else {
      next.tangles.push(Tangle { group, start: found.start, end: found.end })
    }
  } else if found.end > found.start {
    @judge_exactly(tree, query, group, edges, edit next)
  } else if found.corners_outside == 0 {
    @above.groups.push(group)
  } else {
    @rejected_groups += 1
  }
}

// Settles a group or queues it, given the edges that may cross it.
fn Walk.judge_exactly(
  edit self,
  tree: Tree,
  query: Query,
  group: Int,
  edges: [Int],
  edit next: Level,
) {
  tree.prefetch_hull(group)
  verdict = if tree.kept_hull(group) is some(hull) {
    query.judge(hull, edges)
  } else {
    query.judge(tree.sketched_hull(group), edges)
  }

  match verdict {
    :whole(side) => @settle(query, group, side)
    :crossed([edge]) => next.visits.push(Visit { group, edge })
    :crossed(crossing) => {
      next.tangles.push(Tangle {
        group,
        start: next.edges.size,
        end: next.edges.size + crossing.size,
      })

      next.edges.extend(crossing)
    }
  }
}

fn Walk.settle(edit self, query: Query, group: Int, side: Side) {
  match side {
    :below => if query.is_split { @below.groups.push(group) } else { @rejected_groups += 1 }
    :on => @on.groups.push(group)
    :above => @above.groups.push(group)
  }
}

// Tests the points of the last level's groups, which are all leaves.
simd fn Walk.scan(edit self, tree: Tree, query: Query, level: Level) {
  @opened_groups += level.size()
  @above.shares.reserve(level.visits.size + level.tangles.size)
  for tangle in level.tangles {
    @scan_leaf(tree, query, tangle.group, level.edges[tangle.start..tangle.end])
  }

  for at, visit in level.visits {
    if level.visits.get(at + 16) is some(later) { tree.prefetch(later.group) }
    @scan_leaf(tree, query, visit.group, [visit.edge])
  }
}

inline fn Walk.scan_leaf(edit self, tree: Tree, query: Query, group: Int, edges: [Int]) {
  fork = tree.forks[group >> 1]
  (leaf, size) = (group - tree.first_leaf, fork.sites.sizes[group & 1])
  start = fork.sites.start_of(group & 1)

  // The parent is a leaf that came a level early. It's already counted as opened, so neither this
  // empty half nor its other, which is the parent again, counts too.
  if size == 0 {
    @opened_groups -= 2
    return
  }

  all = u64.max_value() >> (64 - size)
  var above = all, below = u64(0), on = u64(0)
  for edge in edges {
    sides = tree.leaves[leaf].sides(fork.frame.ruler(query.lines[edge]))
    above &= sides.above
    below |= sides.below & all
  }

  if (above | below) != all {
    (above, on) = sort_out(tree, query, group, edges, above, all & ~(above | below))
    if on != 0 {
      @on.shares.push(Share { leaf, start, sites: on, others: all & ~on })
      @on_count += tree.count_at(leaf, on)
    }
  }

  @tested_points += size
  @above.shares.push(Share { leaf, start, sites: above, others: all & ~above })
  @above_count += tree.count_at(leaf, above)
  if query.is_split {
    @below.shares.push(Share { leaf, start, sites: all & ~(above | on), others: above | on })
  }
}

// Tests the sites that were too close to call, and returns all that are above and that are on.
fn sort_out(
  tree: Tree,
  query: Query,
  group: Int,
  edges: [Int],
  surely_above: u64,
  unsure: u64,
) -> (u64, u64) {
  tree.prefetch_points(group)
  var above = surely_above, on = u64(0), rest = unsure
  while rest != 0 {
    site = first_set_bit(rest)
    point = tree.point(group, site)
    if edges.all(edge => query.side(edge, point) is :above) {
      above |= u64(1) << site
    } else if query.is_split and query.side(0, point) is :on {
      on |= u64(1) << site
    }

    rest = clear_first_set_bit(rest)
  }

  (above, on)
}
