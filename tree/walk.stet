// Walks the tree a level at a time, opening only the groups that a border crosses. A whole level is
// known before it's read, so its loads overlap, and its loop needs almost no branches.

import masks { clear_first_set_bit, first_set_bit }

import ../geometry/frame { FloatLine }
import ../geometry/hull { Hull }
import ../geometry/line { Line, Point, Side }
import ../geometry/region { Region, edges_of, placement, with_only }
import ./tree { Tree }

// Each group that a query looks at is accepted whole, rejected whole or opened.
pub data Work {
  accepted_groups: Int = 0,
  rejected_groups: Int = 0,
  opened_groups: Int = 0,

  // The distinct points that were tested one by one, in the smallest groups that were opened.
  tested_points: Int = 0,
}

// A region's inside counts as `:above`, and its outside as `:below`. Only a split has an `:on`.
pub type Query {
  region: read Region,
  is_split: Bool,
  lines: List<FloatLine>,

  // A polygon's edge i runs from corner i to corner i + 1, so the first is repeated at the end.
  corners: List<(F64, F64)>,
}

pub fn Query.new(region: Region, is_split: Bool) -> Query {
  edges = edges_of(region)
  var corners = edges.filter_map(edge => edge.end.map(end => (F64(end.x), F64(end.y))))
  if corners.last() is some(last) { corners.insert(0, last) }
  Query { region, is_split, lines: edges.map(edge => FloatLine.of(edge.plane.line)), corners }
}

fn Query.side(self, edge: Int, point: Point) -> Side {
  plane = edges_of(@region)[edge].plane
  if @is_split { plane.line.side(point) } else if plane.has(point) { :above } else { :below }
}

// The side that a whole hull is on, or none if it's crossed. It's inside all edges but these.
fn Query.place(self, hull: Hull, edges: [Int]) -> Side? {
  if edges is [edge] {
    line = edges_of(@region)[edge].plane.line
    side = @side(edge, hull.lowest(line))
    return if @side(edge, hull.highest(line)) == side { side } else { none }
  }

  match placement(hull, with_only(@region, edges)) {
    :inside => :above
    :outside => :below
    :crossed(_) => none
  }
}

// A bit for each of some sites in a leaf.
pub data Share { leaf: Int, sites: u64 }

// What a walk found on one side: whole groups, and shares of the leaves that it opened.
pub data Catch { groups: List<Int> = [], shares: List<Share> = [] }

// A group that one edge crosses, which is the usual case.
data Visit { group: Int, edge: Int }

// A group that several edges may cross. They're at `start..end` in the walk's `edges`.
data Tangle { group: Int, start: Int, end: Int }

pub type Walk {
  // The groups to open next.
  visits: List<Visit> = [],
  tangles: List<Tangle> = [],
  edges: List<Int> = [],

  pub readonly below: Catch = Catch {},
  pub readonly on: Catch = Catch {},
  pub readonly above: Catch = Catch {},
  pub readonly on_count: Int = 0,
  pub readonly above_count: Int = 0,
  opened_groups: Int = 0,
  tested_points: Int = 0,
}

pub fn walk(tree: Tree, query: Query) -> Walk {
  var state = Walk {}
  state.start(tree, query)
  for _ in 0..tree.depth { state.descend(tree, query) }
  state.scan(tree, query)
  state
}

pub fn Walk.work(self, query: Query) -> Work {
  rejected_groups = if query.is_split { 0 } else { @below.groups.size }
  Work {
    accepted_groups: @below.groups.size + @on.groups.size + @above.groups.size - rejected_groups,
    rejected_groups,
    opened_groups: @opened_groups,
    tested_points: @tested_points,
  }
}

simd fn Walk.start(edit self, tree: Tree, query: Query) {
  @judge(tree, query, 1, List.filled_by(query.lines.size, edge => edge))
}

// Opens each waiting group, and judges its halves.
simd fn Walk.descend(edit self, tree: Tree, query: Query) {
  (visits, tangles, edges) = (@visits.take(), @tangles.take(), @edges.take())
  for visit in visits { tree.forks.prefetch(visit.group) }
  for tangle in tangles { tree.forks.prefetch(tangle.group) }
  @open_visits(tree, query, visits)
  for tangle in tangles {
    crossing = edges[tangle.start..tangle.end]
    if tree.forks[tangle.group].is_undivided() {
      @edges.extend(crossing)
      @queue(2 * tangle.group + 1, @edges.size - crossing.size)
      continue
    }

    @opened_groups += 1
    for half in 0..2 { @judge(tree, query, 2 * tangle.group + half, crossing) }
  }
}

// Each half is written to all three lists, and only the one where it belongs grows.
inline fn Walk.open_visits(edit self, tree: Tree, query: Query, visits: [Visit]) {
  var crossed = 0, above = @above.groups.size, below = @below.groups.size
  var count = 0, opened = 0, unsure = List<Visit>()
  @visits.grow_by(2 * visits.size, Visit { group: 0, edge: 0 })
  @above.groups.grow_by(2 * visits.size, 0)
  @below.groups.grow_by(2 * visits.size, 0)
  for visit in visits {
    fork = tree.forks[visit.group]
    if fork.is_undivided() {
      @visits[crossed] = Visit { ..visit, group: 2 * visit.group + 1 }
      crossed += 1
      continue
    }

    opened += 1
    ruler = fork.frame.ruler(query.lines[visit.edge])
    for half in 0..2 {
      group = 2 * visit.group + half
      sides = fork.sketches[half].sides(ruler)
      @visits[crossed] = Visit { ..visit, group }
      @above.groups[above] = group
      @below.groups[below] = group
      crossed += Int(sides.is_crossed())
      above += Int(sides.is_above())
      below += Int(sides.is_below())
      count += Int(sides.is_above()) * fork.counts[half]
      if not (sides.is_crossed() | sides.is_above() | sides.is_below()) {
        unsure.push(Visit { ..visit, group })
      }
    }
  }

  @visits.truncate(crossed)
  @above.groups.truncate(above)
  @below.groups.truncate(below)
  @above_count += count
  @opened_groups += opened
  for visit in unsure {
    @edges.push(visit.edge)
    @judge_exactly(tree, query, visit.group, @edges.size - 1)
  }
}

// Settles a group or queues it, given the edges that may cross it.
inline fn Walk.judge(edit self, tree: Tree, query: Query, group: Int, edges: [Int]) {
  fork = tree.forks[group / 2]
  sketch = fork.sketches[group % 2]
  start = @edges.size
  var is_outside = false, is_sure = true, near = start
  @edges.grow_by(edges.size, 0)
  for edge in edges {
    sides = sketch.sides(fork.frame.ruler(query.lines[edge]))
    @edges[near] = edge
    near += Int(not sides.is_above())
    is_outside |= sides.is_below()
    is_sure &= sides.is_above() | sides.is_crossed()
  }

  if is_outside | (near == start) {
    @edges.truncate(start)
    return @settle(tree, group, if is_outside { :below } else { :above })
  }

  @edges.truncate(near)
  if not is_sure { return @judge_exactly(tree, query, group, start) }
  if near == start + 1 { return @queue(group, start) }

  // Several lines cross the hull, but their edges may end before they reach it. If the polygon
  // meets the hull at all, such an edge makes no difference inside it.
  var kept = start, is_met = false
  for at in start..near {
    edge = @edges[at]
    (from, to) = (query.corners[edge], query.corners[edge + 1])
    first = sketch.beyond(fork.frame, from.0, from.1)
    second = sketch.beyond(fork.frame, to.0, to.1)
    @edges[kept] = edge
    kept += Int(first.surely & second.surely == 0)
    is_met |= first.maybe & second.maybe == 0
  }

  @edges.truncate(kept)
  if is_met { return @queue(group, start) }
  if kept == start { return @settle(tree, group, :below) }

  @edges.truncate(start)
  @edges.extend(edges)
  @judge_exactly(tree, query, group, start)
}

// The edges that may cross the group are those from `start` on.
fn Walk.judge_exactly(edit self, tree: Tree, query: Query, group: Int, start: Int) {
  found = tree.forks[group / 2].with_hull(group % 2, hull => query.place(hull, @edges[start..]))
  side = found else return @queue(group, start)
  @edges.truncate(start)
  @settle(tree, group, side)
}

inline fn Walk.queue(edit self, group: Int, start: Int) {
  if @edges.size == start + 1 and @edges.pop() is some(edge) {
    @visits.push(Visit { group, edge })
  } else {
    @tangles.push(Tangle { group, start, end: @edges.size })
  }
}

inline fn Walk.settle(edit self, tree: Tree, group: Int, side: Side) {
  count = tree.forks[group / 2].counts[group % 2]
  match side {
    :below => @below.groups.push(group)
    :on => {
      @on.groups.push(group)
      @on_count += count
    }
    :above => {
      @above.groups.push(group)
      @above_count += count
    }
  }
}

// Tests the points of the waiting groups, which are all leaves.
simd fn Walk.scan(edit self, tree: Tree, query: Query) {
  (visits, tangles, edges) = (@visits.take(), @tangles.take(), @edges.take())
  for tangle in tangles { tree.prefetch_leaf(tree.leaf_of(tangle.group)) }
  for visit in visits.first_items(8) { tree.prefetch_leaf(tree.leaf_of(visit.group)) }
  @above.shares.reserve(visits.size + tangles.size)
  for tangle in tangles {
    @scan_leaf(tree, query, tangle.group, edges[tangle.start..tangle.end])
  }

  for i, visit in visits {
    if visits.get(i + 8) is some(later) { tree.prefetch_leaf(tree.leaf_of(later.group)) }
    @scan_leaf(tree, query, visit.group, [visit.edge])
  }
}

inline fn Walk.scan_leaf(edit self, tree: Tree, query: Query, group: Int, edges: [Int]) {
  fork = tree.forks[group / 2]
  (leaf, size) = (tree.leaf_of(group), fork.sizes[group % 2])
  all = u64.max_value() >> (64 - size)
  var above = all, below = u64(0), on = u64(0)
  for edge in edges {
    sides = tree.leaves[leaf].sides(fork.frame.ruler(query.lines[edge]))
    above &= sides.above
    below |= sides.below & all
  }

  if (above | below) != all {
    (above, on) = sort_out(tree, query, group, edges, above, all & ~(above | below))
    if on != 0 {
      @on.shares.push(Share { leaf, sites: on })
      @on_count += tree.count_at(leaf, on)
    }
  }

  @opened_groups += 1
  @tested_points += size
  @above.shares.push(Share { leaf, sites: above })
  @above_count += tree.count_at(leaf, above)
  if query.is_split {
    @below.shares.push(Share { leaf, sites: all & ~(above | on) })
  }
}

// Tests the sites that were too close to call, and returns all that are above and that are on.
fn sort_out(
  tree: Tree,
  query: Query,
  group: Int,
  edges: [Int],
  surely_above: u64,
  unsure: u64,
) -> (u64, u64) {
  var above = surely_above, on = u64(0), rest = unsure
  while rest != 0 {
    site = first_set_bit(rest)
    point = tree.point(group, site)
    if edges.all(edge => query.side(edge, point) is :above) {
      above |= u64(1) << site
    } else if query.is_split and query.side(0, point) is :on {
      on |= u64(1) << site
    }

    rest = clear_first_set_bit(rest)
  }

  (above, on)
}
