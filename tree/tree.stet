// The groups' hulls, counts and points, in flat lists.
//
// Groups are numbered as in a heap: the root is 1, and the halves of g are 2g and 2g + 1, which
// `forks[g]` describes. `forks[0]` has the root as its second half. All leaves are at one depth, so
// a group that's small enough a level early is passed down whole, as its own second half. The
// walks leave that to `leaf_for` and `is_passed_down`.

part proofs/tree

import parallel

import ../geometry/corners { spans }
import ../geometry/frame { FloatLine, Ruler }
import ../geometry/grid { Cell, Grid, cell_at, position_of }
import ../geometry/hull { Hull }
import ../geometry/line { Line, Point }
import ../geometry/margins { margins_hold, ruler_for }
import ../geometry/sketch { Sides, row_sides }
import ./counts { add_counts }
import ./extras { are_extras, count_items, record_counts, sum_at }
import ./fork { Exact, Fork, Span, is_exact_sketch, is_hull_of, outline_follows_hull, stands_for }
import ./layout { Layout, most_leaf_size }
import ./proofs/plan { Plan, halves_make_whole }
import ./sites { Id, Sites }

// A leaf's cells, in its fork's frame. Those past its size mean nothing.
pub type Leaf { pub readonly cells: [Cell; most_leaf_size] }

inline fn Leaf.sides(self, ruler: Ruler) -> Sides {
  claim result.are_of(@cells, ruler)

  var sides = Sides { above: 0, below: 0 }
  for row in 0..4 {
    invariant sides.are_of(@cells[..16 * row], ruler)

    more = row_sides(@cells[16 * row..16 * row + 16], ruler)
    sides.above |= more.above <<% (16 * row)
    sides.below |= more.below <<% (16 * row)
  }

  sides
}

pub type Digits = Int where 0 <= it < 64

pub type Tree {
  pub readonly depth: Size,
  pub readonly first_leaf: Size,
  pub readonly forks: List<Fork>,
  pub readonly leaves: List<Leaf>,

  // There's one for each fork, and most are none.
  pub readonly exact: List<Box<Exact>?>,

  // Each leaf has `digits` masks, which extras.stet describes.
  pub readonly digits: Digits,
  pub readonly extras: List<u64>,
  pub readonly plan: ProofOnly<Plan>,
}
  claim @depth == @plan.layout.depth and @first_leaf == @plan.layout.first_leaf()
  claim @forks.size == 1 << @depth and @exact.size == @forks.size
  claim @first_leaf + @leaves.size == 2 * @forks.size and @extras.size == @leaves.size * @digits
  claim are_forks(@plan, @forks, @exact, 0)
  claim are_leaves(
    @plan,
    @forks[@first_leaf / 2..],
    @exact[@first_leaf / 2..],
    @leaves,
    @extras,
    @digits,
  )

// `ids` has the sites in the layout's order. It's emptied once the leaves are made.
pub fn Tree.new<T: Owned + Copy, I: Id>(
  layout: Layout,
  sites: Sites<T>,
  edit ids: List<I>,
) -> Tree {
  require ids.size == layout.site_count
  proved require sites.has_all(ids)

  claim is_plan(result.plan, layout, sites, old ids)

  spec plan = Plan {
    layout,
    points: ids.map(id => sites.point_of(id.number())),
    counts: ids.map(id => sites.count_of(id.number())),
  }

  (first_leaf, digits) = (layout.first_leaf(), digits_for(sites.largest_count()))
  var forks = List.filled(1 << layout.depth, Fork.blank())
  var exact = List<Box<Exact>?>.filled(forks.size, none)
  var leaves = List.filled(2 * (forks.size - first_leaf / 2), Leaf { cells: [0; most_leaf_size] })
  var extras = List.filled(leaves.size * digits, u64(0))
  fill_leaves(
    layout,
    sites,
    ids,
    digits,
    edit forks[first_leaf / 2..],
    edit exact[first_leaf / 2..],
    edit leaves,
    edit extras,
    proof_only(plan),
  )

  // Shrinking gives the memory back at once, where dropping the list may not, so the peak is lower.
  ids.clear()
  ids.shrink_to_fit()
  fill_upper_forks(first_leaf / 2, edit forks, edit exact, proof_only(plan))
  Tree {
    depth: layout.depth,
    first_leaf,
    forks,
    leaves,
    exact,
    digits,
    extras,
    plan: proof_only(plan),
  }
}

fn digits_for(largest_count: Int) -> Digits {
  require largest_count > 0

  claim largest_count <= 1 << result

  u64(largest_count - 1).bit_width()
}

// Fills in the leaves, and the last level of forks, which has one for each pair of them.
fn fill_leaves<T: Owned + Copy, I: Id>(
  layout: Layout,
  sites: Sites<T>,
  ids: [I],
  digits: Digits,
  edit forks: [Fork],
  edit exact: [Box<Exact>?],
  edit leaves: [Leaf],
  edit extras: [u64],
  plan: ProofOnly<Plan>,
) {
  require leaves.size == 2 * forks.size, exact.size == forks.size
  proved require leaves.size == layout.leaf_count()
  require ids.size == layout.site_count, extras.size == leaves.size * digits
  proved require is_plan(plan, layout, sites, ids)
    and every count in plan.counts { 1 <= count <= 1 << digits }

  claim are_forks(plan, forks, exact, layout.first_leaf() / 2)
  claim are_leaves(plan, forks, exact, leaves, extras, digits)

  parallel.each_index(forks.size, pair => {
    invariant every done in 0..pair {
      is_fork(plan, layout.first_leaf() / 2 + done, forks[done], exact[done])
        and is_pair(
          plan,
          done,
          forks[done],
          exact[done],
          leaves[2 * done],
          leaves[2 * done + 1],
          extras[done * (2 * digits)..done * (2 * digits) + 2 * digits],
        )
    }

    exact[pair] = fill_pair(
      layout,
      pair,
      sites,
      ids,
      edit forks[pair],
      edit leaves.chunk(pair, 2),
      edit extras.chunk(pair, 2 * digits),
      plan,
    )
  })
}

fn fill_pair<T: Owned + Copy, I: Id>(
  layout: Layout,
  pair: Int,
  sites: Sites<T>,
  ids: [I],
  edit fork: Fork,
  edit leaves: [Leaf],
  edit extras: [u64],
  plan: ProofOnly<Plan>,
) -> Box<Exact>? {
  proved require 0 <= pair < layout.pair_count()
  require leaves.size == 2, extras.size % 2 == 0, extras.size < 128
  require ids.size == layout.site_count
  proved require is_plan(plan, layout, sites, ids)
    and every count in plan.counts { 1 <= count <= 1 << (extras.size / 2) }

  claim is_fork(plan, layout.first_leaf() / 2 + pair, fork, result)
  claim is_pair(plan, pair, fork, result, leaves[0], leaves[1], extras)

  spec group = layout.first_leaf() + 2 * pair
  (start, middle, end) = layout.pair(pair)
  proof pair_bounds(plan, pair)
  points = List.filled_by(end - start, at => sites.point(sites.number_at(ids, start + at)))
  (first, second, digits) = (points[..middle - start], points[middle - start..], extras.size / 2)
  prove first == plan.points_in(group) and second == plan.points_in(group + 1)
  fork.sites = Span { start, sizes: [u32(first.size), u32(second.size)] }
  fork.counts = [
    count_sites(
      sites,
      ids[start..middle],
      edit extras[..digits],
      proof_only(plan.counts_in(group)),
    ),
    count_sites(
      sites,
      ids[middle..end],
      edit extras[digits..],
      proof_only(plan.counts_in(group + 1)),
    ),
  ]

  (grid, exact) = fork.set_hulls(if first.is_empty() { second } else { first }, second, points)
  leaves[0].fill(grid, first)
  leaves[1].fill(grid, second)

  exact
}

fn count_sites<T: Owned + Copy, I: Id>(
  sites: Sites<T>,
  ids: [I],
  edit extras: [u64],
  counts: ProofOnly<List<Int>>,
) -> Int {
  require ids.size <= most_leaf_size, extras.size < 64
  proved require sites.has_all(ids) and counts.size == ids.size
  proved require every i in 0..ids.size {
    counts[i] == sites.count_of(ids[i].number()) and counts[i] <= 1 << extras.size
  }

  claim result == counts.sum() and are_extras(extras, counts)

  record_counts(edit extras, ids.size, counts, site => sites.count(ids[site].number()))
}

fn Leaf.fill(edit self, grid: Grid, points: [Point]) {
  require points.size <= most_leaf_size
  proved require every point in points { grid.has(point) }

  claim every site in 0..points.size { grid.is_at(position_of(@cells[site]), points[site]) }

  for site, point in points { @cells[site] = cell_at(grid.place(point)) }
}

// Fills in the forks before `end`, a level at a time.
fn fill_upper_forks(
  first_filled: Size,
  edit forks: [Fork],
  edit exact: [Box<Exact>?],
  plan: ProofOnly<Plan>,
) {
  require first_filled == forks.size / 2, exact.size == forks.size
  proved require forks.size == 1 << plan.layout.depth
  proved require are_forks(plan, forks[first_filled..], exact[first_filled..], first_filled)

  claim are_forks(plan, forks, exact, 0)
  claim identical(forks[first_filled..], (old forks)[first_filled..])
  claim identical(exact[first_filled..], (old exact)[first_filled..])

  var end = first_filled
  while end > 0 {
    // The levels below are finished.
    invariant 0 <= end <= first_filled
      and every number in end..forks.size { is_fork(plan, number, forks[number], exact[number]) }

    start = end - max(end / 2, 1)
    join(forks[end..], exact[end..], edit forks[start..end], edit exact[start..end], start, plan)
    end = start
  }
}

// Fills in the forks from number `start` on, from those that follow them.
fn join(
  below: [Fork],
  exact_below: [Box<Exact>?],
  edit forks: [Fork],
  edit exact: [Box<Exact>?],
  start: Size,
  plan: ProofOnly<Plan>,
) {
  require exact.size == forks.size, exact_below.size == below.size, forks.size <= max(start, 1)
  require start + forks.size <= below.size
  proved require start + forks.size + below.size == 1 << plan.layout.depth
  proved require are_forks(plan, below, exact_below, start + forks.size)

  claim are_forks(plan, forks, exact, start)

  end = start + forks.size
  parallel.each_index(forks.size, at => {
    // The root has no sibling, so it's both halves of its fork.
    second = 2 * (start + at) + 1 - end
    first = max(second - 1, 0)
    exact[at] = join_pair(
      edit forks[at],
      start + at,
      below[first],
      exact_below[first],
      below[second],
      exact_below[second],
      plan,
    )
  })
}

fn join_pair(
  edit fork: Fork,
  number: Int,
  first: Fork,
  first_exact: Box<Exact>?,
  second: Fork,
  second_exact: Box<Exact>?,
  plan: ProofOnly<Plan>,
) -> Box<Exact>? {
  proved require number >= 0 and 2 * number + 1 < 1 << plan.layout.depth
  proved require is_fork(plan, max(2 * number, 1), first, first_exact)
    and is_fork(plan, 2 * number + 1, second, second_exact)

  claim is_fork(plan, number, fork, result)

  spec (left, right) = (max(2 * number, 1), 2 * number + 1)
  (first_count, first_corners) = whole_of(first, first_exact, proof_only(left), plan)
  (second_count, second_corners) = whole_of(second, second_exact, proof_only(right), plan)
  fork.counts = [if number > 0 { first_count } else { 0 }, second_count]
  (_, exact) = fork.set_hulls(first_corners, second_corners, [])
  proof {
    outline_follows_hull(fork, exact, 0, first_corners, plan.around(2 * number))

    // The same goes for the second half.
    outline_follows_hull(fork, exact, 1, second_corners, plan.around(right))
  }

  exact
}

// The number of items in both halves, and the corners of both.
fn whole_of(
  fork: Fork,
  exact: Box<Exact>?,
  group: ProofOnly<Int>,
  plan: ProofOnly<Plan>,
) -> (Int, List<Point>) {
  proved require 1 <= group < 1 << plan.layout.depth and is_fork(plan, group, fork, exact)

  claim result.0 == plan.counts_in(group).sum()
  claim result.1.size > 0 and spans(result.1, plan.around(group))

  proof halves_make_whole(plan, group)
  first = fork.corners(exact, 0, proof_only(plan.around(2 * group)))
  second = fork.corners(exact, 1, proof_only(plan.around(2 * group + 1)))
  proof both_span(
    first,
    plan.around(2 * group),
    second,
    plan.around(2 * group + 1),
    plan.around(group),
  )
  (add_counts(fork.counts[0], fork.counts[1]), first + second)
}

// Where a leaf's sites are: its number among the leaves, and its stretch of the layout's order.
pub data Extent { leaf: Size, start: Size, size: Size }

pub inline fn Tree.extent_of(self, group: Int) -> Extent {
  proved require @has_leaf(group)

  claim result.leaf == group - @first_leaf and result.start == @plan.layout.start(group)
  claim result.size == @plan.layout.size(group) and result.size <= most_leaf_size

  proof leaf_is_described(self, group)
  span = @forks[group >> 1].sites
  Extent { leaf: group - @first_leaf, start: span.start_of(group & 1), size: span.sizes[group & 1] }
}

// Whether a leaf came a level early, so that it's just its parent again.
pub inline fn Tree.is_passed_down(self, leaf: Int) -> Bool {
  proved require @has_leaf(leaf)

  claim result == (leaf > 1 and @plan.layout.size(2 * (leaf / 2)) == 0)

  proof leaf_is_described(self, 2 * (leaf / 2))
  @forks[leaf >> 1].sites.sizes[0] == 0 and leaf > 1
}

// The leaf that has a group's sites. It's none if the group is divided into halves.
pub inline fn Tree.leaf_for(self, group: Int) -> Int? {
  proved require group >= 1 and @has_group(group)

  spec layout = @plan.layout
  claim if result is some(leaf) {
    @has_leaf(leaf)
      and layout.start(leaf) == layout.start(group)
      and layout.end(leaf) == layout.end(group)
  } else {
    group < @forks.size and layout.size(2 * group) > 0 and layout.size(2 * group + 1) > 0
  }

  if group >= @forks.size { return group }
  second = 2 * group + 1
  if second >= @forks.size and @is_passed_down(second) { second } else { none }
}

// Returns a bit for each of a leaf's sites that's surely above a line, and for each that's surely
// below it. `floats` is the line's own form for estimates.
pub inline fn Tree.site_sides(self, group: Int, floats: FloatLine, line: ProofOnly<Line>) -> Sides {
  proved require @has_leaf(group)
  proved require identical(
    @forks[group / 2].frame.ruler(floats),
    ruler_for(@forks[group / 2].frame, line),
  )

  spec points = @plan.points_in(group)
  claim not margins_hold() or every k in 0..points.size {
    (line.height(points[k]) > 0 or not has_bit(result.above, k))
      and (line.height(points[k]) < 0 or not has_bit(result.below, k))
  }

  (frame, leaf) = (@forks[group >> 1].frame, @leaves[group - @first_leaf])
  proof leaf_is_described(self, group)
  prove not margins_hold() or every k in 0..points.size {
    (line.height(points[k]) > 0 or not ruler_for(frame, line).says_above(leaf.cells[k]))
      and (line.height(points[k]) < 0 or not ruler_for(frame, line).says_below(leaf.cells[k]))
  }

  leaf.sides(frame.ruler(floats))
}

// The number of items in a group.
pub inline fn Tree.count_of(self, group: Int) -> Int {
  proved require @has_group(group)

  claim result == @plan.counts_in(group).sum()

  @forks[group >> 1].counts[group & 1]
}

// The number of items at some sites of a leaf.
pub inline fn Tree.count_at(self, leaf: Size, sites: u64) -> Int {
  spec counts = @plan.counts_in(@first_leaf + leaf)
  proved require leaf < @leaves.size and every k in counts.size..64 { not has_bit(sites, k) }

  claim result == sum_at(sites, counts)

  group = @first_leaf + leaf
  proof leaf_is_described(self, group)
  proof group_is_described(self, group)
  fork = @forks[group >> 1]
  spare = fork.counts[group & 1] - fork.sites.sizes[group & 1]
  count_items(@extras.chunk(leaf, @digits), sites, spare, proof_only(counts))
}

// Starts loading what a query will read to open a group.
pub inline fn Tree.prefetch(self, group: Int) {
  if group < @forks.size {
    @forks.prefetch(group)
  } else {
    @leaves.prefetch(group -% @first_leaf)
    @extras.prefetch((group -% @first_leaf) *% @digits)
  }
}

pub fn Tree.prefetch_hull(self, group: Int) {
  proved require @has_group(group)

  if @exact[group / 2] is some(exact) { exact.hulls[group % 2].prefetch() }
}

pub fn Tree.prefetch_points(self, group: Int) {
  proved require @has_group(group)

  if @forks[group / 2].frame.is_exact() { return }
  exact = @exact[group / 2] else return
  first = group % 2 * @forks[group / 2].sites.sizes[0]
  for site in 0..most_leaf_size by 4 { exact.points.prefetch(first + site) }
}

// A hull that the tree keeps, or one that was rebuilt from a sketch that lost nothing.
pub type ExactHull = kept(read Hull) | rebuilt(Hull)

pub inline fn ExactHull.get(self) -> read Hull {
  match self {
    :kept(hull) => hull
    :rebuilt(hull) => hull
  }
}

pub inline fn Tree.hull_of(self, group: Int) -> ExactHull {
  proved require @has_group(group)

  claim result.get().is_around(@plan.around(group))

  if @kept_hull(group) is some(hull) { :kept(hull) } else { :rebuilt(@sketched_hull(group)) }
}

// A group's exact hull, if its sketch lost something.
fn Tree.kept_hull(self, group: Int) -> read Hull? {
  proved require @has_group(group)

  claim if result is some(hull) {
    hull.is_around(@plan.around(group))
  } else {
    @is_sketched_exactly(group)
  }

  exact = try @exact[group / 2]
  exact.hulls[group % 2]
}

// A group's exact hull, if its sketch lost nothing.
fn Tree.sketched_hull(self, group: Int) -> Hull {
  proved require @has_group(group) and @is_sketched_exactly(group)

  claim result.is_around(@plan.around(group))

  corners = @forks[group / 2].corners(none, group % 2, proof_only(@plan.around(group)))
  Hull.around(corners)
}

// One of a group's points.
pub fn Tree.corner(self, group: Int) -> Point {
  proved require @has_group(group)

  claim @plan.around(group).has(result)

  if @kept_hull(group) is some(hull) { return hull.ends().0 }
  fork = @forks[group / 2]
  proof group_is_described(self, group)
  fork.frame.point_at(fork.sketches[group % 2].corners[0])
}

// The exact point of a site in a group that's a leaf.
pub fn Tree.point(self, group: Int, site: Int) -> Point {
  proved require @has_leaf(group) and 0 <= site < @plan.layout.size(group)

  claim result == @plan.points_in(group)[site]

  proof leaf_is_described(self, group)
  fork = @forks[group / 2]
  if fork.frame.is_exact() {
    return fork.frame.point_at(@leaves[group - @first_leaf].cells[site])
  }

  exact = @exact[group / 2] else never
  exact.points[group % 2 * fork.sites.sizes[0] + site]
}

pub spec fn Tree.has_group(self, group: Int) -> Bool { 0 <= group < 2 * @forks.size }
pub spec fn Tree.has_leaf(self, group: Int) -> Bool { @first_leaf <= group < 2 * @forks.size }

spec fn Tree.is_sketched_exactly(self, group: Int) -> Bool { @exact.get(group / 2) is some(none) }

pub spec fn is_plan<T: Owned + Copy, I: Id>(
  plan: Plan,
  layout: Layout,
  sites: Sites<T>,
  ids: [I],
) -> Bool {
  plan.layout == layout
    and ids.size == layout.site_count
    and sites.has_all(ids)
    and every i in 0..ids.size {
      plan.points[i] == sites.point_of(ids[i].number())
        and plan.counts[i] == sites.count_of(ids[i].number())
    }
}
