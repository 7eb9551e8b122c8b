// The groups' hulls, counts and points, in flat lists.
//
// Groups are numbered as in a heap: the root is 1, and the halves of g are 2g and 2g + 1, which
// `forks[g]` describes. `forks[0]` has the root as its second half. All leaves are at one depth, so
// a group that's small enough a level early is passed down whole, as its own second half.

import masks { bitmask_x16 }
import parallel

import ../geometry/corners { corners_of }
import ../geometry/frame { Ruler }
import ../geometry/grid { Cell, Grid, cell_at }
import ../geometry/hull { Hull }
import ../geometry/line { Point }
import ../geometry/sketch { Sides }
import ./fork { Exact, Fork, Span }
import ./layout { Layout, most_leaf_size }
import ./sites { Id, Sites }

// A leaf's cells, in its fork's frame. Those past its size mean nothing.
pub type Leaf { cells: [Cell; most_leaf_size] }

pub inline fn Leaf.sides(self, ruler: Ruler) -> Sides {
  var sides = Sides { above: 0, below: 0 }
  for row in 0..4 {
    var heights = [F32(0); 16]
    for k in 0..16 { heights[k] = ruler.height(@cells[16 * row + k]) }
    sides.above |= u64(bitmask_x16(k => heights[k] > ruler.margin)) << (16 * row)
    sides.below |= u64(bitmask_x16(k => heights[k] < -ruler.margin)) << (16 * row)
  }

  sides
}

type Digits = Int where 0 <= it < 64

pub type Tree {
  pub readonly depth: Size,
  pub readonly forks: List<Fork>,
  pub readonly leaves: List<Leaf>,

  // There's one for each fork, and most are none.
  exact: List<Box<Exact>?>,

  // Each leaf has `digits` masks. The dth has binary digit d of the number of items at each site
  // beyond its first.
  digits: Digits,
  extras: List<u64>,
}

// `ids` has the sites in the layout's order. It's emptied once the leaves are made.
pub fn Tree.new<T: Owned + Copy, I: Id>(
  layout: Layout,
  sites: Sites<T>,
  edit ids: List<I>,
) -> Tree {
  (pairs, digits) = (layout.pair_count(), u64(sites.largest_count() - 1).bit_width())
  var forks = List.filled(1 << layout.depth, Fork.blank())
  var exact = List<Box<Exact>?>.filled(forks.size, none)
  var leaves = List.filled(2 * pairs, Leaf { cells: [0; most_leaf_size] })
  var extras = List.filled(2 * pairs * digits, u64(0))
  edit last_forks = forks[forks.size - pairs..]
  edit last_exact = exact[exact.size - pairs..]
  parallel.each_index(pairs, pair => {
    edit fork = last_forks[pair]
    points = gather(layout.pair(pair), edit fork, edit extras.chunk(pair, 2 * digits), at => {
      number = sites.number_at(ids, at)
      (sites.point(number), sites.count(number))
    })

    (first, second) = (points[..fork.sites.sizes[0]], points[fork.sites.sizes[0]..])
    second_corners = corners_of(second)
    first_corners = corners_of(if first.is_empty() { second } else { first })
    grid = Grid.around(first_corners + second_corners)
    last_exact[pair] = fork.set_hulls(grid, first_corners, second_corners, points)
    edit both = leaves.chunk(pair, 2)
    for site, point in first { both[0].cells[site] = cell_at(grid.place(point)) }
    for site, point in second { both[1].cells[site] = cell_at(grid.place(point)) }
  })

  // Shrinking gives the memory back at once, where dropping the list may not, so the peak is lower.
  ids.clear()
  ids.shrink_to_fit()
  for depth in reverse 0..layout.depth {
    (start, end) = ((1 << depth) / 2, 1 << depth)
    join(forks[end..2 * end], exact[end..2 * end], edit forks[start..end], edit exact[start..end])
  }

  Tree { depth: layout.depth, forks, leaves, exact, digits, extras }
}

// Counts the items in a pair of leaves, and returns their points.
fn gather(
  bounds: [Int; 3],
  edit fork: Fork,
  edit extras: [u64],
  site_at: fn(Int) -> (Point, Int),
) -> List<Point> {
  digits = extras.size / 2
  sizes = [u32(bounds[1] - bounds[0]), u32(bounds[2] - bounds[1])]
  fork.sites = Span { start: bounds[0], sizes }
  fork.counts = [sizes[0], sizes[1]]
  List.filled_by(bounds[2] - bounds[0], at => {
    (point, count) = site_at(bounds[0] + at)
    if count > 1 {
      (half, site) = if at < sizes[0] { (0, at) } else { (1, at - sizes[0]) }
      fork.counts[half] += count - 1
      for digit in 0..digits {
        extras[half * digits + digit] |= ((u64(count - 1) >> digit) & 1) << site
      }
    }

    point
  })
}

// Fills in a level's forks from those below it. The root has no sibling, so it's both halves of its
// fork, and the first has no items.
fn join(below: [Fork], exact_below: [Box<Exact>?], edit forks: [Fork], edit exact: [Box<Exact>?]) {
  parallel.each_index(forks.size, at => {
    (first, second) = (2 * at, min(2 * at + 1, below.size - 1))
    edit fork = forks[at]
    fork.counts = [
      if first < second { below[first].counts.sum() } else { 0 },
      below[second].counts.sum(),
    ]
    first_corners = below[first].corners(exact_below[first])
    second_corners = below[second].corners(exact_below[second])
    grid = Grid.around(first_corners + second_corners)
    exact[at] = fork.set_hulls(grid, first_corners, second_corners, [])
  })
}

// The number of items in a group.
pub inline fn Tree.count_of(self, group: Int) -> Int { @forks[group >> 1].counts[group & 1] }

// A group's position among the leaves. If the root is a leaf, it's the second of its pair.
pub inline fn Tree.leaf_of(self, group: Int) -> Int { group & (@leaves.size - 1) }

// The number of items at some sites of a group that's a leaf.
pub inline fn Tree.count_at(self, group: Size, sites: u64) -> Int {
  if @digits == 0 { return sites.count_ones() }

  // Few sites have over two items, so the first digit usually accounts for all of a leaf's.
  (fork, start) = (@forks[group >> 1], @leaf_of(group) * @digits)
  var count = sites.count_ones() + (sites & @extras[start]).count_ones()
  if fork.sites.sizes[group & 1] + @extras[start].count_ones() == fork.counts[group & 1] {
    return count
  }

  for digit in 1..@digits {
    count += (sites & @extras[start + digit]).count_ones() << digit
  }

  count
}

// Starts loading what a query will read to open a group.
pub inline fn Tree.prefetch(self, group: Int) {
  if group < @forks.size {
    @forks.prefetch(group)
  } else {
    @leaves.prefetch(@leaf_of(group))
    @extras.prefetch(@leaf_of(group) * @digits)
  }
}

pub fn Tree.prefetch_hull(self, group: Int) {
  if @exact[group / 2] is some(exact) { exact.hulls[group % 2].prefetch() }
}

pub fn Tree.prefetch_points(self, group: Int) {
  if @forks[group / 2].frame.is_exact() { return }
  exact = @exact[group / 2] else return
  first = group % 2 * @forks[group / 2].sites.sizes[0]
  for site in 0..most_leaf_size by 4 { exact.points.prefetch(first + site) }
}

// Passes a group's exact hull to `use`.
pub fn Tree.with_hull<R: Owned>(self, group: Int, use: fn(Hull) -> R) -> R {
  if @exact[group / 2] is some(exact) { return use(exact.hulls[group % 2]) }
  fork = @forks[group / 2]
  use(Hull.around(fork.sketches[group % 2].points(fork.frame)))
}

// The exact point of a site in a group that's a leaf.
pub fn Tree.point(self, group: Int, site: Int) -> Point {
  fork = @forks[group / 2]
  if fork.frame.is_exact() {
    return fork.frame.point_at(@leaves[@leaf_of(group)].cells[site])
  }

  exact = @exact[group / 2] else panic("a coarse frame's points are kept")
  exact.points[group % 2 * fork.sites.sizes[0] + site]
}

// The point of each item.
pub spec fn Tree.points(self) -> [Point] {
  range_list(@forks.size, 2 * @forks.size).flat_map(group => {
    range_list(0, @forks[group / 2].sites.sizes[group % 2]).flat_map(site => {
      List.filled(@count_at(group, u64(1) << site), @point(group, site))
    })
  })
}
