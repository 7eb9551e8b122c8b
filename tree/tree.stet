// The groups' hulls, counts and points, in flat lists.
//
// Groups are numbered as in a heap: the root is 1, and the halves of g are 2g and 2g + 1, which
// `forks[g]` describes. `forks[0]` has the root as its second half. All leaves are at one depth, so
// a group that's small enough a level early is passed down whole, as its own second half.

import masks { bitmask_x16 }

import ../geometry/corners { corners_of }
import ../geometry/frame { Cell, Ruler }
import ../geometry/line { Point }
import ../geometry/sketch { Sides }
import ./fork { Fork }
import ./layout { Layout, most_leaf_size }

// A leaf's cells, in its fork's frame. Those past its size mean nothing.
pub type Leaf { cells: [Cell; most_leaf_size] }

pub inline fn Leaf.sides(self, ruler: Ruler) -> Sides {
  var sides = Sides { above: 0, below: 0 }
  for row in 0..4 {
    var heights = [F32(0); 16]
    for k in 0..16 { heights[k] = ruler.height(@cells[16 * row + k]) }
    sides.above |= u64(bitmask_x16(k => heights[k] > ruler.margin)) << (16 * row)
    sides.below |= u64(bitmask_x16(k => heights[k] < -ruler.margin)) << (16 * row)
  }

  sides
}

pub type Tree {
  pub readonly depth: Size,
  pub readonly forks: List<Fork>,
  pub readonly leaves: List<Leaf>,

  // Each leaf has `digits` masks. The dth has binary digit d of the number of items at each site
  // beyond its first.
  digits: Size,
  extras: List<u64>,
}

// `site_at` gives the point and the number of items of each site, in the layout's order.
pub fn Tree.new(layout: Layout, most_at_a_site: Int, site_at: fn(Int) -> (Point, Int)) -> Tree {
  digits = u64(most_at_a_site - 1).bit_width()
  pairs = layout.pair_count()
  var leaves = List.filled(2 * pairs, Leaf { cells: [0; most_leaf_size] })
  var extras = List.filled(2 * pairs * digits, u64(0))
  var level = List<Branch>()
  for pair in 0..pairs {
    level.push(
      pair_of_leaves(
        layout.pair(pair),
        edit leaves.chunk(pair, 2),
        edit extras.chunk(pair, 2 * digits),
        site_at,
      )
    )
  }

  // Each level's forks are added last to first, so the list is reversed at the end.
  var forks = List<Fork>()
  forks.reserve_exact(1 << layout.depth)
  while forks.size + level.size < 1 << layout.depth {
    parents = List.filled_by(level.size.ceil_div(2), i => joined(level.chunk_up_to(i, 2)))
    while level.pop() is some(branch) { forks.push(branch.fork) }
    level = parents
  }

  for branch in take level { forks.push(branch.fork) }
  forks.reverse()
  Tree { depth: layout.depth, forks, leaves, digits, extras }
}

// A group whose fork is made, and whose parent's isn't yet.
type Branch { fork: Fork, corners: List<Point> }

fn Branch.new(
  first: [Point],
  second: [Point],
  counts: [Int; 2],
  points: [Point] = [],
  first_size: Int = 0,
) -> Branch {
  Branch {
    fork: Fork.new(first, second, counts, points, first_size),
    corners: corners_of(first + second),
  }
}

// The root has no sibling.
fn joined(halves: [Branch]) -> Branch {
  (first, second) = (halves[0], halves[halves.size - 1])
  first_count = if halves.size == 2 { first.fork.counts.sum() } else { 0 }
  Branch.new(first.corners, second.corners, [first_count, second.fork.counts.sum()])
}

fn pair_of_leaves(
  bounds: [Int; 3],
  edit leaves: [Leaf],
  edit extras: [u64],
  site_at: fn(Int) -> (Point, Int),
) -> Branch {
  digits = extras.size / 2
  var points = List<Point>(), counts = [0, 0]
  points.reserve_exact(bounds[2] - bounds[0])
  for half in 0..2 {
    for site in 0..bounds[half + 1] - bounds[half] {
      (point, count) = site_at(bounds[half] + site)
      points.push(point)
      counts[half] += count
      if count == 1 { continue }
      for digit in 0..digits {
        extras[half * digits + digit] |= (u64(count - 1) >> digit & 1) << site
      }
    }
  }

  middle = bounds[1] - bounds[0]
  second = corners_of(points[middle..])
  first = if middle > 0 { corners_of(points[..middle]) } else { second }
  branch = Branch.new(first, second, counts, points, middle)
  for site, point in points[..middle] { leaves[0].cells[site] = branch.fork.frame.cell_of(point) }
  for site, point in points[middle..] { leaves[1].cells[site] = branch.fork.frame.cell_of(point) }
  branch
}

// The number of items in a group.
pub inline fn Tree.count_of(self, group: Int) -> Int { @forks[group >> 1].counts[group & 1] }

// A group's position among the leaves. If the root is a leaf, it's the second of its pair.
pub inline fn Tree.leaf_of(self, group: Int) -> Int { group & (@leaves.size - 1) }

// The number of items at some of a leaf's sites.
pub inline fn Tree.count_at(self, leaf: Int, sites: u64) -> Int {
  var count = sites.count_ones()
  for digit, mask in @extras.chunk(leaf, @digits) { count += (sites & mask).count_ones() << digit }
  count
}

// Starts loading what a query will read to open a group.
pub inline fn Tree.prefetch(self, group: Int) {
  if group < @forks.size {
    @forks.prefetch(group)
  } else {
    @leaves.prefetch(@leaf_of(group))
    @extras.prefetch(@leaf_of(group) * @digits)
  }
}

// The exact point of a site in a group that's a leaf.
pub fn Tree.point(self, group: Int, site: Int) -> Point {
  @forks[group / 2].point(group % 2, site, @leaves[@leaf_of(group)].cells[site])
}

// The point of each item.
pub spec fn Tree.points(self) -> [Point] {
  range_list(@forks.size, 2 * @forks.size).flat_map(group => {
    range_list(0, @forks[group / 2].sizes[group % 2]).flat_map(site => {
      List.filled(@count_at(@leaf_of(group), u64(1) << site), @point(group, site))
    })
  })
}
