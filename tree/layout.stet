// Where each leaf's sites are, in a list that's been halved again and again. A first half has
// `size / 2` sites.

// A leaf has a bit for each of its sites in a u64.
pub const most_leaf_size = 64

// Below about this size, testing a group's points is quicker than testing its halves' hulls.
pub const usual_leaf_size = 64

// The most sites that a group holds without being divided.
pub type LeafSize = Size where 1 <= it <= most_leaf_size

// A list has room for 2^48 sites.
pub type Depth = Size where it <= 48

// `bounds` has where each leaf starts, and then where the last one ends.
pub type Layout {
  pub readonly site_count: Size,
  leaf_size: LeafSize,
  pub readonly depth: Depth,
  pub readonly bounds: List<Int>,
}
  claim @site_count > 0 and @bounds.size == max(1 << @depth, 2) + 1
  claim every group in 1..1 << @depth { @start(group) < @end(group) }
  claim every leaf in 0..@bounds.size - 1 {
    spec group = @first_leaf() + leaf
    @bounds[leaf] == @start(group)
      and @bounds[leaf + 1] == @end(group)
      and leaf % 2 <= @size(group) <= most_leaf_size
  }

pub fn Layout.new(site_count: Size, leaf_size: LeafSize) -> Layout {
  require 0 < site_count <= 1 << 48

  claim result.site_count == site_count

  var depth = 0, bounds: List<Int> = [0, site_count], largest: Int = site_count
  while largest > leaf_size {
    invariant 0 <= depth <= 48
      and 1 <= largest <= 1 << (48 - depth)
      and bounds.size == (1 << depth) + 1

    bounds = halved(bounds, leaf_size, proof_only(site_count), proof_only(largest))
    (depth, largest) = (depth + 1, largest - largest / 2)
  }

  // Leaves come in pairs, so a root that's a leaf gets an empty one before it.
  if depth == 0 { bounds.insert(0, 0) }
  Layout { site_count, leaf_size, depth, bounds }
}

fn halved(
  bounds: [Int],
  leaf_size: LeafSize,
  site_count: ProofOnly<Size>,
  largest: ProofOnly<Int>,
) -> List<Int> {
  proved require 2 <= bounds.size <= (1 << 47) + 1
    and largest > leaf_size
    and is_level(site_count, leaf_size, bounds, largest)

  claim result.size == 2 * bounds.size - 1
    and is_level(site_count, leaf_size, result, largest - largest / 2)

  List.filled_by(2 * bounds.size - 1, i => {
    start = bounds[i / 2]
    size = bounds[(i + 1) / 2] - start
    if size > leaf_size { start + size / 2 } else { start }
  })
}

// The number of the first leaf's group.
pub fn Layout.first_leaf(self) -> Int {
  if @depth == 0 { 0 } else { 1 << @depth }
}

pub fn Layout.pair_count(self) -> Size { @bounds.size / 2 }

// Where a pair of leaves starts, is divided and ends. Generic code can't use a type's claims to
// prove its guards, so each `never` shows it what this returns.
pub fn Layout.pair(self, number: Int) -> (Int, Int, Int) {
  proved require 0 <= number < @pair_count()

  claim result == (@bounds[2 * number], @bounds[2 * number + 1], @bounds[2 * number + 2])
  claim 0 <= result.0 <= result.1 < result.2 <= @site_count
  claim result.1 - result.0 <= most_leaf_size and result.2 - result.1 <= most_leaf_size

  (start, middle, end) = (@bounds[2 * number], @bounds[2 * number + 1], @bounds[2 * number + 2])
  if not (0 <= start <= middle < end <= @site_count) { never }
  if middle - start > most_leaf_size or end - middle > most_leaf_size { never }
  (start, middle, end)
}

pub fn Layout.leaf_count(self) -> Size { @bounds.size - 1 }

// A leaf's part of a list that has something for each site.
pub fn Layout.leaf<T: Owned>(self, number: Int, sites: [T]) -> [T] {
  proved require 0 <= number < @leaf_count() and sites.size == @site_count

  sites[@bounds[number]..@bounds[number + 1]]
}

pub fn Layout.largest_leaf(self) -> Size {
  claim result <= most_leaf_size
  claim every leaf in 0..@leaf_count() { @bounds[leaf + 1] - @bounds[leaf] <= result }

  var largest = 0
  for leaf in 0..@leaf_count() { largest = max(largest, @bounds[leaf + 1] - @bounds[leaf]) }
  largest
}

// Where a group's sites start and end. Groups are numbered as in a heap: the root is 1, and the
// halves of g are 2g and 2g + 1. Group 0 is empty.
spec fn span_of(site_count: Size, leaf_size: LeafSize, group: Int) -> (Int, Int) {
  opaque

  claim 0 <= result.0 <= result.1 <= site_count
  claim if group == 0 { result == (0, 0) }
  claim if group == 1 { result.0 == 0 and result.1 == site_count }
  decreases max(group, 0)

  if group <= 1 {
    return (0, if group == 1 { site_count } else { 0 })
  }

  (start, end) = span_of(site_count, leaf_size, group / 2)
  middle = if end - start > leaf_size { start + (end - start) / 2 } else { start }
  if group % 2 == 0 { (start, middle) } else { (middle, end) }
}

pub spec fn Layout.start(self, group: Int) -> Int { span_of(@site_count, @leaf_size, group).0 }
pub spec fn Layout.end(self, group: Int) -> Int { span_of(@site_count, @leaf_size, group).1 }
pub spec fn Layout.size(self, group: Int) -> Int { @end(group) - @start(group) }

// Whether these are the bounds of the groups at one depth. Until they're small enough to be leaves,
// their sizes differ by at most 1.
spec fn is_level(site_count: Size, leaf_size: LeafSize, bounds: [Int], largest: Int) -> Bool {
  every i in 0..bounds.size - 1 {
    spec size = bounds[i + 1] - bounds[i]
    span_of(site_count, leaf_size, bounds.size - 1 + i) == (bounds[i], bounds[i + 1])
      and i % 2 <= size <= max(largest, leaf_size)
      and (largest <= leaf_size or size >= largest - 1)
  }
}

// A group's sites are its first half's and then its second's, and only the first can have none.
pub proof fn halves_part_group(layout: Layout, group: Int) {
  require group >= 1

  claim layout.start(2 * group) == layout.start(group)
    and layout.end(2 * group + 1) == layout.end(group)
  claim layout.end(2 * group) == layout.start(2 * group + 1)
  claim layout.size(group) == 0 or layout.size(2 * group + 1) > 0
}
