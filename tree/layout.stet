// Where each leaf's sites are, in a list that's been halved again and again. A first half has
// `size / 2` sites.

// A leaf has a bit for each of its sites in a u64.
pub const most_leaf_size = 64

// The most sites that a group holds without being divided.
pub type LeafSize = Size where 1 <= it <= most_leaf_size

// `bounds` has where each leaf starts, and then where the last one ends.
pub type Layout { pub readonly depth: Size, pub readonly bounds: List<Int> }

pub fn Layout.new(site_count: Size, leaf_size: LeafSize) -> Layout {
  var depth = 0, bounds: List<Int> = [0, site_count]
  while site_count > leaf_size << depth {
    depth += 1
    bounds = List.filled_by(2 * bounds.size - 1, i => {
      start = bounds[i / 2]
      size = bounds[(i + 1) / 2] - start
      if size > leaf_size { start + size / 2 } else { start }
    })
  }

  // Leaves come in pairs, so a root that's a leaf gets an empty one before it.
  if depth == 0 { bounds.insert(0, 0) }
  Layout { depth, bounds }
}

pub fn Layout.pair_count(self) -> Size { @bounds.size / 2 }

// Where a pair of leaves starts, is divided and ends.
pub fn Layout.pair(self, number: Int) -> [Int; 3] {
  [@bounds[2 * number], @bounds[2 * number + 1], @bounds[2 * number + 2]]
}

pub fn Layout.leaf_count(self) -> Size { @bounds.size - 1 }

// A leaf's part of a list that has something for each site.
pub fn Layout.leaf<T: Owned>(self, number: Int, sites: [T]) -> [T] {
  sites[@bounds[number]..@bounds[number + 1]]
}

pub fn Layout.largest_leaf(self) -> Size {
  var largest = 0
  for leaf in 0..@leaf_count() { largest = max(largest, @bounds[leaf + 1] - @bounds[leaf]) }
  largest
}
