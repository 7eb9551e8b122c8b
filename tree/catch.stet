// What a walk found on one side: whole groups, and shares of the leaves that it opened.

import ./counts { add_counts }
import ./extras { sum_at }
import ./layout { Layout }
import ./tree { Tree }

// A bit for each of a leaf's sites that's on one side, and for each of its other sites. Its first
// site is at `start` in the order of them all.
pub data Share { leaf: Size, start: Size, sites: u64, others: u64 }

pub data Catch { groups: List<Int> = [], shares: List<Share> = [] }

// The number of items.
pub simd fn Catch.count(self, tree: Tree) -> Int {
  spec layout = tree.plan.layout
  spec counts = tree.plan.counts
  proved require @fits(layout)

  claim result == @weight(layout, counts)

  var count = 0
  for at, group in @groups {
    invariant count == @groups[..at].sum(each => group_weight(layout, counts, each))

    proof unfold group_weight(layout, counts, group)
    count = add_counts(count, tree.count_of(group))
  }

  spec in_groups = count
  for at, share in @shares {
    invariant count == in_groups + @shares[..at].sum(each => share_weight(layout, counts, each))

    proof unfold share_weight(layout, counts, share)
    proof unfold is_share(share, layout)
    count = add_counts(count, tree.count_at(share.leaf, share.sites))
  }

  count
}

pub spec fn Catch.fits(self, layout: Layout) -> Bool {
  (every group in @groups { 1 <= group < 2 << layout.depth })
    and every share in @shares { is_share(share, layout) }
}

pub spec fn is_share(share: Share, layout: Layout) -> Bool {
  opaque

  group = layout.first_leaf() + share.leaf
  share.leaf < layout.leaf_count() and share.start == layout.start(group) and every k in 0..64 {
    (has_bit(share.sites, k) or has_bit(share.others, k)) == (k < layout.size(group))
  }
}

pub spec fn Catch.has_no_empty_group(self, layout: Layout) -> Bool {
  every group in @groups { layout.size(group) > 0 }
}

// What its sites add up to, given a weight for each of the layout's.
pub spec fn Catch.weight(self, layout: Layout, weights: [Int]) -> Int {
  @groups.sum(group => group_weight(layout, weights, group))
    + @shares.sum(share => share_weight(layout, weights, share))
}

pub spec fn group_weight(layout: Layout, weights: [Int], group: Int) -> Int {
  opaque

  weights_in(layout, weights, group).sum()
}

pub spec fn share_weight(layout: Layout, weights: [Int], share: Share) -> Int {
  opaque

  sum_at(share.sites, weights_in(layout, weights, layout.first_leaf() + share.leaf))
}

pub spec fn weights_in(layout: Layout, weights: [Int], group: Int) -> [Int] {
  if weights.size == layout.site_count {
    weights[layout.start(group)..layout.end(group)]
  } else {
    []
  }
}
