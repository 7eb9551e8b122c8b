// The values of a tree's sites and the totals of its groups. They're kept apart from the tree, so
// that a count never loads them.

import masks { clear_first_set_bit, first_set_bit }

import ./layout { Layout }
import ./walk { Catch }

pub type Totals<T: Owned + Copy> {
  combine: fn(take T, T) -> T,
  groups: List<T>,

  // Each leaf has `stride` places, and those past its size mean nothing.
  stride: Size,
  sites: List<T>,
}

// `value_at` gives each site's total, in the layout's order.
pub fn Totals.new(
  layout: Layout,
  take combine: fn(take T, T) -> T,
  value_at: fn(Int) -> T,
) -> Totals<T> {
  (bounds, first_leaf, leaf_count) = (layout.bounds[..], 1 << layout.depth, 2 * layout.pair_count())
  var stride = 0
  for leaf in 0..leaf_count { stride = max(stride, bounds[leaf + 1] - bounds[leaf]) }

  var sites = List.filled(leaf_count * stride, value_at(0))
  var groups = List.filled(2 * first_leaf, value_at(0))
  for leaf in 0..leaf_count {
    edit values = sites.chunk(leaf, stride)[..bounds[leaf + 1] - bounds[leaf]]
    for site, edit value in values { value = value_at(bounds[leaf] + site) }
    if values.is_empty() { continue }
    var total = values[0]
    for value in values[1..] { total = combine(total, value) }
    groups[first_leaf | leaf] = total
  }

  for group in reverse 1..first_leaf {
    leaf = 2 * group - first_leaf
    is_undivided = leaf >= 0 and bounds[leaf] == bounds[leaf + 1]
    groups[group] = if is_undivided {
      groups[2 * group + 1]
    } else {
      combine(groups[2 * group], groups[2 * group + 1])
    }
  }

  Totals { combine, groups, stride, sites }
}

// Combines all that a walk found on one side.
pub fn Totals.of(self, found: Catch) -> T? {
  for group in found.groups { @groups.prefetch(group) }
  var total: T? = none
  for group in found.groups { @add(edit total, @groups[group]) }
  for i, share in found.shares {
    if found.shares.get(i + 4) is some(later) {
      for site in 0..@stride by 8 { @sites.prefetch(later.leaf * @stride + site) }
    }

    if share.sites == 0 { continue }
    values = @sites.chunk(share.leaf, @stride)
    var sum = values[first_set_bit(share.sites)], rest = clear_first_set_bit(share.sites)
    while rest != 0 {
      sum = @combine(sum, values[first_set_bit(rest)])
      rest = clear_first_set_bit(rest)
    }

    @add(edit total, sum)
  }

  total
}

pub fn Totals.add(self, edit total: T?, part: T) {
  total = if total.take() is some(so_far) { @combine(so_far, part) } else { part }
}
