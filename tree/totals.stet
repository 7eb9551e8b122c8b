// The values of a tree's sites and the totals of its groups. They're kept apart from the tree, so
// that a count never loads them.

import masks { clear_first_set_bit, first_set_bit }
import parallel

import ./layout { Layout }
import ./walk { Catch }

pub type Totals<T: Owned + Copy> { combine: fn(take T, T) -> T, groups: List<T>, sites: List<T> }

// `value_at` gives each site's total, in the layout's order.
pub fn Totals.new(
  layout: Layout,
  take combine: fn(take T, T) -> T,
  value_at: pure fn(Int) -> T,
) -> Totals<T> {
  sites = parallel.filled_by(layout.site_count(), value_at)

  // A group that has no sites, or isn't a leaf, gets any value for now.
  first_leaf = 1 << layout.depth
  var groups = parallel.filled_by(2 * first_leaf, group => {
    values = if group < first_leaf { [] } else { layout.leaf(group % layout.leaf_count(), sites) }
    if values.is_empty() { sites[0] } else { fold(values, combine) }
  })

  for group in reverse 1..first_leaf {
    has_empty_half =
      2 * group >= first_leaf and layout.leaf(2 * group - first_leaf, sites).is_empty()
    groups[group] = fold(groups[2 * group + Int(has_empty_half)..2 * group + 2], combine)
  }

  Totals { combine, groups, sites }
}

fn fold<T: Owned + Copy>(values: [T], combine: fn(take T, T) -> T) -> T {
  var total = values[0]
  for value in values[1..] { total = combine(total, value) }
  total
}

// Combines all that a walk found on one side.
pub fn Totals.of(self, found: Catch) -> T? {
  for group in found.groups { @groups.prefetch(group) }
  var total: T? = none
  for group in found.groups { @add(edit total, @groups[group]) }
  for i, share in found.shares {
    if found.shares.get(i + 4) is some(later) {
      for site in 0..64 by 8 { @sites.prefetch(later.start + site) }
    }

    if share.sites == 0 { continue }
    values = @sites[share.start..]
    var sum = values[first_set_bit(share.sites)], rest = clear_first_set_bit(share.sites)
    while rest != 0 {
      sum = @combine(sum, values[first_set_bit(rest)])
      rest = clear_first_set_bit(rest)
    }

    @add(edit total, sum)
  }

  total
}

pub fn Totals.add(self, edit total: T?, part: T) {
  total = if total.take() is some(so_far) { @combine(so_far, part) } else { part }
}
