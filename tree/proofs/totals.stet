// Why a total takes each of its sites' values once.

part of totals

// Whether each value went into a sum as often as into a range of others.
spec fn is_total<T: Owned + Copy>(total: Sum<T>, values: [Sum<T>], start: Int, end: Int) -> Bool {
  opaque

  0 <= start <= end <= values.size and every value: T {
    total.times(value) == times_in_each(values, value)[start..end].sum()
  }
}

spec fn is_group_total<T: Owned + Copy>(
  total: Sum<T>,
  group: Int,
  layout: Layout,
  sites: [Sum<T>],
) -> Bool {
  layout.size(group) == 0 or is_total(total, sites, layout.start(group), layout.end(group))
}

spec fn is_row_total<T: Owned + Copy>(
  total: Sum<T>,
  leaf: Int,
  row: Int,
  layout: Layout,
  sites: [Sum<T>],
) -> Bool {
  group = layout.first_leaf() + leaf
  (start, end) = (layout.start(group) + row * row_size, layout.end(group))
  start >= end or is_total(total, sites, start, min(start + row_size, end))
}

spec fn are_rows<T: Owned + Copy>(
  rows: [Sum<T>],
  stride: Stride,
  layout: Layout,
  sites: [Sum<T>],
) -> Bool {
  opaque

  rows.size == layout.leaf_count() * stride and every leaf in 0..layout.leaf_count() {
    layout.size(layout.first_leaf() + leaf) <= stride * row_size and every row in 0..stride {
      rows.get(leaf * stride + row) is some(total) and is_row_total(total, leaf, row, layout, sites)
    }
  }
}

proof fn leaf_has_rows<T: Owned + Copy>(
  rows: [Sum<T>],
  stride: Stride,
  layout: Layout,
  sites: [Sum<T>],
  leaf: Int,
) {
  require are_rows(rows, stride, layout, sites), 0 <= leaf < layout.leaf_count()

  claim 0 <= leaf * stride
    and leaf * stride + stride <= rows.size
    and layout.size(layout.first_leaf() + leaf) <= stride * row_size
  claim every row in 0..stride {
    is_row_total(rows[leaf * stride + row], leaf, row, layout, sites)
  }
}

spec fn are_within(positions: [Int], size: Int) -> Bool {
  every at in positions { 0 <= at < size }
}

spec fn listed_sum(positions: [Int], weights: [Int]) -> Int {
  positions.sum(at => weights.get(at) else 0)
}

spec fn Totals.weight_of(self, shares: [Share], value: T) -> Int {
  shares.sum(share => share_weight(@layout, times_in_each(@sites, value), share))
}

spec fn Totals.is_listed(self, shares: [Share], rows: [Int], sites: [Int]) -> Bool {
  are_within(rows, @rows.size) and are_within(sites, @sites.size) and every value: T {
    listed_sum(rows, times_in_each(@rows, value)) + listed_sum(sites, times_in_each(@sites, value))
      == @weight_of(shares, value)
  }
}

proof fn groups_weigh<T: Owned + Copy>(totals: Totals<T>, groups: [Int]) {
  spec layout = totals.layout

  require every group in groups { 1 <= group < totals.groups.size }

  claim every value: T {
    if every group in groups { layout.size(group) > 0 } {
      listed_sum(groups, times_in_each(totals.groups, value))
        == groups.sum(group => group_weight(layout, times_in_each(totals.sites, value), group))
    }
  } by {
    prove every group in groups {
      layout.size(group) == 0
        or totals.groups[group].times(value)
          == group_weight(layout, times_in_each(totals.sites, value), group)
    }
  }
}

spec fn byte_of(mask: u64, row: Int) -> u64 {
  require 0 <= row < 8

  (mask >> (8 * row)) & 0xff
}

spec fn is_by_row(share: Share, whole: u8, loose: u64) -> Bool {
  opaque

  (every row in 0..8 {
    has_bit(whole, row) == (byte_of(share.sites, row) != 0 and byte_of(share.others, row) == 0)
  })
    and every k in 0..64 {
      has_bit(loose, k) == (has_bit(share.sites, k) and not has_bit(whole, k / 8))
    }
}

proof fn byte_has_bits(mask: u64, row: Int) {
  require 0 <= row < 8

  claim (byte_of(mask, row) == 0) == every k in 0..8 { not has_bit(mask, 8 * row + k) }
}

// Whether a share of a leaf with `size` sites is some whole rows, and some loose sites in the
// others.
spec fn is_cut_by_row(sites: u64, whole: u8, loose: u64, size: Int) -> Bool {
  (every row in 0..8 { not has_bit(whole, row) or 8 * row < size }) and every k in 0..64 {
    (k < size or not has_bit(sites, k))
      and if has_bit(whole, k / 8) {
        has_bit(sites, k) == (k < size) and not has_bit(loose, k)
      } else {
        has_bit(loose, k) == has_bit(sites, k)
      }
  }
}

proof fn share_is_cut_by_row(share: Share, whole: u8, loose: u64, layout: Layout) {
  require is_share(share, layout), is_by_row(share, whole, loose)

  spec size = layout.size(layout.first_leaf() + share.leaf)
  claim is_cut_by_row(share.sites, whole, loose, size)

  prove every row in 0..8 { not has_bit(whole, row) or 8 * row < size } by {
    byte_has_bits(share.sites, row)
  }
}

spec fn marked_sum(mask: u64, base: Int, end: Int, weights: [Int]) -> Int {
  listed_sum(positions_of(mask, base, end), weights)
}

proof fn marked_range(mask: u64, other: u64, base: Int, from: Int, to: Int, weights: [Int]) {
  require 0 <= base, 0 <= from <= to

  spec added = marked_sum(mask, base, to, weights) - marked_sum(mask, base, from, weights)
  claim if (every k in from..to { not has_bit(mask, k) }) { added == 0 }
  claim if base + to <= weights.size and (every k in from..to { has_bit(mask, k) }) {
    added == weights[base + from..base + to].sum()
  }

  claim if (every k in from..to { has_bit(mask, k) == has_bit(other, k) }) {
    added == marked_sum(other, base, to, weights) - marked_sum(other, base, from, weights)
  }

  decreases to

  if from < to { marked_range(mask, other, base, from, to - 1, weights) }
}

proof fn marked_is_sum_at(mask: u64, base: Int, size: Int, weights: [Int]) {
  require 0 <= base, 0 <= size, base + size <= weights.size

  claim marked_sum(mask, base, size, weights) == sum_at(mask, weights[base..base + size])
  decreases size

  if size > 0 { marked_is_sum_at(mask, base, size - 1, weights) }
}

proof fn rows_add_up(
  sites: u64,
  whole: u8,
  loose: u64,
  first_row: Int,
  row_weights: [Int],
  start: Int,
  size: Int,
  weights: [Int],
  rows: Int,
) {
  require 0 <= rows <= 8,
    0 <= start,
    0 <= size <= 64,
    start + size <= weights.size,
    is_cut_by_row(sites, whole, loose, size)
  require every row in 0..8 {
    8 * row >= size
      or row_weights.get(first_row + row)
        == weights[start + 8 * row..start + min(8 * row + 8, size)].sum()
  }

  claim marked_sum(whole, first_row, rows, row_weights)
      + marked_sum(loose, start, 8 * rows, weights)
    == marked_sum(sites, start, 8 * rows, weights)
  decreases rows

  if rows > 0 {
    (row, from, to) = (rows - 1, 8 * rows - 8, 8 * rows)
    rows_add_up(sites, whole, loose, first_row, row_weights, start, size, weights, row)
    marked_range(loose, sites, start, from, to, weights)
    if has_bit(whole, row) {
      marked_range(sites, sites, start, from, min(to, size), weights)
      marked_range(sites, sites, start, min(to, size), to, weights)
    }
  }
}

proof fn share_weighs<T: Owned + Copy>(
  totals: Totals<T>,
  share: Share,
  whole: u8,
  loose: u64,
  value: T,
) {
  spec layout = totals.layout

  require is_share(share, layout), is_by_row(share, whole, loose)

  spec first_row = share.leaf * totals.stride
  spec weights = times_in_each(totals.sites, value)
  claim marked_sum(whole, first_row, 8, times_in_each(totals.rows, value))
      + marked_sum(loose, share.start, 64, weights)
    == share_weight(layout, weights, share)

  (start, size) = (share.start, layout.size(layout.first_leaf() + share.leaf))
  share_is_cut_by_row(share, whole, loose, layout)
  prove every row in 0..8 {
    8 * row >= size
      or times_in_each(totals.rows, value).get(first_row + row)
        == weights[start + 8 * row..start + min(8 * row + 8, size)].sum()
  } by {
    if 8 * row < size {
      prove is_row_total(totals.rows[first_row + row], share.leaf, row, layout, totals.sites)
    }
  }

  rows_add_up(
    share.sites,
    whole,
    loose,
    first_row,
    times_in_each(totals.rows, value),
    start,
    size,
    weights,
    8,
  )
  marked_range(share.sites, share.sites, start, size, 64, weights)
  marked_is_sum_at(share.sites, start, size, weights)
}

proof fn share_is_listed<T: Owned + Copy>(
  totals: Totals<T>,
  before: [Share],
  share: Share,
  whole: u8,
  loose: u64,
  rows: [Int],
  sites: [Int],
) {
  require is_share(share, totals.layout),
    is_by_row(share, whole, loose),
    totals.is_listed(before, rows, sites)

  spec more_rows = positions_of(whole, share.leaf * totals.stride, 8)
  spec more_sites = positions_of(loose, share.start, 64)
  claim share.start <= 1 << 48 and share.leaf * totals.stride <= 1 << 56
  claim totals.is_listed(before + [share], rows + more_rows, sites + more_sites)

  prove every value: T {
    listed_sum(more_rows, times_in_each(totals.rows, value))
        + listed_sum(more_sites, times_in_each(totals.sites, value))
      == share_weight(totals.layout, times_in_each(totals.sites, value), share)
  } by {
    share_weighs(totals, share, whole, loose, value)
  }

  share_is_cut_by_row(share, whole, loose, totals.layout)
  unfold is_share(share, totals.layout)
  leaf_has_rows(totals.rows, totals.stride, totals.layout, totals.sites, share.leaf)
  prove are_within(more_rows, totals.rows.size) and are_within(more_sites, totals.sites.size)
}
