// The values of a tree's sites and the totals of its groups. They're kept apart from the tree, so
// that a count never loads them.

part proofs/totals

import parallel

import ./bit_lists { list_byte, list_word, positions_of }
import ./catch { Catch, Share, group_weight, is_share, share_weight }
import ./extras { sum_at }
import ./layout { Layout, halves_part_group, most_leaf_size }
import ./pile { Pile, rank_bits }
import ./sum { Combiner, Sum, times_in, times_in_each }

// A leaf's sites are in rows of neighbors, and a border misses most rows. So each has a total,
// which saves loading and combining its values.
const row_size = 8
const most_rows = most_leaf_size / row_size

type Stride = Int where 1 <= it <= most_rows

pub type Totals<T: Owned + Copy> {
  pub readonly combiner: Combiner<T>,
  groups: List<Sum<T>>,
  stride: Stride,  // Each leaf has this many rows.
  rows: List<Sum<T>>,
  pub readonly sites: List<Sum<T>>,
  pub readonly layout: ProofOnly<Layout>,
}
  claim @sites.size == @layout.site_count and @groups.size == 2 << @layout.depth
  claim @combiner.made_all(@sites) and @combiner.made_all(@rows) and @combiner.made_all(@groups)
  claim are_rows(@rows, @stride, @layout, @sites)
  claim every group in 1..@groups.size { is_group_total(@groups[group], group, @layout, @sites) }

// `sites` has each site's total, in the layout's order.
pub fn Totals.new(
  layout: Layout,
  take combiner: Combiner<T>,
  take sites: List<Sum<T>>,
) -> Totals<T> {
  require sites.size == layout.site_count
  proved require combiner.made_all(sites)

  claim identical(result.combiner, old combiner)
    and identical(result.sites, old sites)
    and result.layout == layout

  // A row or a group that has no sites gets a filler, as does a group above the leaves for now.
  // It's from a leaf of its own, since one value may be too large to copy for all of them.
  (rows, stride) = row_totals(layout, sites, combiner)
  var groups = parallel.filled_by(
    2 << layout.depth,
    group => first_total(layout, sites, rows, stride, group, combiner),
  )

  for group in reverse 1..1 << layout.depth {
    invariant every done in group..groups.size { is_group_total(groups[done], done, layout, sites) }

    groups[group] =
      halves_total(layout, sites, group, groups[2 * group], groups[2 * group + 1], combiner)
  }

  Totals { combiner, groups, stride, rows, sites, layout: proof_only(layout) }
}

// Returns the total of each leaf's rows, and how many rows each leaf has.
fn row_totals<T: Owned + Copy>(
  layout: Layout,
  sites: [Sum<T>],
  combiner: Combiner<T>,
) -> (List<Sum<T>>, Stride) {
  require sites.size == layout.site_count
  proved require combiner.made_all(sites)

  claim are_rows(result.0, result.1, layout, sites) and combiner.made_all(result.0)

  stride = max(layout.largest_leaf().ceil_div(row_size), 1)
  rows = parallel.filled_by(layout.leaf_count() * stride, row => {
    row_total(layout, sites, row / stride, row % stride, combiner)
  })

  prove every leaf in 0..layout.leaf_count() {
    every row in 0..stride {
      is_row_total(rows[leaf * stride + row], leaf, row, layout, sites)
    }
  }

  proof unfold are_rows(rows, stride, layout, sites)
  (rows, stride)
}

fn first_total<T: Owned + Copy>(
  layout: Layout,
  sites: [Sum<T>],
  rows: [Sum<T>],
  stride: Stride,
  group: Int,
  combiner: Combiner<T>,
) -> Sum<T> {
  proved require 0 <= group < 2 << layout.depth and sites.size == layout.site_count
  proved require are_rows(rows, stride, layout, sites)

  claim group < layout.first_leaf() or is_group_total(result, group, layout, sites)
  claim if combiner.made_all(sites) and combiner.made_all(rows) { combiner.made(result) }

  if group < layout.first_leaf() { return filler(layout, sites, group) }
  leaf_total(layout, sites, rows, stride, group - layout.first_leaf(), combiner)
}

inline fn filler<T: Owned + Copy>(layout: Layout, sites: [Sum<T>], leaf: Int) -> Sum<T> {
  proved require 0 <= leaf < layout.leaf_count() and sites.size == layout.site_count

  sites[layout.bounds[leaf]]
}

fn row_total<T: Owned + Copy>(
  layout: Layout,
  sites: [Sum<T>],
  leaf: Int,
  row: Int,
  combiner: Combiner<T>,
) -> Sum<T> {
  proved require 0 <= leaf < layout.leaf_count()
    and 0 <= row < most_rows
    and sites.size == layout.site_count

  claim is_row_total(result, leaf, row, layout, sites)
  claim if combiner.made_all(sites) { combiner.made(result) }

  (start, end) = (layout.bounds[leaf] + row * row_size, layout.bounds[leaf + 1])
  if start >= end { return filler(layout, sites, leaf) }
  fold(sites, start, min(start + row_size, end), combiner)
}

inline fn leaf_total<T: Owned + Copy>(
  layout: Layout,
  sites: [Sum<T>],
  rows: [Sum<T>],
  stride: Stride,
  leaf: Int,
  combiner: Combiner<T>,
) -> Sum<T> {
  proved require 0 <= leaf < layout.leaf_count() and sites.size == layout.site_count
  proved require are_rows(rows, stride, layout, sites)

  claim is_group_total(result, layout.first_leaf() + leaf, layout, sites)
  claim if combiner.made_all(sites) and combiner.made_all(rows) { combiner.made(result) }

  (start, end) = (layout.bounds[leaf], layout.bounds[leaf + 1])
  if start == end { return filler(layout, sites, leaf) }
  proof leaf_has_rows(rows, stride, layout, sites, leaf)
  var total = rows[leaf * stride]
  for row in 1..(end - start).ceil_div(row_size) {
    invariant is_total(total, sites, start, min(start + row * row_size, end))

    total = combiner.join(total, rows[leaf * stride + row])
  }

  total
}

inline fn halves_total<T: Owned + Copy>(
  layout: Layout,
  sites: [Sum<T>],
  group: Int,
  first: Sum<T>,
  second: Sum<T>,
  combiner: Combiner<T>,
) -> Sum<T> {
  proved require 1 <= group < 1 << layout.depth and sites.size == layout.site_count
  proved require is_group_total(first, 2 * group, layout, sites)
    and is_group_total(second, 2 * group + 1, layout, sites)

  claim is_group_total(result, group, layout, sites)
  claim if combiner.made(first) and combiner.made(second) { combiner.made(result) }

  proof halves_part_group(layout, group)
  leaf = 2 * group - layout.first_leaf()
  if leaf >= 0 and layout.bounds[leaf] == layout.bounds[leaf + 1] { return second }
  combiner.join(first, second)
}

inline fn fold<T: Owned + Copy>(
  values: [Sum<T>],
  start: Int,
  end: Int,
  combiner: Combiner<T>,
) -> Sum<T> {
  require 0 <= start < end <= values.size

  claim is_total(result, values, start, end)
  claim if combiner.made_all(values) { combiner.made(result) }

  var total = values[start]
  for at in start + 1..end { total = combiner.join(total, values[at]) }

  total
}

// Shares are taken this many at a time, while the next batch is loaded.
const batch_size = 16

// Combines all that a walk found on one side.
pub simd fn Totals.of(self, found: Catch) -> Sum<T>? {
  proved require found.fits(@layout)

  claim @combiner.made_any(result)
  claim every value: T {
    if found.has_no_empty_group(@layout) {
      times_in(result, value) == found.weight(@layout, times_in_each(@sites, value))
    }
  }

  var pile = Pile<T>.new()
  for group in found.groups { @groups.prefetch(group) }
  for share in found.shares.first_items(batch_size) { @prefetch(share) }
  @add_groups(edit pile, found.groups)
  proof groups_weigh(self, found.groups)
  if not found.shares.is_empty() { @add_shares(edit pile, found.shares) }
  pile.total(@combiner)
}

// A group is twice as large for each level that it's above the leaves.
inline fn Totals.add_groups(self, edit pile: Pile<T>, groups: [Int]) {
  proved require every group in groups { 1 <= group < @groups.size }

  claim if (old pile).is_made_by(@combiner) { pile.is_made_by(@combiner) }
  claim every value: T {
    pile.times(value) == (old pile).times(value) + listed_sum(groups, times_in_each(@groups, value))
  }

  for group in groups {
    levels = u64(@groups.size - 1).bit_width() - u64(group).bit_width()
    pile.add(@groups[group], levels / rank_bits, @combiner)
  }
}

// Looping over a mask's bits would end in a missed branch for each leaf, so a batch's positions are
// listed first.
inline fn Totals.add_shares(self, edit pile: Pile<T>, shares: [Share]) {
  proved require every share in shares { is_share(share, @layout) }

  claim if (old pile).is_made_by(@combiner) { pile.is_made_by(@combiner) }
  claim every value: T {
    pile.times(value) == (old pile).times(value) + @weight_of(shares, value)
  }

  var rows = [0; batch_size * most_rows], sites = [0; batch_size * most_leaf_size], start = 0
  while start < shares.size {
    end = min(start + batch_size, shares.size)
    (row_count, site_count) = @list(shares[start..end], shares[end..], edit rows, edit sites)
    @add_each(edit pile, @rows, rows[..row_count])
    @add_each(edit pile, @sites, sites[..site_count])
    start = end
  }
}

// Lists the rows that some shares have whole, and their other sites. Returns how many of each.
inline fn Totals.list(
  self,
  batch: [Share],
  later: [Share],
  edit rows: [Int],
  edit sites: [Int],
) -> (Int, Int) {
  proved require batch.size * most_rows <= rows.size and batch.size * most_leaf_size <= sites.size
  proved require every share in batch { is_share(share, @layout) }

  claim 0 <= result.0 <= rows.size and 0 <= result.1 <= sites.size
  claim @is_listed(batch, rows[..result.0], sites[..result.1])

  var row_count = 0, site_count = 0
  for at, share in batch {
    if later.get(at) is some(next) { @prefetch(next) }
    (whole, loose) = by_row(share)
    proof share_is_listed(
      self,
      batch[..at],
      share,
      whole,
      loose,
      rows[..row_count],
      sites[..site_count],
    )
    list_byte(whole, share.leaf * @stride, edit rows, edit row_count)
    list_word(loose, share.start, edit sites, edit site_count)
  }

  (row_count, site_count)
}

// Returns a bit for each row that a share has whole, and for each of its sites in the other rows.
inline fn by_row(share: Share) -> (u8, u64) {
  claim is_by_row(share, result.0, result.1)

  whole = nonzero_bytes(share.sites) & ~nonzero_bytes(share.others)

  // Byte k of `whole` is 1 if the share has row k whole. The factor has bit 56 - 7k for each k,
  // which takes that 1 to bit 56 + k. No two terms of the product land on the same bit, so nothing
  // carries, and its top byte has a bit for each row.
  rows = u8((whole *% 0x0102_0408_1020_4080) >> 56)
  (rows, share.sites & ~(whole *% 0xff))
}

// Returns 1 in each byte that isn't 0.
inline fn nonzero_bytes(bits: u64) -> u64 {
  lows: u64 = 0x7f7f_7f7f_7f7f_7f7f
  ((((bits & lows) + lows) | bits) & ~lows) >> 7
}

// The loose sites are mostly in a few rows in a row, so this loads from the first toward the last.
inline fn Totals.prefetch(self, share: Share) {
  @rows.prefetch(share.leaf * @stride)
  loose = by_row(share).1
  last = max(loose.bit_width() - 1, 0)
  for row in 0..6 {
    @sites.prefetch(share.start + min(loose.trailing_zeros() + row * row_size, last))
  }
}

// Rows and sites are many, so they go on the pile in runs, which are no larger than a few leaves.
const run_size = 16

inline fn Totals.add_each(self, edit pile: Pile<T>, values: [Sum<T>], positions: [Int]) {
  proved require are_within(positions, values.size) and @combiner.made_all(values)

  claim if (old pile).is_made_by(@combiner) { pile.is_made_by(@combiner) }
  claim every value: T {
    pile.times(value)
      == (old pile).times(value) + listed_sum(positions, times_in_each(values, value))
  }

  var start = 0
  while start < positions.size {
    end = min(start + run_size, positions.size)
    pile.add(@total_at(values, positions[start..end]), 0, @combiner)
    start = end
  }
}

inline fn Totals.total_at(self, values: [Sum<T>], positions: [Int]) -> Sum<T> {
  require positions.size > 0
  proved require are_within(positions, values.size) and @combiner.made_all(values)

  claim @combiner.made(result)
  claim every value: T {
    result.times(value) == listed_sum(positions, times_in_each(values, value))
  }

  var sum = values[positions[0]]
  for at in 1..positions.size { sum = @combiner.join(sum, values[positions[at]]) }
  sum
}
