// The values of a tree's sites and the totals of its groups. They're kept apart from the tree, so
// that a count never loads them.

import parallel

import ./catch { Catch, Share }
import ./layout { Layout, most_leaf_size }

// A leaf's sites are in rows of neighbors, and a border misses most rows. So each has a total,
// which saves loading and combining its values.
const row_size = 8
const most_rows = most_leaf_size / row_size

pub type Totals<T: Owned + Copy> {
  combine: fn(take T, T) -> T,
  groups: List<T>,
  stride: Size,  // Each leaf has this many rows.
  rows: List<T>,
  sites: List<T>,
}

// `sites` has each site's total, in the layout's order.
pub fn Totals.new(
  layout: Layout,
  take combine: fn(take T, T) -> T,
  take sites: List<T>,
) -> Totals<T> {
  // A row or a group that has no sites gets a filler, as does a group above the leaves for now.
  // It's from a leaf of its own, since one value may be too large to copy for all of them.
  stride = layout.largest_leaf().ceil_div(row_size)
  rows = parallel.filled_by(layout.leaf_count() * stride, row => {
    (leaf, start) = (row / stride, row % stride * row_size)
    own = layout.leaf(leaf, sites)
    if start >= own.size { return sites[layout.bounds[leaf]] }
    fold(own[start..].first_items(row_size), combine)
  })

  first_leaf = 1 << layout.depth
  var groups = parallel.filled_by(2 * first_leaf, group => {
    leaf = group % layout.leaf_count()
    row_count = layout.leaf(leaf, sites).size.ceil_div(row_size)
    if group < first_leaf or row_count == 0 { return sites[layout.bounds[leaf]] }
    fold(rows.chunk(leaf, stride)[..row_count], combine)
  })

  for group in reverse 1..first_leaf {
    has_empty_half =
      2 * group >= first_leaf and layout.leaf(2 * group - first_leaf, sites).is_empty()
    groups[group] = fold(groups[2 * group + Int(has_empty_half)..2 * group + 2], combine)
  }

  Totals { combine, groups, stride, rows, sites }
}

fn fold<T: Owned + Copy>(values: [T], combine: fn(take T, T) -> T) -> T {
  var total = values[0]
  for value in values[1..] { total = combine(total, value) }
  total
}

// Shares are taken this many at a time, while the next batch is loaded.
const batch_size = 16

// Combines all that a walk found on one side. Looping over a mask's bits would end in a missed
// branch for each leaf, so a batch's positions are listed first.
pub simd fn Totals.of(self, found: Catch) -> T? {
  var total: T? = none
  for group in found.groups { @groups.prefetch(group) }
  for share in found.shares.first_items(batch_size) { @prefetch(share) }
  @add_each(edit total, @groups, found.groups)
  if found.shares.is_empty() { return total }

  var rows = [0; batch_size * most_rows], sites = [0; batch_size * most_leaf_size]
  for start in 0..found.shares.size by batch_size {
    var row_count = 0, site_count = 0
    for at in start..min(start + batch_size, found.shares.size) {
      if found.shares.get(at + batch_size) is some(later) { @prefetch(later) }
      share = found.shares[at]
      (whole, loose) = by_row(share)
      list_bits(whole, share.leaf * @stride, edit rows, edit row_count)
      for row in 0..most_rows {
        list_bits(
          u8.wrap(loose >> (row * row_size)),
          share.start + row * row_size,
          edit sites,
          edit site_count,
        )
      }
    }

    @add_each(edit total, @rows, rows[..row_count])
    @add_each(edit total, @sites, sites[..site_count])
  }

  total
}

// Returns a bit for each row that a share has whole, and for each of its sites in the other rows.
inline fn by_row(share: Share) -> (u8, u64) {
  whole = nonzero_bytes(share.sites) & ~nonzero_bytes(share.others)
  (u8((whole *% 0x0102_0408_1020_4080) >> 56), share.sites & ~(whole * 0xff))
}

// Returns 1 in each byte that isn't 0.
inline fn nonzero_bytes(bits: u64) -> u64 {
  lows: u64 = 0x7f7f_7f7f_7f7f_7f7f
  ((((bits & lows) + lows) | bits) & ~lows) >> 7
}

// The loose sites are mostly in a few rows in a row, so this loads from the first toward the last.
inline fn Totals.prefetch(self, share: Share) {
  @rows.prefetch(share.leaf * @stride)
  loose = by_row(share).1
  last = max(loose.bit_width() - 1, 0)
  for row in 0..6 {
    @sites.prefetch(share.start + min(loose.trailing_zeros() + row * row_size, last))
  }
}

// For each byte, the positions of its set bits, followed by zeros.
const set_bits: [[u8; 8]; 256] = table_of_set_bits()

fn table_of_set_bits() -> [[u8; 8]; 256] {
  var positions = [[u8(0); 8]; 256]
  for byte in 0..256 {
    set = List.filled_by(8, bit => u8(bit)).filter(bit => (byte >> bit) & 1 == 1)
    positions[byte][..set.size].copy_from(set)
  }

  positions
}

// Adds `base` plus the position of each set bit to a list of `count`. It writes 8 whatever they
// are.
inline fn list_bits(bits: u8, base: Int, edit list: [Int], edit count: Int) {
  edit free = list[count..count + 8]
  for k in 0..8 { free[k] = base + set_bits[bits][k] }
  count += bits.count_ones()
}

inline fn Totals.add_each(self, edit total: T?, values: [T], positions: [Int]) {
  if positions.is_empty() { return }
  var sum = values[positions[0]]
  for at in positions[1..] { sum = @combine(sum, values[at]) }
  @add(edit total, sum)
}

pub fn Totals.add(self, edit total: T?, part: T) {
  total = if total.take() is some(so_far) { @combine(so_far, part) } else { part }
}
