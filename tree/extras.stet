// How many items a leaf's sites have beyond their first. Mask d has binary digit d of each of those
// numbers, so the items at any of the sites can be counted in a few steps.

import ./counts { add_counts }

// Records the counts of a leaf's sites, and returns their sum.
pub inline fn record_counts(
  edit extras: [u64],
  size: Size,
  counts: ProofOnly<List<Int>>,
  count_at: fn(Int) -> Int,
) -> Int {
  require size <= 64, extras.size < 64
  proved require counts.size == size
  proved require every site in 0..size {
    count_at(site) == counts[site] and 1 <= counts[site] <= 1 << extras.size
  }

  claim result == counts.sum() and are_extras(extras, counts)

  extras.fill(0)
  var sum = 0
  for site in 0..size {
    count = count_at(site)
    if count > 1 {
      set_digits(edit extras, site, count, proof_only(counts[..site]))
    }

    sum = add_counts(sum, count)
  }

  sum
}

fn set_digits(edit extras: [u64], site: Int, count: Int, before: ProofOnly<List<Int>>) {
  require 0 <= site < 64, count > 0, extras.size < 64
  proved require before.size == site and has_digits(extras, before)

  claim has_digits(extras, before + [count])

  for digit in 0..extras.size {
    is_set = ((count - 1) >> digit) % 2 == 1
    extras[digit] |= if is_set { u64(1) <<% site } else { 0 }
  }
}

// The number of items at some sites of a leaf, which has `spare` items more than it has sites.
pub inline fn count_items(
  extras: [u64],
  sites: u64,
  spare: Int,
  counts: ProofOnly<List<Int>>,
) -> Int {
  proved require are_extras(extras, counts) and spare == counts.sum() - counts.size
  proved require every k in counts.size..64 { not has_bit(sites, k) }

  claim result == sum_at(sites, counts)

  proof ones_and_extras(sites, counts, extras.size)
  if extras.is_empty() { return sites.count_ones() }

  // Few sites have over two items, so the first digit usually accounts for all of a leaf's.
  if extras[0].count_ones() == spare {
    proof first_digit_is_all(sites, extras[0], counts)
    return sites.count_ones() + (sites & extras[0]).count_ones()
  }

  var extra = 0
  for digit in reverse 0..extras.size {
    invariant extra == sum_at(sites, high_digits(counts, digit))

    proof next_digit(sites, extras[digit], digit, counts)
    extra = add_counts(add_counts(extra, extra), (sites & extras[digit]).count_ones())
  }

  add_counts(sites.count_ones(), extra)
}

// The sum of the values that a mask has bits for.
pub spec fn sum_at(mask: u64, values: [Int]) -> Int {
  last = values.last() else return 0
  sum_at(mask, values[..values.size - 1]) + if has_bit(mask, values.size - 1) { last } else { 0 }
}

pub spec fn are_extras(extras: [u64], counts: [Int]) -> Bool {
  opaque

  counts.size <= 64
    and extras.size < 64
    and (every count in counts { 1 <= count <= 1 << extras.size })
    and has_digits(extras, counts)
}

spec fn has_digits(extras: [u64], counts: [Int]) -> Bool {
  every digit in 0..extras.size { is_digit(extras[digit], digit, counts) }
}

spec fn is_digit(mask: u64, digit: Int, counts: [Int]) -> Bool {
  require 0 <= digit < 64

  every k in 0..64 {
    has_bit(mask, k) == (k < counts.size and ((counts[k] - 1) >> digit) % 2 == 1)
  }
}

spec fn high_digits(counts: [Int], digit: Int) -> [Int] {
  require 0 <= digit < 64

  counts.map(count => (count - 1) >> digit)
}

spec fn ones_below(mask: u64, end: Int) -> Int {
  decreases max(end, 0)

  if end <= 0 { 0 } else { ones_below(mask, end - 1) + Int(has_bit(mask, end - 1)) }
}

proof fn ones_are_counted(mask: u64, size: Int) {
  require 0 <= size <= 64, every k in size..64 { not has_bit(mask, k) }

  claim mask.count_ones() == ones_below(mask, size)

  prove mask.count_ones() == range_list(0, 64).count(k => has_bit(mask, k))
  prove every end in 0..65 {
    ones_below(mask, end) == range_list(0, end).count(k => has_bit(mask, k))
  }

  prove every end in size..65 { ones_below(mask, end) == ones_below(mask, size) }
}

// Relates three sums from how their values are related.
proof fn sums_follow_values(sites: u64, both: u64, whole: [Int], times: Int, part: [Int]) {
  require whole.size == part.size, 0 <= times <= 2
  require every k in 0..whole.size {
    if has_bit(sites, k) {
      whole[k] == times * part[k] + Int(has_bit(both, k))
    } else {
      not has_bit(both, k)
    }
  }

  claim sum_at(sites, whole) == times * sum_at(sites, part) + ones_below(both, whole.size)

  if whole.size > 0 {
    sums_follow_values(sites, both, whole[..whole.size - 1], times, part[..part.size - 1])
  }
}

proof fn ones_and_extras(sites: u64, counts: [Int], digits: Int) {
  require counts.size <= 64, every k in counts.size..64 { not has_bit(sites, k) }
  require 0 <= digits < 64, every count in counts { 1 <= count <= 1 << digits }

  claim sum_at(sites, counts) == sites.count_ones() + sum_at(sites, high_digits(counts, 0))
  claim sum_at(sites, high_digits(counts, digits)) == 0

  ones_are_counted(sites, counts.size)
  sums_follow_values(sites, sites, counts, 1, high_digits(counts, 0))
  ones_are_counted(0, counts.size)
  sums_follow_values(sites, 0, high_digits(counts, digits), 0, counts)
}

proof fn next_digit(sites: u64, mask: u64, digit: Int, counts: [Int]) {
  require 0 <= digit < 63,
    counts.size <= 64,
    is_digit(mask, digit, counts),
    every count in counts { count >= 1 }

  claim sum_at(sites, high_digits(counts, digit))
    == 2 * sum_at(sites, high_digits(counts, digit + 1)) + (sites & mask).count_ones()

  prove every count in counts { (count - 1) >> (digit + 1) == ((count - 1) >> digit) / 2 }

  ones_are_counted(sites & mask, counts.size)
  sums_follow_values(
    sites,
    sites & mask,
    high_digits(counts, digit),
    2,
    high_digits(counts, digit + 1),
  )
}

proof fn first_digit_is_least(mask: u64, counts: [Int], end: Int) {
  require 0 <= end <= counts.size <= 64,
    is_digit(mask, 0, counts),
    every count in counts { count >= 1 }

  claim ones_below(mask, end) <= counts[..end].sum() - end
  claim ones_below(mask, end) < counts[..end].sum() - end or every k in 0..end { counts[k] <= 2 }
  decreases end

  if end > 0 { first_digit_is_least(mask, counts, end - 1) }
}

proof fn first_digit_is_all(sites: u64, mask: u64, counts: [Int]) {
  require counts.size <= 64, is_digit(mask, 0, counts), every count in counts { count >= 1 }
  require mask.count_ones() == counts.sum() - counts.size

  claim sum_at(sites, high_digits(counts, 0)) == (sites & mask).count_ones()

  ones_are_counted(mask, counts.size)
  first_digit_is_least(mask, counts, counts.size)
  next_digit(sites, mask, 0, counts)
  ones_are_counted(0, counts.size)
  sums_follow_values(sites, 0, high_digits(counts, 1), 0, counts)
}

pub proof fn masked_sum(mask: u64, weights: [Int], amounts: [Int]) {
  require weights.size == amounts.size,
    every k in 0..weights.size {
      amounts[k] == if has_bit(mask, k) { weights[k] } else { 0 }
    }

  claim sum_at(mask, weights) == amounts.sum()

  if weights.size > 0 {
    masked_sum(mask, weights[..weights.size - 1], amounts[..amounts.size - 1])
  }
}
