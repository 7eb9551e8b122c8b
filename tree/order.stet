// Puts sites in the order of the tree's leaves.
//
// A group's two halves are themselves halved by one shared line. Any other line then misses at
// least one of the four quarters, so it crosses O(n^0.695) groups however the points lie. This is
// Edelsbrunner and Welzl's conjugation tree.
//
// Each site's number moves along with its coordinates as floats, in `xs` and `ys`. They're enough
// to guess a cut and to place nearly every site, and the rest are placed by their exact points. The
// halves are always the ones that geometry/halving.stet would give.

import masks { clear_first_set_bit }
import parallel
import sorted { select_nth }
import sorted/numbers { sort_u32s }

import ../geometry/cloud { Cloud, Marks, block_size, each_near, offset_from }
import ../geometry/guess { Guess }
import ../geometry/halving { halve, halve_both }
import ../geometry/line { Line, Point, joining }
import ./counts { subtract_counts }
import ./layout { LeafSize, most_leaf_size }

// Less work than this isn't worth sharing among cores.
const least_shared = 1 << 14

// A guess that's going to be right nearly always is within this many rounds.
const most_rounds = 24

pub fn put_in_order<I: Plain>(edit ids: [I], leaf_size: LeafSize, point_of: pure fn(I) -> Point) {
  claim is_permutation(ids, old ids)

  if ids.size <= leaf_size { return }
  var xs = List.filled(ids.size, F32(0)), ys = List.filled(ids.size, F32(0))
  measure(ids, edit xs, edit ys, point_of)
  halve_by_column(edit xs, edit ys, edit ids, point_of)
  divide(edit xs, edit ys, edit ids, leaf_size, point_of)
}

// Floats are most precise near 0, so they're measured from a typical point.
fn measure<I: Plain>(ids: [I], edit xs: [F32], edit ys: [F32], point_of: pure fn(I) -> Point) {
  require ids.size > 0, xs.size == ids.size, ys.size == ids.size

  sample = List.filled_by(9, i => point_of(ids[i * ids.size / 9]))
  center = Point(sample.map(point => point.x).sorted()[4], sample.map(point => point.y).sorted()[4])
  parallel.each_index(ids.size.ceil_div(least_shared), chunk => {
    edit chunk_xs = xs.chunk_up_to(chunk, least_shared)
    edit chunk_ys = ys.chunk_up_to(chunk, least_shared)
    for at, id in ids.chunk_up_to(chunk, least_shared) {
      point = point_of(id)
      (chunk_xs[at], chunk_ys[at]) =
        (offset_from(center.x, point.x), offset_from(center.y, point.y))
    }
  })
}

fn halve_by_column<I: Plain>(
  edit xs: [F32],
  edit ys: [F32],
  edit ids: [I],
  point_of: pure fn(I) -> Point,
) {
  require ids.size > 0, xs.size == ids.size, ys.size == ids.size

  claim is_permutation(ids, old ids)

  if ids.size < block_size {
    halve(edit ids, point_of)
    return
  }

  var marks = List.filled(ids.size.ceil_div(block_size), Marks { below: 0, near: 0 })
  (Cloud { xs, ys }).sides_of_column(median(xs), edit marks)
  var ties = List<(Point, Int)>()
  each_near(marks, ids.size, at => ties.push((point_of(ids[at]), at)))
  if not fill_front(edit marks, ids.size / 2, edit ties) { panic("the median has half below it") }
  swap_to_front(marks, edit xs, edit ys, edit ids)
}

// A sample says roughly where the median is, so only the values near there need to be ordered.
fn median(xs: [F32]) -> F32 {
  require xs.size >= block_size

  size = min(xs.size / 16, 4096)
  sample = List.filled_by(size, i => xs[i * (xs.size / size)].ordered_bits()).sorted()
  doubt = min(2 * size.isqrt(), size / 2 - 1)
  (low, high) = (
    F32.from_ordered_bits(sample[size / 2 - doubt]),
    F32.from_ordered_bits(sample[size / 2 + doubt]),
  )
  chunks = xs.chunks(least_shared).list()
  var near = parallel.map(chunks, chunk => between(chunk, low, high)).flatten()
  var rank = xs.size / 2
  for count in parallel.map(chunks, chunk => count_below(chunk, low)) {
    rank = subtract_counts(rank, count)
  }

  if not (0 <= rank < near.size) { (near, rank) = (xs.list(), xs.size / 2) }
  select_nth(edit near, rank, (a, b) => a < b)
  near[rank]
}

fn between(xs: [F32], low: F32, high: F32) -> List<F32> { xs.filter(x => (low <= x) & (x <= high)) }

simd fn count_below(xs: [F32], limit: F32) -> Int { xs.count(x => x < limit) }

// allow(may-not-terminate): Each call gets half of its caller's sites, of which there are at least 2.
// A line must already part the first half of the sites from the rest.
fn divide<I: Plain>(
  edit xs: [F32],
  edit ys: [F32],
  edit ids: [I],
  leaf_size: LeafSize,
  point_of: pure fn(I) -> Point,
) {
  require xs.size == ids.size, ys.size == ids.size

  claim is_permutation(ids, old ids)

  middle = ids.size / 2
  if ids.size <= leaf_size { return line_up(xs, ys, edit ids) }
  if ids.size - middle > leaf_size
      and (middle < block_size or not cut_quickly(edit xs, edit ys, edit ids, point_of)) {
    cut_exactly(edit xs, edit ys, edit ids, point_of)
  }

  each_half(edit xs, edit ys, edit ids, (_, edit half_xs, edit half_ys, edit half_ids) => {
    divide(edit half_xs, edit half_ys, edit half_ids, leaf_size, point_of)
  })
}

// Roughly sorts a leaf along its longer axis, so that its rows are of neighbors. Only speed depends
// on that.
fn line_up<I: Plain>(xs: [F32], ys: [F32], edit ids: [I]) {
  require xs.size == ids.size, ys.size == ids.size, ids.size <= most_leaf_size

  claim is_permutation(ids, old ids)

  var keys = [u32(0); most_leaf_size]
  edit order = keys[..ids.size]
  sort_along(xs, ys, edit order)
  before = ids.list()
  for at, key in order {
    ids[at] = before.get(key % most_leaf_size) else panic("a key has a position")
  }

  proof same_items_reordered(before, order.map(key => Int(key % most_leaf_size)), ids)
}

// Each key ends up with a position in its low bits.
simd fn sort_along(xs: [F32], ys: [F32], edit keys: [u32]) {
  require xs.size == keys.size, ys.size == keys.size, keys.size <= most_leaf_size

  claim is_permutation(keys.map(key => Int(key % most_leaf_size)), range_list(0, keys.size))

  along = if extent(xs) >= extent(ys) { xs } else { ys }
  for at, edit key in keys {
    key = along[at].ordered_bits().round_down(most_leaf_size) | u32(at)
  }

  spec unsorted = keys
  prove unsorted.map(key => Int(key % most_leaf_size)) == range_list(0, keys.size)
  sort_u32s(edit keys)
  proof permutation_map(keys, unsorted, key => Int(key % most_leaf_size))
}

proof fn same_items_reordered<I: Exact>(before: [I], order: [Int], after: [I]) {
  require is_permutation(order, range_list(0, before.size)), after.size == order.size
  require every at in 0..after.size {
    before.get(order[at]) is some(item) and identical(after[at], item)
  }

  claim is_permutation(after, before)

  if before.size > 0 {
    prove identical(order.map(at => before.get(at) else before[0]), after)
    prove identical(range_list(0, before.size).map(at => before.get(at) else before[0]), before)
  }
}

inline fn extent(values: [F32]) -> F32 {
  var low = u32.max_value(), high = u32(0)
  for value in values {
    (low, high) = (min(low, value.ordered_bits()), max(high, value.ordered_bits()))
  }

  F32.from_ordered_bits(high) - F32.from_ordered_bits(low)
}

// Calls `job` with 0 and the first half, and with 1 and the second, on two cores if they're large.
inline fn each_half<I: Plain>(
  edit xs: [F32],
  edit ys: [F32],
  edit ids: [I],
  job: pure fn(Int, edit [F32], edit [F32], edit [I]),
) {
  require xs.size == ids.size, ys.size == ids.size

  claim is_permutation(ids, old ids)

  middle = ids.size / 2
  if middle < least_shared {
    job(0, edit xs[..middle], edit ys[..middle], edit ids[..middle])
    job(1, edit xs[middle..], edit ys[middle..], edit ids[middle..])
  } else {
    ids.edit_split(middle, (edit first_ids, edit second_ids) => {
      spec (first_before, second_before) = (first_ids, second_ids)
      xs.edit_split(middle, (edit first_xs, edit second_xs) => {
        ys.edit_split(middle, (edit first_ys, edit second_ys) => {
          _ = parallel.both_complete(
            () => job(0, edit first_xs, edit first_ys, edit first_ids),
            () => job(1, edit second_xs, edit second_ys, edit second_ids),
          )
        })
      })

      prove is_permutation(first_ids, first_before) and is_permutation(second_ids, second_before)
    })
  }

  prove is_permutation(ids[..middle], (old ids)[..middle])
  prove is_permutation(ids[middle..], (old ids)[middle..])
}

// The floats may have been too coarse, so each half is measured again from a center of its own.
fn cut_exactly<I: Plain>(
  edit xs: [F32],
  edit ys: [F32],
  edit ids: [I],
  point_of: pure fn(I) -> Point,
) {
  require ids.size >= 2, xs.size == ids.size, ys.size == ids.size

  claim is_permutation(ids, old ids)

  middle = ids.size / 2
  var places = ids.map(id => (point_of(id), id))
  spec unordered = places
  halve_both(edit places[..middle], edit places[middle..], place => place.0)
  prove is_permutation(places, unordered)
  for at, (point, id) in places {
    center = places[if at < middle { middle / 2 } else { (middle + ids.size) / 2 }].0
    (xs[at], ys[at], ids[at]) = (offset_from(center.x, point.x), offset_from(center.y, point.y), id)
  }

  prove ids == places.map(place => place.1) and old ids == unordered.map(place => place.1)
}

// Halves both halves with one line. If no guess is right, it returns false and changes nothing.
fn cut_quickly<I: Plain>(
  edit xs: [F32],
  edit ys: [F32],
  edit ids: [I],
  point_of: pure fn(I) -> Point,
) -> Bool {
  require ids.size >= 2 * block_size, xs.size == ids.size, ys.size == ids.size

  claim is_permutation(ids, old ids)

  middle = ids.size / 2
  first = Cloud { xs: xs[..middle], ys: ys[..middle] }
  second = Cloud { xs: xs[middle..], ys: ys[middle..] }
  var first_marks = List.filled(first.block_count(), Marks { below: 0, near: 0 })
  var second_marks = List.filled(second.block_count(), Marks { below: 0, near: 0 })
  var guess = Guess.new(first, second), is_found = false
  for _ in 0..most_rounds {
    (p, q) = guess.improve(first, second, edit first_marks, edit second_marks) else continue
    cut = joining(point_of(ids[p]), point_of(ids[middle + q]))
    first.sides(cut, first.xs[p], first.ys[p], edit first_marks)
    second.sides(cut, second.xs[q], second.ys[q], edit second_marks)
    is_found = is_halved(cut, ids[..middle], edit first_marks, point_of)
      and is_halved(cut, ids[middle..], edit second_marks, point_of)
    if is_found { break }
  }

  if not is_found { return false }
  each_half(edit xs, edit ys, edit ids, (half, edit half_xs, edit half_ys, edit half_ids) => {
    marks = if half == 0 { first_marks[..] } else { second_marks[..] }
    swap_to_front(marks, edit half_xs, edit half_ys, edit half_ids)
  })

  true
}

// Whether the middle site is on the cut. If so, just the front half ends up marked as below.
fn is_halved<I: Plain>(cut: Line, ids: [I], edit marks: [Marks], point_of: fn(I) -> Point) -> Bool {
  var ties = List<(Point, Int)>(), below = List<Int>()
  each_near(marks, ids.size, at => {
    point = point_of(ids[at])
    match cut.side(point) {
      :below => below.push(at)
      :on => ties.push((point, at))
      :above => {}
    }
  })

  for at in below { mark_below(edit marks, at) }
  fill_front(edit marks, ids.size / 2, edit ties)
}

// Marks the least of the tied points until `wanted` are below, if that leaves at least one.
fn fill_front(edit marks: [Marks], wanted: Int, edit ties: [(Point, Int)]) -> Bool {
  var missing = wanted
  for each in marks { missing = subtract_counts(missing, each.below.count_ones()) }
  if not (0 <= missing < ties.size) { return false }
  if missing > 0 { ties.sort() }
  for (_, at) in ties[..missing] { mark_below(edit marks, at) }
  true
}

fn mark_below(edit marks: [Marks], at: Int) {
  if not (0 <= at < marks.size * block_size) { panic("each site has a mark") }
  marks[at / block_size].below |= u64(1) << (at % block_size)
}

// Moves the `size / 2` sites that are marked as below to the front. Each that's in the back half
// changes places with one in the front that isn't marked.
fn swap_to_front<I: Plain>(marks: [Marks], edit xs: [F32], edit ys: [F32], edit ids: [I]) {
  require xs.size == ids.size, ys.size == ids.size

  claim is_permutation(ids, old ids)

  size = ids.size
  if size < 32 * least_shared {
    each_swap(marks, size, (i, j) => {
      invariant is_permutation(ids, old ids)

      xs.swap(i, j)
      ys.swap(i, j)
      ids.swap(i, j)
    })

    return
  }

  // There are too few groups this large to keep the cores busy, so each list gets its own.
  _ = parallel.both_complete(
    () => each_swap(marks, size, (i, j) => ids.swap(i, j)),
    () => parallel.both_complete(
      () => each_swap(marks, size, (i, j) => xs.swap(i, j)),
      () => each_swap(marks, size, (i, j) => ys.swap(i, j)),
    ),
  )
}

inline fn each_swap(marks: [Marks], size: Size, swap_sites: fn(Int, Int)) {
  middle = size / 2
  var front = -1, strays = u64(0)
  for back in middle / block_size..marks.size {
    var wanted = marks[back].below & (u64.max_value() <<% max(middle - back * block_size, 0))
    while wanted != 0 {
      while strays == 0 {
        front += 1
        strays = ~(marks.get(front) else panic("half of the sites are marked")).below
      }

      for _ in 0..min(strays.count_ones(), wanted.count_ones()) {
        i = front * block_size + strays.trailing_zeros()
        j = back * block_size + wanted.trailing_zeros()
        if not (0 <= i < size and j < size) { panic("half of the sites are marked") }
        swap_sites(i, j)
        (strays, wanted) = (clear_first_set_bit(strays), clear_first_set_bit(wanted))
      }
    }
  }
}
