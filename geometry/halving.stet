// Cuts sets of distinct points in half with lines. Each function reorders its items, so that a line
// parts the first `size / 2` from the rest. Points on that line are shared out in their order along
// it, so the two halves' hulls never touch.

import random

import ./line { Point, Side, joining, turn }

// A guided search nearly always ends within this many rounds.
const usual_guided_rounds = 8

// Halves the items with a vertical line.
pub fn halve<T: Owned>(edit items: [T], point_of: fn(T) -> Point) {
  require items.size > 0

  claim is_permutation(items, old items)

  select(edit items, items.size / 2, point_of, (p, q) => p < q)
}

// Halves two sets with the same line, which is known as a ham sandwich cut. Their hulls mustn't
// touch.
//
// Each point of `first` lies on just one line that halves `second`, and those lines don't cross
// inside `first`. So they put `first` in an order, and this is a quickselect for its median. The
// best pivot is usually the median as seen from where the last line met `second`. Nothing bounds
// how slowly that converges, so after `guided_rounds` the pivots are random.
pub fn halve_both<T: Owned>(
  edit first: [T],
  edit second: [T],
  point_of: fn(T) -> Point,
  guided_rounds: Size = usual_guided_rounds,
) {
  require first.size > 0, second.size > 0

  claim is_permutation(first, old first) and is_permutation(second, old second)

  middle = first.size / 2
  var low = 0, high = first.size, round = 0, rng = random.new(first.size)
  var anchor = point_of(second[second.size / 2])
  loop {
    // The median is always among the points that are left.
    invariant 0 <= low <= middle < high <= first.size
    invariant is_permutation(first, old first) and is_permutation(second, old second)

    pivot = if round < guided_rounds {
      select_around(anchor, :below, edit first[low..high], middle - low, point_of)
    } else {
      point_of(first[rng.between(low, high - 1)])
    }

    anchor = select_around(pivot, :above, edit second, second.size / 2, point_of)
    cut = joining(pivot, anchor)
    on_start =
      low + move_to_front(edit first[low..high], item => cut.side(point_of(item)) is :below)
    on_end =
      on_start + move_to_front(edit first[on_start..high], item => cut.side(point_of(item)) is :on)
    if middle < on_start {
      high = on_start
    } else if middle >= on_end {
      low = on_end
    } else {
      first[on_start..on_end].sort_by(point_of)
      return
    }

    round += 1
  }
}

// Selects the nth item that a ray from `center` meets as it turns toward one of its sides, and
// returns its point. `center` has to be outside the items' hull, or this isn't an order.
fn select_around<T: Owned>(
  center: Point,
  toward: Side,
  edit items: [T],
  n: Int,
  point_of: fn(T) -> Point,
) -> Point {
  require 0 <= n < items.size

  claim is_permutation(items, old items)

  select(edit items, n, point_of, (p, q) => {
    side = turn(center, p, q)
    if side is :on { p < q } else { side == toward }
  })

  point_of(items[n])
}

// A quickselect, which sorts what's left once that's short or its pivots have been unlucky. The
// library's select_nth would do, but its claim to keep every item isn't proved for records.
fn select<T: Owned>(
  edit items: [T],
  n: Int,
  point_of: fn(T) -> Point,
  before: fn(Point, Point) -> Bool,
) {
  require 0 <= n < items.size

  claim is_permutation(items, old items)

  var low = 0, high = items.size, budget = 16 * items.size, rng = random.new(items.size)
  while high - low > 4 and budget > 0 {
    invariant is_permutation(items, old items)

    budget -= high - low
    pivot = guess_nth(items[low..high], n - low, point_of, before, edit rng)
    cut = low + move_to_front(edit items[low..high], item => before(point_of(item), pivot))
    if n < cut { high = cut } else { low = cut }
  }

  items[low..high].sort_with((p, q) => before(point_of(p), point_of(q)))
}

// A pivot of about the right rank saves passes, which pays for a sample if the list is long.
fn guess_nth<T: Owned>(
  items: [T],
  n: Int,
  point_of: fn(T) -> Point,
  before: fn(Point, Point) -> Bool,
  edit rng: random.Rng,
) -> Point {
  require 0 <= n < items.size

  if items.size < 64 { return point_of(items[rng.below(items.size)]) }

  var sample = List.filled_by(items.size.isqrt() / 2, _ => point_of(items[rng.below(items.size)]))
  sample.sort_with(before)
  sample[min(n / (items.size / sample.size + 1), sample.size - 1)]
}

// Moves the items that pass a test to the front, and returns how many there are.
fn move_to_front<T: Owned>(edit items: [T], passes: fn(T) -> Bool) -> Int {
  claim 0 <= result <= items.size
  claim is_permutation(items, old items)

  var count = 0
  for at in 0..items.size {
    // Swapping every item avoids a branch that can't be predicted.
    has_passed = passes(items[at])
    items.swap(count, at)
    count += Int(has_passed)
  }

  count
}
