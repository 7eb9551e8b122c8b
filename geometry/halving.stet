// Cuts sets of distinct points in half with lines. Each function reorders its items, so that a line
// parts the first `size / 2` from the rest. Points on that line are shared out in their order along
// it, so the two halves' hulls never touch.

import random
import sorted

import ./line { Line, Point, Side, joining, turn }

// A guided search nearly always ends within this many rounds.
const usual_guided_rounds = 8

// Halves the items with a vertical line.
pub fn halve<T: Owned>(edit items: [T], point_of: fn(T) -> Point) {
  require items.size > 0

  sorted.select_nth(edit items, items.size / 2, (p, q) => point_of(p) < point_of(q))
}

// Halves two sets with the same line, which is known as a ham sandwich cut. Their hulls mustn't
// touch.
//
// Each point of `first` lies on just one line that halves `second`, and those lines don't cross
// inside `first`. So they put `first` in an order, and this is a quickselect for its median. The
// best pivot is usually the median as seen from where the last line met `second`. Nothing bounds
// how slowly that converges, so after `guided_rounds` the pivots are random.
pub fn halve_both<T: Owned>(
  edit first: [T],
  edit second: [T],
  point_of: fn(T) -> Point,
  guided_rounds: Size = usual_guided_rounds,
) {
  require first.size > 0, second.size > 0

  middle = first.size / 2
  var low = 0, high = first.size, round = 0, rng = random.new(first.size)
  var anchor = point_of(second[second.size / 2])
  loop {
    pivot = if round < guided_rounds {
      select_around(anchor, :below, edit first[low..high], middle - low, point_of)
    } else {
      point_of(first[rng.between(low, high - 1)])
    }

    anchor = select_around(pivot, :above, edit second, second.size / 2, point_of)
    cut = joining(pivot, anchor)
    on_start = low + move_to_front(edit first[low..high], cut, :below, point_of)
    on_end = on_start + move_to_front(edit first[on_start..high], cut, :on, point_of)
    if middle < on_start {
      high = on_start
    } else if middle >= on_end {
      low = on_end
    } else {
      first[on_start..on_end].sort_by(point_of)
      return
    }

    round += 1
  }
}

// Selects the nth item that a ray from `center` meets as it turns toward one of its sides, and
// returns its point. `center` has to be outside the items' hull, or this isn't an order.
fn select_around<T: Owned>(
  center: Point,
  toward: Side,
  edit items: [T],
  n: Int,
  point_of: fn(T) -> Point,
) -> Point {
  sorted.select_nth(edit items, n, (p, q) => {
    side = turn(center, point_of(p), point_of(q))
    if side is :on { point_of(p) < point_of(q) } else { side == toward }
  })

  point_of(items[n])
}

// Moves the items on one side of a line to the front, and returns how many there are.
fn move_to_front<T: Owned>(
  edit items: [T],
  line: Line,
  side: Side,
  point_of: fn(T) -> Point,
) -> Int {
  var count = 0
  for at in 0..items.size {
    if line.side(point_of(items[at])) == side {
      items.swap(count, at)
      count += 1
    }
  }

  count
}
