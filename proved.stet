// The rules that span building an index and querying it, stated in plain arithmetic on the caller's
// own items. This file is only here for its proofs, and users can't import it. It uses nothing that
// a caller's own proofs couldn't.

import ./slant {
  Border, Coefficient, Index, Item, Lasso, Line, Point, Recipe, Region, Selection, Shape, Split,
  Top, margins_hold,
}

fn add(a: Int, b: Int) -> Int { a + b }

pub fn size_of(items: [Item<Int>]) -> Int {
  claim result == items.size

  Index<Int>.new(items, add).size()
}

// Returns how many items `count` and `total` find.
pub fn count_in(items: [Item<Int>], region: Region) -> (Int, Int) {
  claim if margins_hold() {
    result.0 == items.count(item => region.has(item.point)) and result.1 == result.0
  }

  index = Index<Int>.new(items, add)
  (index.count(region).count, index.total(region).count)
}

pub fn count_above(items: [Item<Int>], line: Line, border: Border) -> Int {
  claim if margins_hold() {
    result == match border {
      :open => items.count(item => line.a * item.point.x + line.b * item.point.y > line.c)
      :closed => items.count(item => line.a * item.point.x + line.b * item.point.y >= line.c)
    }
  }

  region = Region.above(line, border)
  prove every item in items {
    region.has(item.point)
      == (line.a * item.point.x + line.b * item.point.y >= line.c + Int(border is :open))
  }

  count_in(items, region).1
}

pub fn sum_in(items: [Item<Int>], region: Region) -> Int {
  claim if margins_hold() {
    result == items.sum(item => if region.has(item.point) { item.value } else { 0 })
  }

  index = Index<Int>.new(items, add)
  total = index.total(region).total
  proof if margins_hold() {
    total_is_sum(index, total, items.filter(item => region.has(item.point)))
  }

  total else 0
}

pub fn split_by(items: [Item<Int>], line: Line) -> Split<Int> {
  // No item is lost, and none is counted twice.
  claim result.below.count + result.on.count + result.above.count == items.size
  claim if margins_hold() {
    result.below.count == items.count(item => line.height(item.point) < 0)
      and result.on.count == items.count(item => line.height(item.point) == 0)
      and result.above.count == items.count(item => line.height(item.point) > 0)
  }

  // Nor is any value.
  claim if margins_hold() {
    (result.below.total else 0) + (result.on.total else 0) + (result.above.total else 0)
      == items.sum(item => item.value)
  }

  index = Index<Int>.new(items, add)
  sides = index.split(line)
  proof if margins_hold() {
    total_is_sum(index, sides.below.total, items.filter(item => line.height(item.point) < 0))
    total_is_sum(index, sides.on.total, items.filter(item => line.height(item.point) == 0))
    total_is_sum(index, sides.above.total, items.filter(item => line.height(item.point) > 0))
    sides_share_values(items, line)
  }

  sides
}

// Returns how many items a lasso has, and their sum.
pub fn tally_in_lasso(items: [Item<Int>], lasso: Lasso) -> (Int, Int) {
  claim if margins_hold() {
    result.0 == items.count(item => lasso.holds(item.point))
      and result.1 == items.sum(item => if lasso.holds(item.point) { item.value } else { 0 })
  }

  index = Index<Int>.new(items, add)
  total = index.total_lasso(lasso).total
  proof if margins_hold() {
    total_is_sum(index, total, items.filter(item => lasso.holds(item.point)))
  }

  (index.count_lasso(lasso).count, total else 0)
}

pub fn sum_selected(items: [Item<Int>], selection: Selection) -> Int {
  claim if margins_hold() {
    result == items.sum(item => if selection.holds(item.point) { item.value } else { 0 })
  }

  index = Index<Int>.new(items, add)
  total = index.total_selection(selection).total
  proof if margins_hold() {
    total_is_sum(index, total, items.filter(item => selection.holds(item.point)))
  }

  total else 0
}

// Returns the counts of two shapes together and of their overlap.
pub fn count_both(items: [Item<Int>], first: Shape, second: Shape) -> (Int, Int) {
  // No item in the overlap is taken twice, and none is lost.
  claim if margins_hold() {
    result.0 + result.1
      == items.count(item => first.holds(item.point))
        + items.count(item => second.holds(item.point))
  }

  (index, start) = (Index<Int>.new(items, add), Selection.new(copy first))
  (either, both) = (start.add(copy second), start.keep(copy second))
  proof overlap_is_shared(items, first, second, either, both)
  (index.count_selection(either).count, index.count_selection(both).count)
}

pub fn top_of(items: [Item<Int>], a: Coefficient, b: Coefficient, k: Int) -> Top<Int> {
  // The cutoff is an item's score, and fewer than k items score higher.
  claim if succeeds {
    items.any(item => score(item, a, b) == result.cutoff)
      and items.count(item => score(item, a, b) > result.cutoff) < k
  }

  // No item that's left out scores as high as one that's taken.
  claim if succeeds {
    every taken in items {
      every other in items {
        if result.region.has(taken.point) and not result.region.has(other.point) {
          score(other, a, b) < score(taken, a, b)
        }
      }
    }
  }

  // It never comes up short, and the total is of just what's taken.
  claim if succeeds and margins_hold() {
    result.count >= min(k, items.size)
      and (result.total else 0)
        == items.sum(item => if result.region.has(item.point) { item.value } else { 0 })
  }

  index = Index<Int>.new(items, add)
  top = index.top(a, b, k)
  proof cutoff_is_a_score(index, top.cutoff, a, b, k)
  proof if margins_hold() { region_total_is_sum(index, top.total, items, top.region) }

  top
}

spec fn score(item: Item<Int>, a: Int, b: Int) -> Int { a * item.point.x + b * item.point.y }

fn adder() -> fn(take Int, Int) -> Int { add }

proof fn total_is_sum(index: Index<Int>, total: Int?, items: [Item<Int>]) {
  require if index.function() is some(kept) { identical(kept, adder()) } else { true }
  require index.is_total_of(total, items)

  claim (total else 0) == items.sum(item => item.value)

  values = items.map(item => item.value)
  prove every recipe: Recipe<Int> {
    if index.follows(recipe) and is_permutation(recipe.values(), values) {
      recipe.outcome() == values.sum()
    }
  } by {
    if index.follows(recipe) { adding_sums(recipe) }
  }
}

// This also turns a sum over filtered items into one over them all. The prover does that by itself
// in the shorter functions above, but gives up among the many facts of `top_of`.
proof fn region_total_is_sum(index: Index<Int>, total: Int?, items: [Item<Int>], region: Region) {
  require if index.function() is some(kept) { identical(kept, adder()) } else { true }
  require index.is_total_of(total, items.filter(item => region.has(item.point)))

  claim (total else 0) == items.sum(item => if region.has(item.point) { item.value } else { 0 })

  total_is_sum(index, total, items.filter(item => region.has(item.point)))
}

proof fn cutoff_is_a_score(index: Index<Int>, cutoff: Int, a: Int, b: Int, k: Int) {
  require index.is_cutoff(cutoff, a, b, k)

  claim index.items().any(item => score(item, a, b) == cutoff)
  claim index.items().count(item => score(item, a, b) > cutoff) < k
}

// However values are grouped, adding them gives their sum.
proof fn adding_sums(recipe: Recipe<Int>) {
  require every step in recipe.steps() { step.2 == step.0 + step.1 }

  claim recipe.outcome() == recipe.values().sum()

  if recipe is :both(first, second, _) {
    adding_sums(first)
    adding_sums(second)
  }
}

proof fn sides_share_values(items: [Item<Int>], line: Line) {
  claim items.sum(item => item.value)
    == items.filter(item => line.height(item.point) < 0).sum(item => item.value)
      + items.filter(item => line.height(item.point) == 0).sum(item => item.value)
      + items.filter(item => line.height(item.point) > 0).sum(item => item.value)

  if items.size > 0 { sides_share_values(items[..items.size - 1], line) }
}

proof fn overlap_is_shared(
  items: [Item<Int>],
  first: Shape,
  second: Shape,
  either: Selection,
  both: Selection,
) {
  require every point: Point {
    either.holds(point) == (first.holds(point) or second.holds(point))
      and both.holds(point) == (first.holds(point) and second.holds(point))
  }

  claim items.count(item => either.holds(item.point)) + items.count(item => both.holds(item.point))
    == items.count(item => first.holds(item.point)) + items.count(item => second.holds(item.point))

  if items.size > 0 {
    overlap_is_shared(items[..items.size - 1], first, second, either, both)
  }
}
