// An index's tree and its totals, which are built together. A search walks the one, and adds up
// what it found from the other.

part proofs/groups

import parallel

import ../geometry/line { Point, Side, slope_of }
import ../geometry/margins { margins_hold }
import ../geometry/selection { Selection }
import ./counts { add_counts }
import ./cutoff { Goal, Threshold }
import ./layout { Layout, LeafSize }
import ./order { put_in_order }
import ./proofs/measure { Load, Measure, is_same_load, same_load_anywhere }
import ./query { Query }
import ./selecting { Selected, Weights, selection_scan, selection_weights }
import ./sites { Id, Item, Sites, find_sites, load_of_item }
import ./sum { Combiner, Sum, times_in, times_in_each }
import ./totals { Totals }
import ./tree { Tree, is_plan }
import ./walk { Scale, Walk, part_count, parts_make_whole, query_scan, query_weights }
import ./work { Work, sum_of_work }

// There are at most half as many shared sites as items, so a u32 can number them all up to here.
pub const most_narrow_items = 1 << 31

pub type Groups<T: Owned + Copy> { pub readonly tree: Tree, pub readonly totals: Totals<T> }
  claim @totals.layout == @tree.plan.layout

// What the caller of a search needs. It always counts, and combines values only for `:totals`.
pub type Need = counts | totals

// What a search found. A split's inside is above its line, and only a split has items on the line
// or a total outside. Those outside are never counted, since they're all the rest.
pub data Found<T: Owned + Copy> {
  inside_count: Int = 0,
  inside_total: Sum<T>? = none,
  on_line_count: Int = 0,
  on_line_total: Sum<T>? = none,
  outside_total: Sum<T>? = none,
  work: Work = Work {},
}

// Tests lower `narrow_limit`, to run the code for more items than that.
pub fn Groups.new(
  items: [Item<T>],
  combiner: Combiner<T>,
  leaf_size: LeafSize,
  narrow_limit: Size,
) -> Groups<T> {
  require items.size > 0

  claim result.stand_for(items) and identical(result.totals.combiner, combiner)

  if items.size <= narrow_limit {
    build<T, u32>(items, combiner, leaf_size)
  } else {
    build<T, Int>(items, combiner, leaf_size)
  }
}

// Numbers the sites by an I as it puts them in order.
fn build<T: Owned + Copy, I: Id>(
  items: [Item<T>],
  combiner: Combiner<T>,
  leaf_size: LeafSize,
) -> Groups<T> {
  require items.size > 0

  claim result.stand_for(items) and identical(result.totals.combiner, combiner)

  (found, unordered) = find_sites<T, I>(items, combiner)
  var ids = unordered
  spec before = ids
  put_in_order(edit ids, leaf_size, id => found.point(id.number()))
  spec ordered = ids
  layout = Layout.new(ids.size, leaf_size)
  values = parallel.filled_by(ids.size, at => found.total(found.number_at(ids, at)))
  tree = Tree.new(layout, found, edit ids)
  groups = Groups { tree, totals: Totals.new(layout, combiner, values) }
  proof sites_stand_for_items(groups, found, before, ordered, items)
  groups
}

// Walks the tree for a region or a split, on several cores if that's worth it.
pub fn Groups.search(self, query: Query, need: Need) -> Found<T> {
  claim @made(result)
  claim every side: Side {
    every measure: Measure<T> {
      if @reports(query, need, side, measure) {
        amount_of(result, side, measure) == query_scan(@tree.plan, query, @scale(side, measure), 1)
      }
    }
  }

  claim not margins_hold() or result.work.opened_groups == 0 or query.cuts(@tree.plan.points)

  walk = Walk.new(@tree, query)
  if not walk.is_worth_sharing(@tree) { return @finish(walk, query, need) }
  parts = parallel.filled_by(part_count, number => @finish_part(walk, number, query, need))
  proof parts_add_up(self, parts, walk, query, need)
  var whole = Found<T> {}
  for at, part in parts {
    // Each side has what the parts so far found there.
    invariant every side: Side {
      every measure: Measure<T> {
        amount_of(whole, side, measure) == parts[..at].sum(each => amount_of(each, side, measure))
      }
    }

    @add(edit whole, part)
  }

  whole
}

fn Groups.finish_part(self, walk: Walk, number: Int, query: Query, need: Need) -> Found<T> {
  require 0 <= number < part_count
  proved require walk.is_sound(@tree, query)

  claim @is_part(result, walk, number, query, need)

  @finish(walk.part(number, @tree, query), query, need)
}

fn Groups.finish(self, take walk: Walk, query: Query, need: Need) -> Found<T> {
  proved require walk.is_sound(@tree, query)

  claim @made(result)
  claim not (old walk).is_idle() or result.work.opened_groups == 0
  claim every side: Side {
    every measure: Measure<T> {
      if @reports(query, need, side, measure) {
        amount_of(result, side, measure)
          == (old walk).mass(@tree.plan, query, @scale(side, measure))
      }
    }
  }

  walk.finish(@tree, query)
  Found {
    outside_total: @totals.of(walk.below),
    on_line_count: walk.on.count(@tree),
    on_line_total: @totals.of(walk.on),
    inside_count: walk.above.count(@tree),
    inside_total: if need is :totals { @totals.of(walk.above) } else { none },
    work: walk.work(),
  }
}

fn Groups.add(self, edit whole: Found<T>, part: Found<T>) {
  claim if @made(old whole) and @made(part) { @made(whole) }
  claim every side: Side {
    every measure: Measure<T> {
      amount_of(whole, side, measure)
        == amount_of((old whole), side, measure) + amount_of(part, side, measure)
    }
  }

  whole.inside_count = add_counts(whole.inside_count, part.inside_count)
  whole.on_line_count = add_counts(whole.on_line_count, part.on_line_count)
  whole.work = sum_of_work(whole.work, part.work)
  if part.inside_total is some(total) { @totals.combiner.add(edit whole.inside_total, total) }
  if part.on_line_total is some(total) { @totals.combiner.add(edit whole.on_line_total, total) }
  if part.outside_total is some(total) { @totals.combiner.add(edit whole.outside_total, total) }
}
