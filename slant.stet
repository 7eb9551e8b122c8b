// A frozen index that counts or combines the points inside half-planes, convex polygons, lassos and
// selections that are built from those, taking whole groups of points at once where it can.

pub module

part proofs/slant

import parallel

import ./geometry/half_plane
import ./geometry/lasso as lassos
import ./geometry/line as lines
import ./geometry/margins
import ./geometry/outline
import ./geometry/region as regions
import ./geometry/selection as selections { lone_shape_cuts, moves_of, whole_may_give }
import ./tree/counts { add_counts, subtract_counts }
import ./tree/cutoff { Goal, Threshold, find_cutoff, threshold_above, threshold_at }
import ./tree/layout { Layout, LeafSize }
import ./tree/measure { Load, Measure, is_same_load, same_load_anywhere }
import ./tree/order { put_in_order }
import ./tree/query { Query }
import ./tree/selecting { Selected, Weights, selection_scan, select, selection_weights }
import ./tree/sites { Id, Sites, find_sites, load_of_item }
import ./tree/sum as sums { Combiner, Sum, times_in, times_in_each }
import ./tree/totals { Totals }
import ./tree/tree { Tree, is_plan }
import ./tree/walk { Scale, Walk, query_scan, part_count, parts_make_whole, query_weights }
import ./tree/work as works { sum_of_work }

pub type Point = lines.Point
pub type Line = lines.Line
pub type Coefficient = lines.Coefficient
pub type Offset = lines.Offset
pub type Side = lines.Side
pub type SamePoint = lines.SamePoint
pub type Border = half_plane.Border
pub type Region = regions.Region
pub type BadPolygon = outline.BadPolygon
pub type Lasso = lassos.Lasso
pub type BadLasso = lassos.BadLasso
pub type Shape = selections.Shape
pub type Selection = selections.Selection
pub type Item<T: Owned + Copy> = sites.Item<T>
pub type Work = works.Work
pub type Recipe<T: Owned + Copy> = sums.Recipe<T>

pub data Count { count: Int = 0, work: Work = Work {} }

// `total` is none if there are no items to combine.
pub data Answer<T: Owned + Copy> { count: Int, total: T?, work: Work }

// The items on one side of a line, or on the line itself.
pub data Tally<T: Owned + Copy> { count: Int, total: T? }

pub data Split<T: Owned + Copy> { below: Tally<T>, on: Tally<T>, above: Tally<T>, work: Work }

// The items that score at least `cutoff`, which are those in `region`.
pub data Top<T: Owned + Copy> { cutoff: Offset, region: Region, count: Int, total: T?, work: Work }

pub type NoCutoff =
  | nothing_to_take  // k is less than 1, or the index is empty.
  | too_large        // The cutoff is beyond what a line's c may be, in either direction.

pub NoCutoff is Shown {
  fn text(self) -> Text {
    match self {
      :nothing_to_take => "there's nothing to take"
      :too_large => "the cutoff is too large for a line"
    }
  }
}

// Below about this size, testing a group's points is quicker than testing its halves' hulls.
const usual_leaf_size = 64

// There are at most half as many shared sites as items, so a u32 can number them all up to here.
const most_narrow_items = 1 << 31

pub type Index<T: Owned + Copy> {
  groups: Groups<T>?,  // This is none if there are no items.
  given: ProofOnly<List<Item<T>>>,
}
  claim if @groups is some(groups) { groups.stand_for(@given) } else { @given.size == 0 }

type Groups<T: Owned + Copy> { tree: Tree, totals: Totals<T> }
  claim @totals.layout == @tree.plan.layout

// Builds an index, which never changes afterward. `combine` is a named function whose result
// doesn't depend on how values are ordered or grouped, such as a sum, a maximum or a union.
pub fn Index.new(items: [Item<T>], take combine: fn(take T, T) -> T) -> Index<T> {
  claim identical(result.items(), items)
  claim is_permutation(result.points(), items.map(item => item.point))
  claim if result.function() is some(kept) { identical(kept, old combine) }

  Index.with_leaf_size(items, combine, usual_leaf_size)
}

fn Index.with_leaf_size(
  items: [Item<T>],
  take combine: fn(take T, T) -> T,
  leaf_size: LeafSize,
  narrow_limit: Size = most_narrow_items,
) -> Index<T> {
  claim identical(result.items(), items)
  claim if result.function() is some(kept) { identical(kept, old combine) }

  if items.is_empty() { return Index { groups: none, given: proof_only(items) } }
  combiner = Combiner { combine }
  groups = if items.size <= narrow_limit {
    group<T, u32>(items, combiner, leaf_size)
  } else {
    group<T, Int>(items, combiner, leaf_size)
  }

  Index { groups, given: proof_only(items) }
}

fn group<T: Owned + Copy, I: Id>(
  items: [Item<T>],
  combiner: Combiner<T>,
  leaf_size: LeafSize,
) -> Groups<T> {
  require items.size > 0

  claim result.stand_for(items) and identical(result.totals.combiner, combiner)

  (found, unordered) = find_sites<T, I>(items, combiner)
  var ids = unordered
  spec before = ids
  put_in_order(edit ids, leaf_size, id => found.point(id.number()))
  spec ordered = ids
  layout = Layout.new(ids.size, leaf_size)
  values = parallel.filled_by(ids.size, at => found.total(found.number_at(ids, at)))
  tree = Tree.new(layout, found, edit ids)
  groups = Groups { tree, totals: Totals.new(layout, combiner, values) }
  proof sites_stand_for_items(groups, found, before, ordered, items)
  groups
}

// The number of items.
pub fn Index.size(self) -> Int {
  claim result == @points().size

  groups = @groups else return 0
  proof root_has_all(groups, @given)
  groups.tree.count_of(1)
}

// Counts the items in a region, without combining their values.
pub fn Index.count(self, region: Region) -> Count {
  claim if margins_hold() { result.count == @points().count(point => region.has(point)) }
  claim if margins_hold() and result.work.opened_groups != 0 { @is_cut_by(region) }

  found = @search(Query.for_region(region), :counts)
  Count { count: found.inside_count, work: found.work }
}

// Counts the items in a region, and combines their values.
pub fn Index.total(self, region: Region) -> Answer<T> {
  claim if margins_hold() { result.count == @points().count(point => region.has(point)) }
  claim if margins_hold() and result.work.opened_groups != 0 { @is_cut_by(region) }
  claim if margins_hold() {
    @is_total_of(result.total, @items().filter(item => region.has(item.point)))
  }

  query = Query.for_region(region)
  proof filter_same(
    @items(),
    item => query.side_of(item.point) == :above,
    item => region.has(item.point),
  )
  Found { inside_count, inside_total, work, .. } = take @search(query, :totals)
  Answer { count: inside_count, total: bare(inside_total), work }
}

// Counts and combines the items below a line, on it and above it. Every group that isn't opened
// goes to one of the three, so none is rejected.
pub fn Index.split(self, line: Line) -> Split<T> {
  claim result.below.count + result.on.count + result.above.count == @points().size
  claim if margins_hold() {
    result.below.count == @points().count(point => line.height(point) < 0)
      and result.on.count == @points().count(point => line.height(point) == 0)
      and result.above.count == @points().count(point => line.height(point) > 0)
  }

  claim if margins_hold() and result.work.opened_groups != 0 {
    any p in @points() {
      any q in @points() { line.side(p) != line.side(q) }
    }
  }

  claim if margins_hold() {
    @is_total_of(result.below.total, @items().filter(item => line.height(item.point) < 0))
      and @is_total_of(result.on.total, @items().filter(item => line.height(item.point) == 0))
      and @is_total_of(result.above.total, @items().filter(item => line.height(item.point) > 0))
  }

  region = Region.above(line, :open)
  query = Query.for_split(region)
  prove every point: Point { query.side_of(point) == lines.side_at(line.height(point)) }
  proof {
    filter_same(
      @items(),
      item => query.side_of(item.point) == :below,
      item => line.height(item.point) < 0,
    )
    filter_same(
      @items(),
      item => query.side_of(item.point) == :on,
      item => line.height(item.point) == 0,
    )
    filter_same(
      @items(),
      item => query.side_of(item.point) == :above,
      item => line.height(item.point) > 0,
    )
  }

  found = @search(query, :totals)
  proof sides_have_all(@points(), line)
  below_count = subtract_counts(@size(), add_counts(found.on_line_count, found.inside_count))
  Split {
    below: Tally { count: below_count, total: bare(take found.outside_total) },
    on: Tally { count: found.on_line_count, total: bare(take found.on_line_total) },
    above: Tally { count: found.inside_count, total: bare(take found.inside_total) },
    work: found.work,
  }
}

// Counts the items in a selection, without combining their values.
pub fn Index.count_selection(self, selection: Selection) -> Count {
  claim if margins_hold() {
    result.count == @points().count(point => selection.holds(point))
  }

  claim if margins_hold() and result.work.opened_groups != 0 { selection.may_cut(@points()) }

  groups = @groups else return Count {}
  selected = select(groups.tree, selection)
  proof if margins_hold() { selection_is_counted(self, groups, selection, selected) }
  Count { count: selected.found.count(groups.tree), work: selected.work }
}

// Counts the items in a selection, and combines their values.
pub fn Index.total_selection(self, selection: Selection) -> Answer<T> {
  claim if margins_hold() {
    result.count == @points().count(point => selection.holds(point))
  }

  claim if margins_hold() and result.work.opened_groups != 0 { selection.may_cut(@points()) }
  claim if margins_hold() {
    @is_total_of(result.total, @items().filter(item => selection.holds(item.point)))
  }

  groups = @groups else return Answer { count: 0, total: none, work: Work {} }
  selected = select(groups.tree, selection)
  sum = groups.totals.of(selected.found)
  proof if margins_hold() {
    selection_is_counted(self, groups, selection, selected)
    selection_is_totaled(self, groups, selection, selected, sum)
  }

  Answer { count: selected.found.count(groups.tree), total: bare(sum), work: selected.work }
}

// Counts the items in a lasso, without combining their values.
pub fn Index.count_lasso(self, lasso: Lasso) -> Count {
  claim if margins_hold() { result.count == @points().count(point => lasso.holds(point)) }
  claim if margins_hold() and result.work.opened_groups != 0 {
    Shape.lasso(lasso).may_cut(@points())
  }

  selection = Selection.new(:lasso(lasso))
  proof lone_shape_cuts(selection, :lasso(lasso), @points())
  @count_selection(selection)
}

// Counts the items in a lasso, and combines their values.
pub fn Index.total_lasso(self, lasso: Lasso) -> Answer<T> {
  claim if margins_hold() { result.count == @points().count(point => lasso.holds(point)) }
  claim if margins_hold() and result.work.opened_groups != 0 {
    Shape.lasso(lasso).may_cut(@points())
  }

  claim if margins_hold() {
    @is_total_of(result.total, @items().filter(item => lasso.holds(item.point)))
  }

  selection = Selection.new(:lasso(lasso))
  proof lone_shape_cuts(selection, :lasso(lasso), @points())
  proof filter_same(@items(), item => selection.holds(item.point), item => lasso.holds(item.point))
  @total_selection(selection)
}

// Finds the k-th highest of the items' scores a * x + b * y, or the lowest if there are fewer than
// k, and totals the items that score at least that. If some tie at the cutoff, they're all taken,
// so the count may be over k. The work is that of finding the cutoff and then of totaling.
pub fn Index.top(self, a: Coefficient, b: Coefficient, k: Int) -> Top<T> fails NoCutoff {
  spec enough = min(k, @points().size)
  claim (fails :nothing_to_take) == (k < 1 or @points().size == 0)
  claim if fails :too_large {
    @count_reaching(i128.max_value() + 1, a, b) >= enough
      or @count_reaching(-i128.max_value(), a, b) < enough
  }

  claim if succeeds {
    @is_cutoff(result.cutoff, a, b, k) and result.region.is_half_plane()
  }

  claim if succeeds {
    every point: Point {
      result.region.has(point) == (a * point.x + b * point.y >= result.cutoff)
    }
  }

  claim if succeeds and margins_hold() {
    result.count == @points().count(point => result.region.has(point))
      and @is_total_of(result.total, @items().filter(item => result.region.has(item.point)))
  }

  groups = @groups else fail :nothing_to_take
  proof root_has_all(groups, @given)
  if k < 1 { fail :nothing_to_take }

  line = Line { a, b, c: 0 }
  found = find_cutoff(groups.tree, line, min(k, @size()))
  proof {
    goal_is_cutoff(self, groups, line, k, found.score.value())
    cutoff_reaches(self, found.score.value(), a, b, k, i128.max_value() + 1)
    cutoff_reaches(self, found.score.value(), a, b, k, -i128.max_value())
  }

  cutoff = found.score.to_offset() else fail :too_large
  region = Region.above(Line { a, b, c: cutoff }, :closed)
  Answer { count, total, work } = take @total(region)
  Top { cutoff, region, count, total, work: sum_of_work(found.work, work) }
}

// Searches the groups, and says what that finds in terms of the items.
fn Index.search(self, query: Query, need: Need) -> Found<T> {
  claim if margins_hold() {
    result.on_line_count == @points().count(point => query.side_of(point) is :on)
      and result.inside_count == @points().count(point => query.side_of(point) is :above)
      and (result.work.opened_groups == 0 or query.cuts(@points()))
  }

  claim every side: Side {
    if margins_hold() and need is :totals and (query.is_split or side is :above) {
      @is_total_of(value_of(result.total_at(side)), items_on(@items(), query, side))
    }
  }

  groups = @groups else return Found<T> {}
  proof scans_agree(groups, @given, query)
  proof sites_are_items(groups, @given)
  found = groups.search(query, need)
  proof if margins_hold() and need is :totals {
    sum_is_total(self, groups, found.inside_total, query, :above)
    if query.is_split {
      sum_is_total(self, groups, found.outside_total, query, :below)
      sum_is_total(self, groups, found.on_line_total, query, :on)
    }
  }

  found
}

// A total without its record for proofs.
fn bare<T: Owned + Copy>(take total: Sum<T>?) -> T? {
  claim identical(result, value_of(old total))

  if take total is some(sum) { sum.into_value() } else { none }
}

// What the caller of a search needs. It always counts, and combines values only for `:totals`.
type Need = counts | totals

// What a search found. A split's inside is above its line, and only a split has items on the line
// or a total outside. Those outside are never counted, since they're all the rest.
data Found<T: Owned + Copy> {
  inside_count: Int = 0,
  inside_total: Sum<T>? = none,
  on_line_count: Int = 0,
  on_line_total: Sum<T>? = none,
  outside_total: Sum<T>? = none,
  work: Work = Work {},
}

fn Groups.search(self, query: Query, need: Need) -> Found<T> {
  claim @made(result)
  claim every side: Side {
    every measure: Measure<T> {
      if @reports(query, need, side, measure) {
        amount_of(result, side, measure) == query_scan(@tree.plan, query, @scale(side, measure), 1)
      }
    }
  }

  claim not margins_hold() or result.work.opened_groups == 0 or query.cuts(@tree.plan.points)

  walk = Walk.new(@tree, query)
  if not walk.is_worth_sharing(@tree) { return @finish(walk, query, need) }
  parts = parallel.filled_by(part_count, number => @finish_part(walk, number, query, need))
  proof parts_make_whole(walk, @tree.plan, query)
  var whole = Found<T> {}
  for at, part in parts {
    // Each side has what the parts so far found there.
    invariant every side: Side {
      every measure: Measure<T> {
        amount_of(whole, side, measure) == parts[..at].sum(each => amount_of(each, side, measure))
      }
    }

    @add(edit whole, part)
  }

  whole
}

fn Groups.finish_part(self, walk: Walk, number: Int, query: Query, need: Need) -> Found<T> {
  require 0 <= number < part_count
  proved require walk.is_sound(@tree, query)

  claim @is_part(result, walk, number, query, need)

  @finish(walk.part(number, @tree, query), query, need)
}

fn Groups.finish(self, take walk: Walk, query: Query, need: Need) -> Found<T> {
  proved require walk.is_sound(@tree, query)

  claim @made(result)
  claim not (old walk).is_idle() or result.work.opened_groups == 0
  claim every side: Side {
    every measure: Measure<T> {
      if @reports(query, need, side, measure) {
        amount_of(result, side, measure)
          == (old walk).mass(@tree.plan, query, @scale(side, measure))
      }
    }
  }

  walk.finish(@tree, query)
  Found {
    outside_total: @totals.of(walk.below),
    on_line_count: walk.on.count(@tree),
    on_line_total: @totals.of(walk.on),
    inside_count: walk.above.count(@tree),
    inside_total: if need is :totals { @totals.of(walk.above) } else { none },
    work: walk.work(),
  }
}

fn Groups.add(self, edit whole: Found<T>, part: Found<T>) {
  claim if @made(old whole) and @made(part) { @made(whole) }
  claim every side: Side {
    every measure: Measure<T> {
      amount_of(whole, side, measure)
        == amount_of((old whole), side, measure) + amount_of(part, side, measure)
    }
  }

  whole.inside_count = add_counts(whole.inside_count, part.inside_count)
  whole.on_line_count = add_counts(whole.on_line_count, part.on_line_count)
  whole.work = sum_of_work(whole.work, part.work)
  if part.inside_total is some(total) { @totals.combiner.add(edit whole.inside_total, total) }
  if part.on_line_total is some(total) { @totals.combiner.add(edit whole.on_line_total, total) }
  if part.outside_total is some(total) { @totals.combiner.add(edit whole.outside_total, total) }
}

// Only claims can use the rest.

// The one thing that the claims about answers assume: an estimate in floats is right when it's
// beyond its margin. That's tested, and geometry/margins.stet spells it out.
pub spec fn margins_hold() -> Bool { margins.margins_hold() }

// The items that the index was built from.
pub spec fn Index.items(self) -> [Item<T>] { @given }

pub spec fn Index.points(self) -> [Point] { @items().map(item => item.point) }

// The function that it combines values with. An empty index keeps none.
pub spec fn Index.function(self) -> (fn(take T, T) -> T)? { @groups?.totals.combiner.combine }

// Whether its function gives what each of a recipe's steps says.
pub spec fn Index.follows(self, recipe: Recipe<T>) -> Bool {
  @groups is some(groups) and groups.totals.combiner.follows(recipe)
}

// Whether a total is what combining some items' values gives, each once, in some order and
// grouping.
pub spec fn Index.is_total_of(self, total: T?, items: [Item<T>]) -> Bool {
  if total is none { return items.size == 0 }
  any recipe: Recipe<T> {
    is_permutation(recipe.values(), items.map(item => item.value))
      and @follows(recipe)
      and identical(some(recipe.outcome()), total)
  }
}

// The number of items whose a * x + b * y is at least this score.
pub spec fn Index.count_reaching(self, score: Int, a: Int, b: Int) -> Int {
  @points().count(point => a * point.x + b * point.y >= score)
}

// Whether a score is the k-th highest of the items', or the lowest if there are fewer than k.
pub spec fn Index.is_cutoff(self, score: Int, a: Int, b: Int, k: Int) -> Bool {
  @count_reaching(score + 1, a, b) < min(k, @points().size) <= @count_reaching(score, a, b)
}

// Whether a region leaves out some item and, if it's a half-plane, has another.
pub spec fn Index.is_cut_by(self, region: Region) -> Bool {
  @points().any(point => not region.has(point))
    and (not region.is_half_plane() or @points().any(point => region.has(point)))
}
