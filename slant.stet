// A frozen index that counts or combines the points inside half-planes, convex polygons, lassos and
// selections that are built from those, taking whole groups of points at once where it can.

pub module

part proofs/slant

import ./geometry/half_plane
import ./geometry/lasso as lassos
import ./geometry/line as lines
import ./geometry/margins
import ./geometry/outline
import ./geometry/region as regions
import ./geometry/selection as selections { lone_shape_cuts, moves_of, whole_may_give }
import ./tree/counts { add_counts, subtract_counts }
import ./tree/cutoff { Goal, find_cutoff, threshold_above, threshold_at }
import ./tree/groups {
  Found, Groups, Need, most_narrow_items, reaching_agrees, root_has_all, scan_agrees, scans_agree,
  selection_agrees, sites_are_items,
}
import ./tree/layout { LeafSize, usual_leaf_size }
import ./tree/proofs/measure { Measure }
import ./tree/query { Query }
import ./tree/selecting { Selected, select }
import ./tree/sites
import ./tree/sum as sums { Combiner, Sum, times_in, times_in_each }
import ./tree/walk { query_scan }
import ./tree/work as works { sum_of_work }

pub type Point = lines.Point
pub type Line = lines.Line
pub type Coefficient = lines.Coefficient
pub type Offset = lines.Offset
pub type Side = lines.Side
pub type SamePoint = lines.SamePoint
pub type Border = half_plane.Border
pub type Region = regions.Region
pub type BadPolygon = outline.BadPolygon
pub type Lasso = lassos.Lasso
pub type BadLasso = lassos.BadLasso
pub type Shape = selections.Shape
pub type Selection = selections.Selection
pub type Item<T: Owned + Copy> = sites.Item<T>
pub type Work = works.Work
pub type Recipe<T: Owned + Copy> = sums.Recipe<T>

pub data Count { count: Int = 0, work: Work = Work {} }

// `total` is none if there are no items to combine.
pub data Answer<T: Owned + Copy> { count: Int, total: T?, work: Work }

// The items on one side of a line, or on the line itself.
pub data Tally<T: Owned + Copy> { count: Int, total: T? }

pub data Split<T: Owned + Copy> { below: Tally<T>, on: Tally<T>, above: Tally<T>, work: Work }

// The items that score at least `cutoff`, which are those in `region`.
pub data Top<T: Owned + Copy> { cutoff: Offset, region: Region, count: Int, total: T?, work: Work }

pub type NoCutoff =
  | nothing_to_take  // k is less than 1, or the index is empty.
  | too_large        // The cutoff is beyond what a line's c may be, in either direction.

pub NoCutoff is Shown {
  fn text(self) -> Text {
    match self {
      :nothing_to_take => "there's nothing to take"
      :too_large => "the cutoff is too large for a line"
    }
  }
}

pub type Index<T: Owned + Copy> {
  groups: Groups<T>?,  // This is none if there are no items.
  given: ProofOnly<List<Item<T>>>,
}
  claim if @groups is some(groups) { groups.stand_for(@given) } else { @given.size == 0 }

// Builds an index, which never changes afterward. `combine` is a named function whose result
// doesn't depend on how values are ordered or grouped, such as a sum, a maximum or a union.
pub fn Index.new(items: [Item<T>], take combine: fn(take T, T) -> T) -> Index<T> {
  claim identical(result.items(), items)
  claim is_permutation(result.points(), items.map(item => item.point))
  claim if result.function() is some(kept) { identical(kept, old combine) }

  Index.with_leaf_size(items, combine, usual_leaf_size)
}

// The number of items.
pub fn Index.size(self) -> Int {
  claim result == @points().size

  groups = @groups else return 0
  proof root_has_all(groups, @given)
  groups.tree.count_of(1)
}

// Counts the items in a region, without combining their values.
pub fn Index.count(self, region: Region) -> Count {
  claim if margins_hold() { result.count == @points().count(point => region.has(point)) }
  claim if margins_hold() and result.work.opened_groups != 0 { @is_cut_by(region) }

  found = @search(Query.for_region(region), :counts)
  Count { count: found.inside_count, work: found.work }
}

// Counts the items in a region, and combines their values.
pub fn Index.total(self, region: Region) -> Answer<T> {
  claim if margins_hold() { result.count == @points().count(point => region.has(point)) }
  claim if margins_hold() and result.work.opened_groups != 0 { @is_cut_by(region) }
  claim if margins_hold() {
    @is_total_of(result.total, @items().filter(item => region.has(item.point)))
  }

  query = Query.for_region(region)
  proof filter_same(
    @items(),
    item => query.side_of(item.point) == :above,
    item => region.has(item.point),
  )
  Found { inside_count, inside_total, work, .. } = take @search(query, :totals)
  Answer { count: inside_count, total: bare(inside_total), work }
}

// Counts and combines the items below a line, on it and above it. Every group that isn't opened
// goes to one of the three, so none is rejected.
pub fn Index.split(self, line: Line) -> Split<T> {
  claim result.below.count + result.on.count + result.above.count == @points().size
  claim if margins_hold() {
    result.below.count == @points().count(point => line.height(point) < 0)
      and result.on.count == @points().count(point => line.height(point) == 0)
      and result.above.count == @points().count(point => line.height(point) > 0)
  }

  claim if margins_hold() and result.work.opened_groups != 0 {
    any p in @points() {
      any q in @points() { line.side(p) != line.side(q) }
    }
  }

  claim if margins_hold() {
    @is_total_of(result.below.total, @items().filter(item => line.height(item.point) < 0))
      and @is_total_of(result.on.total, @items().filter(item => line.height(item.point) == 0))
      and @is_total_of(result.above.total, @items().filter(item => line.height(item.point) > 0))
  }

  region = Region.above(line, :open)
  query = Query.for_split(region)
  prove every point: Point { query.side_of(point) == lines.side_at(line.height(point)) }
  found = @search(query, :totals)
  proof if margins_hold() { sides_follow_line(self, query, line, found) }
  proof sides_have_all(@points(), line)
  below_count = subtract_counts(@size(), add_counts(found.on_line_count, found.inside_count))
  Split {
    below: Tally { count: below_count, total: bare(take found.outside_total) },
    on: Tally { count: found.on_line_count, total: bare(take found.on_line_total) },
    above: Tally { count: found.inside_count, total: bare(take found.inside_total) },
    work: found.work,
  }
}

// Counts the items in a selection, without combining their values.
pub fn Index.count_selection(self, selection: Selection) -> Count {
  claim if margins_hold() {
    result.count == @points().count(point => selection.holds(point))
  }

  claim if margins_hold() and result.work.opened_groups != 0 { selection.may_cut(@points()) }

  groups = @groups else return Count {}
  selected = select(groups.tree, selection)
  proof if margins_hold() { selection_is_counted(self, groups, selection, selected) }
  Count { count: selected.found.count(groups.tree), work: selected.work }
}

// Counts the items in a selection, and combines their values.
pub fn Index.total_selection(self, selection: Selection) -> Answer<T> {
  claim if margins_hold() {
    result.count == @points().count(point => selection.holds(point))
  }

  claim if margins_hold() and result.work.opened_groups != 0 { selection.may_cut(@points()) }
  claim if margins_hold() {
    @is_total_of(result.total, @items().filter(item => selection.holds(item.point)))
  }

  groups = @groups else return Answer { count: 0, total: none, work: Work {} }
  selected = select(groups.tree, selection)
  sum = groups.totals.of(selected.found)
  proof if margins_hold() {
    selection_is_counted(self, groups, selection, selected)
    selection_is_totaled(self, groups, selection, selected, sum)
  }

  Answer { count: selected.found.count(groups.tree), total: bare(sum), work: selected.work }
}

// Counts the items in a lasso, without combining their values.
pub fn Index.count_lasso(self, lasso: Lasso) -> Count {
  claim if margins_hold() { result.count == @points().count(point => lasso.holds(point)) }
  claim if margins_hold() and result.work.opened_groups != 0 {
    Shape.lasso(lasso).may_cut(@points())
  }

  selection = Selection.new(:lasso(lasso))
  proof lone_shape_cuts(selection, :lasso(lasso), @points())
  @count_selection(selection)
}

// Counts the items in a lasso, and combines their values.
pub fn Index.total_lasso(self, lasso: Lasso) -> Answer<T> {
  claim if margins_hold() { result.count == @points().count(point => lasso.holds(point)) }
  claim if margins_hold() and result.work.opened_groups != 0 {
    Shape.lasso(lasso).may_cut(@points())
  }

  claim if margins_hold() {
    @is_total_of(result.total, @items().filter(item => lasso.holds(item.point)))
  }

  selection = Selection.new(:lasso(lasso))
  proof lone_shape_cuts(selection, :lasso(lasso), @points())
  proof filter_same(@items(), item => selection.holds(item.point), item => lasso.holds(item.point))
  @total_selection(selection)
}

// Finds the k-th highest of the items' scores a * x + b * y, or the lowest if there are fewer than
// k, and totals the items that score at least that. If some tie at the cutoff, they're all taken,
// so the count may be over k. The work is that of finding the cutoff and then of totaling.
pub fn Index.top(self, a: Coefficient, b: Coefficient, k: Int) -> Top<T> fails NoCutoff {
  spec enough = min(k, @points().size)
  claim (fails :nothing_to_take) == (k < 1 or @points().size == 0)
  claim if fails :too_large {
    @count_reaching(i128.max_value() + 1, a, b) >= enough
      or @count_reaching(-i128.max_value(), a, b) < enough
  }

  claim if succeeds {
    @is_cutoff(result.cutoff, a, b, k) and result.region.is_half_plane()
  }

  claim if succeeds {
    every point: Point {
      result.region.has(point) == (a * point.x + b * point.y >= result.cutoff)
    }
  }

  claim if succeeds and margins_hold() {
    result.count == @points().count(point => result.region.has(point))
      and @is_total_of(result.total, @items().filter(item => result.region.has(item.point)))
  }

  groups = @groups else fail :nothing_to_take
  proof root_has_all(groups, @given)
  if k < 1 { fail :nothing_to_take }

  line = Line { a, b, c: 0 }
  found = find_cutoff(groups.tree, line, min(k, @size()))
  proof {
    goal_is_cutoff(self, groups, line, k, found.score.value())
    cutoff_reaches(self, found.score.value(), a, b, k, i128.max_value() + 1)
    cutoff_reaches(self, found.score.value(), a, b, k, -i128.max_value())
  }

  cutoff = found.score.to_offset() else fail :too_large
  region = Region.above(Line { a, b, c: cutoff }, :closed)
  Answer { count, total, work } = take @total(region)
  Top { cutoff, region, count, total, work: sum_of_work(found.work, work) }
}

// The terms that the claims above are written in. A caller's own claims can use them too.

// The one thing that the claims about answers assume: an estimate in floats is right when it's
// beyond its margin. That's tested, and geometry/margins.stet spells it out.
pub spec fn margins_hold() -> Bool { margins.margins_hold() }

// The items that the index was built from.
pub spec fn Index.items(self) -> [Item<T>] { @given }

pub spec fn Index.points(self) -> [Point] { @items().map(item => item.point) }

// The function that it combines values with. An empty index keeps none.
pub spec fn Index.function(self) -> (fn(take T, T) -> T)? { @groups?.totals.combiner.combine }

// Whether its function gives what each of a recipe's steps says.
pub spec fn Index.follows(self, recipe: Recipe<T>) -> Bool {
  @groups is some(groups) and groups.totals.combiner.follows(recipe)
}

// Whether a total is what combining some items' values gives, each once, in some order and
// grouping.
pub spec fn Index.is_total_of(self, total: T?, items: [Item<T>]) -> Bool {
  if total is none { return items.size == 0 }
  any recipe: Recipe<T> {
    is_permutation(recipe.values(), items.map(item => item.value))
      and @follows(recipe)
      and identical(some(recipe.outcome()), total)
  }
}

// The number of items whose a * x + b * y is at least this score.
pub spec fn Index.count_reaching(self, score: Int, a: Int, b: Int) -> Int {
  @points().count(point => a * point.x + b * point.y >= score)
}

// Whether a score is the k-th highest of the items', or the lowest if there are fewer than k.
pub spec fn Index.is_cutoff(self, score: Int, a: Int, b: Int, k: Int) -> Bool {
  @count_reaching(score + 1, a, b) < min(k, @points().size) <= @count_reaching(score, a, b)
}

// Whether a region leaves out some item and, if it's a half-plane, has another.
pub spec fn Index.is_cut_by(self, region: Region) -> Bool {
  @points().any(point => not region.has(point))
    and (not region.is_half_plane() or @points().any(point => region.has(point)))
}

// The rest is private.

// Tests use this to get deep trees from few points.
fn Index.with_leaf_size(
  items: [Item<T>],
  take combine: fn(take T, T) -> T,
  leaf_size: LeafSize,
  narrow_limit: Size = most_narrow_items,
) -> Index<T> {
  claim identical(result.items(), items)
  claim if result.function() is some(kept) { identical(kept, old combine) }

  if items.is_empty() { return Index { groups: none, given: proof_only(items) } }
  groups = Groups.new(items, Combiner { combine }, leaf_size, narrow_limit)
  Index { groups, given: proof_only(items) }
}

// Searches the groups, and says what that finds in terms of the items.
fn Index.search(self, query: Query, need: Need) -> Found<T> {
  claim if margins_hold() {
    result.on_line_count == @points().count(point => query.side_of(point) is :on)
      and result.inside_count == @points().count(point => query.side_of(point) is :above)
      and (result.work.opened_groups == 0 or query.cuts(@points()))
  }

  claim every side: Side {
    if margins_hold() and need is :totals and (query.is_split or side is :above) {
      @is_total_of(value_of(result.total_at(side)), items_on(@items(), query, side))
    }
  }

  groups = @groups else return Found<T> {}
  proof scans_agree(groups, @given, query)
  proof sites_are_items(groups, @given)
  found = groups.search(query, need)
  proof if margins_hold() and need is :totals {
    sum_is_total(self, groups, found.inside_total, query, :above)
    if query.is_split {
      sum_is_total(self, groups, found.outside_total, query, :below)
      sum_is_total(self, groups, found.on_line_total, query, :on)
    }
  }

  found
}

// A total without its record for proofs.
fn bare<T: Owned + Copy>(take total: Sum<T>?) -> T? {
  claim identical(result, value_of(old total))

  if take total is some(sum) { sum.into_value() } else { none }
}
