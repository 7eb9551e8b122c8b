// Why what a walk finds among the sites is what a scan would find among the items.

part of slant

spec fn Found.total_at(self, side: Side) -> Sum<T>? {
  match side {
    :below => @outside_total
    :on => @on_line_total
    :above => @inside_total
  }
}

// What it has on one side. It has no count for what's below, and `reports` leaves that out.
spec fn amount_of<T: Owned + Copy>(found: Found<T>, side: Side, measure: Measure<T>) -> Int {
  if measure is :times(value) { return times_in(found.total_at(side), value) }
  match side {
    :below => 0
    :on => found.on_line_count
    :above => found.inside_count
  }
}

spec fn value_of<T: Owned + Copy>(total: Sum<T>?) -> T? { total?.value }

spec fn items_on<T: Owned + Copy>(items: [Item<T>], query: Query, side: Side) -> [Item<T>] {
  items.filter(item => query.side_of(item.point) == side)
}

spec fn Groups.made(self, found: Found<T>) -> Bool {
  combiner = @totals.combiner
  combiner.made_any(found.outside_total)
    and combiner.made_any(found.on_line_total)
    and combiner.made_any(found.inside_total)
}

// What each site amounts to.
spec fn Groups.amounts(self, measure: Measure<T>) -> [Int] {
  match measure {
    :count => @tree.plan.counts
    :times(value) => times_in_each(@totals.sites, value)
  }
}

spec fn Groups.scale(self, side: Side, measure: Measure<T>) -> Scale {
  Scale { side, weights: @amounts(measure) }
}

spec fn Groups.loads(self, measure: Measure<T>) -> [Load] {
  range_list(0, @tree.plan.points.size)
    .map(site => Load { point: @tree.plan.points[site], amount: @amounts(measure)[site] })
}

spec fn Groups.stand_for(self, items: [Item<T>]) -> Bool {
  opaque

  (every count in @tree.plan.counts { count >= 1 }) and every measure: Measure<T> {
    is_same_load(@loads(measure), items.map(item => load_of_item(item, measure)))
  }
}

// Whether a search says what one side amounts to.
spec fn Groups.reports(self, query: Query, need: Need, side: Side, measure: Measure<T>) -> Bool {
  margins_hold()
    and if measure is :count {
      side is not :below
    } else {
      need is :totals and (query.is_split or side is :above)
    }
}

spec fn Groups.is_part(
  self,
  part: Found<T>,
  walk: Walk,
  number: Int,
  query: Query,
  need: Need,
) -> Bool {
  @made(part) and every side: Side {
    every measure: Measure<T> {
      if @reports(query, need, side, measure) {
        amount_of(part, side, measure)
          == walk.part_mass(number, @tree.plan, query, @scale(side, measure))
      }
    }
  }
}

spec fn are_totals_of<T: Owned + Copy, I: Id>(values: [Sum<T>], found: Sites<T>, ids: [I]) -> Bool {
  values.size == ids.size and every at in 0..ids.size {
    every measure: Measure<T> {
      measure.of(found.count_of(ids[at].number()), values[at])
        == found.load_of(ids[at].number(), measure).amount
    }
  }
}

proof fn sites_stand_for_items<T: Owned + Copy, I: Id>(
  groups: Groups<T>,
  found: Sites<T>,
  before: [I],
  ids: [I],
  items: [Item<T>],
) {
  require is_permutation(ids, before),
    is_plan(groups.tree.plan, groups.tree.plan.layout, found, ids)
  require are_totals_of(groups.totals.sites, found, ids)
  require every measure: Measure<T> { found.stand_for(before, items, measure) }

  claim groups.stand_for(items)

  prove every measure: Measure<T> {
    is_same_load(groups.loads(measure), items.map(item => load_of_item(item, measure)))
  } by {
    prove groups.loads(measure) == ids.map(id => found.load_of(id.number(), measure))
    prove every point: Point {
      groups.loads(measure).sum(load => load.at(point))
        == before.sum(id => found.load_of(id.number(), measure).at(point))
    } by {
      permutation_sum(ids, before, id => found.load_of(id.number(), measure).at(point))
    }
  }

  unfold groups.stand_for(items)
}

proof fn root_has_all<T: Owned + Copy>(groups: Groups<T>, items: [Item<T>]) {
  require groups.stand_for(items)

  claim groups.tree.plan.counts_in(1).sum() == items.size
  claim items.size > 0 and every count in groups.tree.plan.counts { count >= 1 }

  measure = Measure<T>.count
  unfold groups.stand_for(items)
  same_load_anywhere(
    groups.loads(measure),
    items.map(item => load_of_item(item, measure)),
    _ => true,
  )
  prove groups.loads(measure).map(load => load.amount) == groups.tree.plan.counts_in(1)
}

proof fn sites_are_items<T: Owned + Copy>(groups: Groups<T>, items: [Item<T>]) {
  require groups.stand_for(items)

  spec points = groups.tree.plan.points
  claim every site in 0..points.size { items.map(item => item.point).has(points[site]) } by {
    (loads, point) = (groups.loads(Measure<T>.count), points[site])
    unfold groups.stand_for(items)
    prove every load in loads { load.at(point) >= 0 }
    prove items.map(item => load_of_item(item, Measure<T>.count)).sum(load => load.at(point)) > 0
  }
}

proof fn scan_agrees<T: Owned + Copy>(
  groups: Groups<T>,
  items: [Item<T>],
  query: Query,
  side: Side,
  measure: Measure<T>,
) {
  require groups.stand_for(items)

  spec scale = groups.scale(side, measure)
  claim query_scan(groups.tree.plan, query, scale, 1)
    == items.sum(item => if query.side_of(item.point) == side {
      measure.of_one(item.value)
    } else {
      0
    })

  loads = groups.loads(measure)
  unfold groups.stand_for(items)
  unfold query_scan(groups.tree.plan, query, scale, 1)
  same_load_anywhere(
    loads,
    items.map(item => load_of_item(item, measure)),
    point => query.side_of(point) == side,
  )
  prove query_weights(groups.tree.plan, query, scale)
    == loads.map(load => if query.side_of(load.point) == side { load.amount } else { 0 })
}

proof fn scans_agree<T: Owned + Copy>(groups: Groups<T>, items: [Item<T>], query: Query) {
  require groups.stand_for(items)

  claim every side: Side {
    query_scan(groups.tree.plan, query, groups.scale(side, :count), 1)
      == items.map(item => item.point).count(point => query.side_of(point) == side)
  } by {
    scan_agrees(groups, items, query, side, :count)
  }
}

proof fn sum_is_total<T: Owned + Copy>(
  index: Index<T>,
  groups: Groups<T>,
  total: Sum<T>?,
  query: Query,
  side: Side,
) {
  require identical(index.groups, some(groups)), groups.totals.combiner.made_any(total)
  require every value: T {
    times_in(total, value)
      == query_scan(groups.tree.plan, query, groups.scale(side, :times(value)), 1)
  }

  spec chosen = items_on(index.given, query, side)
  claim index.is_total_of(value_of(total), chosen)

  prove every value: T {
    times_in(total, value) == chosen.map(item => item.value).count_of(value)
  } by {
    scan_agrees(groups, index.given, query, side, :times(value))
    values_are_counted(index.given, point => query.side_of(point) == side, value)
  }

  same_values_make_total(index, groups, total, chosen)
}

proof fn same_values_make_total<T: Owned + Copy>(
  index: Index<T>,
  groups: Groups<T>,
  total: Sum<T>?,
  items: [Item<T>],
) {
  spec values = items.map(item => item.value)

  require identical(index.groups, some(groups)), groups.totals.combiner.made_any(total)
  require every value: T { times_in(total, value) == values.count_of(value) }

  claim index.is_total_of(value_of(total), items)

  if total is some(sum) {
    prove every value: T {
      sum.recipe.values().count_of(value) == values.count_of(value)
    }
  } else {
    prove values.size == 0 or values.count_of(values[0]) > 0
  }
}

proof fn values_are_counted<T: Owned + Copy>(items: [Item<T>], has: fn(Point) -> Bool, value: T) {
  claim items.filter(item => has(item.point)).map(item => item.value).count_of(value)
    == items.sum(item => if has(item.point) {
      Measure<T>.times(value).of_one(item.value)
    } else {
      0
    })

  if items.size > 0 { values_are_counted(items[..items.size - 1], has, value) }
}

proof fn sides_have_all(points: [Point], line: Line) {
  claim points.size
    == points.count(point => line.height(point) < 0)
      + points.count(point => line.height(point) == 0)
      + points.count(point => line.height(point) > 0)
}

proof fn selection_agrees<T: Owned + Copy>(
  groups: Groups<T>,
  items: [Item<T>],
  selection: Selection,
  selected: Selected,
  measure: Measure<T>,
) {
  spec plan = groups.tree.plan

  require margins_hold(),
    groups.stand_for(items),
    selected.has_taken(Selected {}, plan, selection, 1)

  claim selected.found.weight(plan.layout, groups.amounts(measure))
    == items.sum(item => if selection.holds(item.point) { measure.of_one(item.value) } else { 0 })

  (loads, weights) = (groups.loads(measure), Weights { each: groups.amounts(measure) })
  unfold groups.stand_for(items)
  prove selected.found.weight(plan.layout, weights.each)
    == selection_scan(plan, selection, weights, 1)
  unfold selection_scan(plan, selection, weights, 1)
  same_load_anywhere(
    loads,
    items.map(item => load_of_item(item, measure)),
    point => selection.holds(point),
  )
  prove selection_weights(plan, selection, weights)
    == loads.map(load => if selection.holds(load.point) { load.amount } else { 0 })
}

proof fn selection_is_counted<T: Owned + Copy>(
  index: Index<T>,
  groups: Groups<T>,
  selection: Selection,
  selected: Selected,
) {
  spec plan = groups.tree.plan

  require margins_hold(),
    identical(index.groups, some(groups)),
    selected.has_taken(Selected {}, plan, selection, 1)

  claim selected.found.weight(plan.layout, plan.counts)
    == index.points().count(point => selection.holds(point))
  claim not selection.may_cut(plan.points) or selection.may_cut(index.points())

  selection_agrees(groups, index.given, selection, selected, :count)
  sites_are_items(groups, index.given)
  whole_may_give(false, moves_of(selection), plan.points, index.points())
}

proof fn selection_is_totaled<T: Owned + Copy>(
  index: Index<T>,
  groups: Groups<T>,
  selection: Selection,
  selected: Selected,
  total: Sum<T>?,
) {
  spec plan = groups.tree.plan

  require margins_hold(),
    identical(index.groups, some(groups)),
    selected.has_taken(Selected {}, plan, selection, 1)
  require groups.totals.combiner.made_any(total)
  require every value: T {
    times_in(total, value)
      == selected.found.weight(plan.layout, times_in_each(groups.totals.sites, value))
  }

  spec items = index.items().filter(item => selection.holds(item.point))
  claim index.is_total_of(value_of(total), items)

  prove every value: T {
    times_in(total, value) == items.map(item => item.value).count_of(value)
  } by {
    selection_agrees(groups, index.given, selection, selected, :times(value))
    values_are_counted(index.given, point => selection.holds(point), value)
  }

  same_values_make_total(index, groups, total, items)
}

proof fn reaching_agrees<T: Owned + Copy>(
  groups: Groups<T>,
  items: [Item<T>],
  goal: Goal,
  threshold: Threshold,
) {
  spec slope = lines.slope_of(goal.line)

  require groups.stand_for(items), goal.plan == groups.tree.plan

  claim goal.reaching(1, threshold)
    == items.count(item => slope.height(item.point) >= threshold.score)

  (measure, loads) = (Measure<T>.count, groups.loads(Measure<T>.count))
  unfold groups.stand_for(items)
  unfold goal.reaching(1, threshold)
  same_load_anywhere(
    loads,
    items.map(item => load_of_item(item, measure)),
    point => slope.height(point) >= threshold.score,
  )
  prove goal.counts_reaching(threshold)
    == loads.map(load => if slope.height(load.point) >= threshold.score { load.amount } else { 0 })
}

proof fn goal_is_cutoff<T: Owned + Copy>(
  index: Index<T>,
  groups: Groups<T>,
  line: Line,
  k: Int,
  score: Int,
) {
  spec goal = Goal { plan: groups.tree.plan, line, k: min(k, index.points().size) }

  require identical(index.groups, some(groups)), goal.is_met_at(score)

  claim index.is_cutoff(score, line.a, line.b, k)

  reaching_agrees(groups, index.given, goal, threshold_at(score))
  reaching_agrees(groups, index.given, goal, threshold_above(score))
}

proof fn cutoff_reaches<T: Owned + Copy>(
  index: Index<T>,
  cutoff: Int,
  a: Int,
  b: Int,
  k: Int,
  other: Int,
) {
  require index.is_cutoff(cutoff, a, b, k)

  claim (index.count_reaching(other, a, b) >= min(k, index.points().size)) == (cutoff >= other)
}
