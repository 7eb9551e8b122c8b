// Why what the groups answer is what the public calls claim.

part of slant

spec fn value_of<T: Owned + Copy>(total: Sum<T>?) -> T? { total?.value }

spec fn items_on<T: Owned + Copy>(items: [Item<T>], query: Query, side: Side) -> [Item<T>] {
  items.filter(item => query.side_of(item.point) == side)
}

proof fn sum_is_total<T: Owned + Copy>(
  index: Index<T>,
  groups: Groups<T>,
  total: Sum<T>?,
  query: Query,
  side: Side,
) {
  require identical(index.groups, some(groups)), groups.totals.combiner.made_any(total)
  require every value: T {
    times_in(total, value)
      == query_scan(groups.tree.plan, query, groups.scale(side, :times(value)), 1)
  }

  spec chosen = items_on(index.given, query, side)
  claim index.is_total_of(value_of(total), chosen)

  prove every value: T {
    times_in(total, value) == chosen.map(item => item.value).count_of(value)
  } by {
    scan_agrees(groups, index.given, query, side, :times(value))
    values_are_counted(index.given, point => query.side_of(point) == side, value)
  }

  same_values_make_total(index, groups, total, chosen)
}

proof fn same_values_make_total<T: Owned + Copy>(
  index: Index<T>,
  groups: Groups<T>,
  total: Sum<T>?,
  items: [Item<T>],
) {
  spec values = items.map(item => item.value)

  require identical(index.groups, some(groups)), groups.totals.combiner.made_any(total)
  require every value: T { times_in(total, value) == values.count_of(value) }

  claim index.is_total_of(value_of(total), items)

  if total is some(sum) {
    prove every value: T {
      sum.recipe.values().count_of(value) == values.count_of(value)
    }
  } else {
    prove values.size == 0 or values.count_of(values[0]) > 0
  }
}

proof fn values_are_counted<T: Owned + Copy>(items: [Item<T>], has: fn(Point) -> Bool, value: T) {
  claim items.filter(item => has(item.point)).map(item => item.value).count_of(value)
    == items.sum(item => if has(item.point) {
      Measure<T>.times(value).of_one(item.value)
    } else {
      0
    })

  if items.size > 0 { values_are_counted(items[..items.size - 1], has, value) }
}

proof fn sides_have_all(points: [Point], line: Line) {
  claim points.size
    == points.count(point => line.height(point) < 0)
      + points.count(point => line.height(point) == 0)
      + points.count(point => line.height(point) > 0)
}

// What a search finds on a split's sides is what the heights over its line say.
proof fn sides_follow_line<T: Owned + Copy>(
  index: Index<T>,
  query: Query,
  line: Line,
  found: Found<T>,
) {
  spec (items, points) = (index.items(), index.points())
  spec (below, on, above) =
    (value_of(found.outside_total), value_of(found.on_line_total), value_of(found.inside_total))

  require every point: Point { query.side_of(point) == lines.side_at(line.height(point)) }
  require found.on_line_count == points.count(point => query.side_of(point) is :on)
  require found.inside_count == points.count(point => query.side_of(point) is :above)
  require index.is_total_of(below, items_on(items, query, :below))
  require index.is_total_of(on, items_on(items, query, :on))
  require index.is_total_of(above, items_on(items, query, :above))

  claim found.on_line_count == points.count(point => line.height(point) == 0)
  claim found.inside_count == points.count(point => line.height(point) > 0)
  claim index.is_total_of(below, items.filter(item => line.height(item.point) < 0))
  claim index.is_total_of(on, items.filter(item => line.height(item.point) == 0))
  claim index.is_total_of(above, items.filter(item => line.height(item.point) > 0))

  filter_same(
    items,
    item => query.side_of(item.point) == :below,
    item => line.height(item.point) < 0,
  )
  filter_same(items, item => query.side_of(item.point) == :on, item => line.height(item.point) == 0)
  filter_same(
    items,
    item => query.side_of(item.point) == :above,
    item => line.height(item.point) > 0,
  )
}

proof fn selection_is_counted<T: Owned + Copy>(
  index: Index<T>,
  groups: Groups<T>,
  selection: Selection,
  selected: Selected,
) {
  spec plan = groups.tree.plan

  require margins_hold(),
    identical(index.groups, some(groups)),
    selected.has_taken(Selected {}, plan, selection, 1)

  claim selected.found.weight(plan.layout, plan.counts)
    == index.points().count(point => selection.holds(point))
  claim not selection.may_cut(plan.points) or selection.may_cut(index.points())

  selection_agrees(groups, index.given, selection, selected, :count)
  sites_are_items(groups, index.given)
  whole_may_give(false, moves_of(selection), plan.points, index.points())
}

proof fn selection_is_totaled<T: Owned + Copy>(
  index: Index<T>,
  groups: Groups<T>,
  selection: Selection,
  selected: Selected,
  total: Sum<T>?,
) {
  spec plan = groups.tree.plan

  require margins_hold(),
    identical(index.groups, some(groups)),
    selected.has_taken(Selected {}, plan, selection, 1)
  require groups.totals.combiner.made_any(total)
  require every value: T {
    times_in(total, value)
      == selected.found.weight(plan.layout, times_in_each(groups.totals.sites, value))
  }

  spec items = index.items().filter(item => selection.holds(item.point))
  claim index.is_total_of(value_of(total), items)

  prove every value: T {
    times_in(total, value) == items.map(item => item.value).count_of(value)
  } by {
    selection_agrees(groups, index.given, selection, selected, :times(value))
    values_are_counted(index.given, point => selection.holds(point), value)
  }

  same_values_make_total(index, groups, total, items)
}

proof fn goal_is_cutoff<T: Owned + Copy>(
  index: Index<T>,
  groups: Groups<T>,
  line: Line,
  k: Int,
  score: Int,
) {
  spec goal = Goal { plan: groups.tree.plan, line, k: min(k, index.points().size) }

  require identical(index.groups, some(groups)), goal.is_met_at(score)

  claim index.is_cutoff(score, line.a, line.b, k)

  reaching_agrees(groups, index.given, goal, threshold_at(score))
  reaching_agrees(groups, index.given, goal, threshold_above(score))
}

proof fn cutoff_reaches<T: Owned + Copy>(
  index: Index<T>,
  cutoff: Int,
  a: Int,
  b: Int,
  k: Int,
  other: Int,
) {
  require index.is_cutoff(cutoff, a, b, k)

  claim (index.count_reaching(other, a, b) >= min(k, index.points().size)) == (cutoff >= other)
}
