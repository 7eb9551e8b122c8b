// Why what a walk finds among the sites is what a scan would find among the items.

part of groups

pub spec fn Found.total_at(self, side: Side) -> Sum<T>? {
  match side {
    :below => @outside_total
    :on => @on_line_total
    :above => @inside_total
  }
}

// What it has on one side. It has no count for what's below, and `reports` leaves that out.
spec fn amount_of<T: Owned + Copy>(found: Found<T>, side: Side, measure: Measure<T>) -> Int {
  if measure is :times(value) { return times_in(found.total_at(side), value) }
  match side {
    :below => 0
    :on => found.on_line_count
    :above => found.inside_count
  }
}

spec fn Groups.made(self, found: Found<T>) -> Bool {
  combiner = @totals.combiner
  combiner.made_any(found.outside_total)
    and combiner.made_any(found.on_line_total)
    and combiner.made_any(found.inside_total)
}

// What each site amounts to.
pub spec fn Groups.amounts(self, measure: Measure<T>) -> [Int] {
  match measure {
    :count => @tree.plan.counts
    :times(value) => times_in_each(@totals.sites, value)
  }
}

pub spec fn Groups.scale(self, side: Side, measure: Measure<T>) -> Scale {
  Scale { side, weights: @amounts(measure) }
}

spec fn Groups.loads(self, measure: Measure<T>) -> [Load] {
  range_list(0, @tree.plan.points.size)
    .map(site => Load { point: @tree.plan.points[site], amount: @amounts(measure)[site] })
}

pub spec fn Groups.stand_for(self, items: [Item<T>]) -> Bool {
  opaque

  (every count in @tree.plan.counts { count >= 1 }) and every measure: Measure<T> {
    is_same_load(@loads(measure), items.map(item => load_of_item(item, measure)))
  }
}

// Whether a search says what one side amounts to.
spec fn Groups.reports(self, query: Query, need: Need, side: Side, measure: Measure<T>) -> Bool {
  margins_hold()
    and if measure is :count {
      side is not :below
    } else {
      need is :totals and (query.is_split or side is :above)
    }
}

spec fn Groups.is_part(
  self,
  part: Found<T>,
  walk: Walk,
  number: Int,
  query: Query,
  need: Need,
) -> Bool {
  opaque

  @made(part) and every side: Side {
    every measure: Measure<T> {
      if @reports(query, need, side, measure) {
        amount_of(part, side, measure)
          == walk.part_mass(number, @tree.plan, query, @scale(side, measure))
      }
    }
  }
}

proof fn parts_add_up<T: Owned + Copy>(
  groups: Groups<T>,
  parts: [Found<T>],
  walk: Walk,
  query: Query,
  need: Need,
) {
  require parts.size == part_count
  require every number in 0..parts.size { groups.is_part(parts[number], walk, number, query, need) }

  claim every part in parts { groups.made(part) }
  claim every side: Side {
    every measure: Measure<T> {
      if groups.reports(query, need, side, measure) {
        parts.sum(part => amount_of(part, side, measure))
          == walk.mass(groups.tree.plan, query, groups.scale(side, measure))
      }
    }
  } by {
    parts_make_whole(walk, groups.tree.plan, query)
    prove parts.sum(part => amount_of(part, side, measure))
      == amount_of(parts[0], side, measure)
        + amount_of(parts[1], side, measure)
        + amount_of(parts[2], side, measure)
        + amount_of(parts[3], side, measure)
  }
}

spec fn are_totals_of<T: Owned + Copy, I: Id>(values: [Sum<T>], found: Sites<T>, ids: [I]) -> Bool {
  values.size == ids.size and every at in 0..ids.size {
    every measure: Measure<T> {
      measure.of(found.count_of(ids[at].number()), values[at])
        == found.load_of(ids[at].number(), measure).amount
    }
  }
}

proof fn sites_stand_for_items<T: Owned + Copy, I: Id>(
  groups: Groups<T>,
  found: Sites<T>,
  before: [I],
  ids: [I],
  items: [Item<T>],
) {
  require is_permutation(ids, before),
    is_plan(groups.tree.plan, groups.tree.plan.layout, found, ids)
  require are_totals_of(groups.totals.sites, found, ids)
  require every measure: Measure<T> { found.stand_for(before, items, measure) }

  claim groups.stand_for(items)

  prove every measure: Measure<T> {
    is_same_load(groups.loads(measure), items.map(item => load_of_item(item, measure)))
  } by {
    prove groups.loads(measure) == ids.map(id => found.load_of(id.number(), measure))
    prove every point: Point {
      groups.loads(measure).sum(load => load.at(point))
        == before.sum(id => found.load_of(id.number(), measure).at(point))
    } by {
      permutation_sum(ids, before, id => found.load_of(id.number(), measure).at(point))
    }
  }

  unfold groups.stand_for(items)
}

pub proof fn root_has_all<T: Owned + Copy>(groups: Groups<T>, items: [Item<T>]) {
  require groups.stand_for(items)

  claim groups.tree.plan.counts_in(1).sum() == items.size
  claim items.size > 0 and every count in groups.tree.plan.counts { count >= 1 }

  measure = Measure<T>.count
  unfold groups.stand_for(items)
  same_load_anywhere(
    groups.loads(measure),
    items.map(item => load_of_item(item, measure)),
    _ => true,
  )
  prove groups.loads(measure).map(load => load.amount) == groups.tree.plan.counts_in(1)
}

pub proof fn sites_are_items<T: Owned + Copy>(groups: Groups<T>, items: [Item<T>]) {
  require groups.stand_for(items)

  spec points = groups.tree.plan.points
  claim every site in 0..points.size { items.map(item => item.point).has(points[site]) } by {
    (loads, point) = (groups.loads(Measure<T>.count), points[site])
    unfold groups.stand_for(items)
    prove every load in loads { load.at(point) >= 0 }
    prove items.map(item => load_of_item(item, Measure<T>.count)).sum(load => load.at(point)) > 0
  }
}

pub proof fn scan_agrees<T: Owned + Copy>(
  groups: Groups<T>,
  items: [Item<T>],
  query: Query,
  side: Side,
  measure: Measure<T>,
) {
  require groups.stand_for(items)

  spec scale = groups.scale(side, measure)
  claim query_scan(groups.tree.plan, query, scale, 1)
    == items.sum(item => if query.side_of(item.point) == side {
      measure.of_one(item.value)
    } else {
      0
    })

  loads = groups.loads(measure)
  unfold groups.stand_for(items)
  unfold query_scan(groups.tree.plan, query, scale, 1)
  same_load_anywhere(
    loads,
    items.map(item => load_of_item(item, measure)),
    point => query.side_of(point) == side,
  )
  prove query_weights(groups.tree.plan, query, scale)
    == loads.map(load => if query.side_of(load.point) == side { load.amount } else { 0 })
}

pub proof fn scans_agree<T: Owned + Copy>(groups: Groups<T>, items: [Item<T>], query: Query) {
  require groups.stand_for(items)

  claim every side: Side {
    query_scan(groups.tree.plan, query, groups.scale(side, :count), 1)
      == items.map(item => item.point).count(point => query.side_of(point) == side)
  } by {
    scan_agrees(groups, items, query, side, :count)
  }
}

pub proof fn selection_agrees<T: Owned + Copy>(
  groups: Groups<T>,
  items: [Item<T>],
  selection: Selection,
  selected: Selected,
  measure: Measure<T>,
) {
  spec plan = groups.tree.plan

  require margins_hold(),
    groups.stand_for(items),
    selected.has_taken(Selected {}, plan, selection, 1)

  claim selected.found.weight(plan.layout, groups.amounts(measure))
    == items.sum(item => if selection.holds(item.point) { measure.of_one(item.value) } else { 0 })

  (loads, weights) = (groups.loads(measure), Weights { each: groups.amounts(measure) })
  unfold groups.stand_for(items)
  prove selected.found.weight(plan.layout, weights.each)
    == selection_scan(plan, selection, weights, 1)
  unfold selection_scan(plan, selection, weights, 1)
  same_load_anywhere(
    loads,
    items.map(item => load_of_item(item, measure)),
    point => selection.holds(point),
  )
  prove selection_weights(plan, selection, weights)
    == loads.map(load => if selection.holds(load.point) { load.amount } else { 0 })
}

pub proof fn reaching_agrees<T: Owned + Copy>(
  groups: Groups<T>,
  items: [Item<T>],
  goal: Goal,
  threshold: Threshold,
) {
  spec slope = slope_of(goal.line)

  require groups.stand_for(items), goal.plan == groups.tree.plan

  claim goal.reaching(1, threshold)
    == items.count(item => slope.height(item.point) >= threshold.score)

  (measure, loads) = (Measure<T>.count, groups.loads(Measure<T>.count))
  unfold groups.stand_for(items)
  unfold goal.reaching(1, threshold)
  same_load_anywhere(
    loads,
    items.map(item => load_of_item(item, measure)),
    point => slope.height(point) >= threshold.score,
  )
  prove goal.counts_reaching(threshold)
    == loads.map(load => if slope.height(load.point) >= threshold.score { load.amount } else { 0 })
}
