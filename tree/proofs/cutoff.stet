// Why a search ends at the k-th highest score. At every level, its bands have as many items that
// score at least that as the whole tree does.

part of cutoff

// A score to compare with. `every level: Int` would only cover those of 64 bits.
pub spec data Level { score: Int }

pub spec fn level_at(score: Int) -> Level { Level { score } }
pub spec fn level_above(score: Int) -> Level { Level { score: score + 1 } }

// What a search is asked.
pub spec data Goal { plan: Plan, line: Line, k: Int }

pub spec fn Goal.has_counts(self) -> Bool {
  every count in @plan.counts { count >= 1 }
}

// The count of each site that scores at least this level, and 0 for the others.
pub spec fn Goal.counts_reaching(self, level: Level) -> [Int] {
  opaque

  claim result.size == @plan.layout.site_count
  claim every site in 0..result.size {
    result[site]
      == if slope_of(@line).height(@plan.points[site]) >= level.score {
        @plan.counts[site]
      } else {
        0
      }
  }

  range_list(0, @plan.layout.site_count).map(site => {
    if slope_of(@line).height(@plan.points[site]) >= level.score { @plan.counts[site] } else { 0 }
  })
}

// The number of a group's items that score at least this level.
pub spec fn Goal.reaching(self, group: Int, level: Level) -> Int {
  opaque

  @counts_reaching(level)[@plan.layout.start(group)..@plan.layout.end(group)].sum()
}

// Whether this is the k-th highest score.
pub spec fn Goal.is_met_at(self, score: Int) -> Bool {
  @reaching(1, level_above(score)) < @k <= @reaching(1, level_at(score))
}

// Whether a group has a score that's at least the cutoff, and a lower one that over k items reach.
// The lower one is then below the cutoff, or else it's the cutoff and ties take the count over k.
spec fn Goal.may_open(self, group: Int) -> Bool {
  any lower in @plan.points_in(group) {
    any higher in @plan.points_in(group) {
      spec (low, high) = (slope_of(@line).height(lower), slope_of(@line).height(higher))
      low < high and @reaching(1, level_above(high)) < @k < @reaching(1, level_at(low))
    }
  }
}

spec fn Goal.is_for(self, tree: Tree, line: Line) -> Bool {
  @plan == tree.plan and @line == line and @has_counts()
}

spec fn Goal.has_group(self, group: Int) -> Bool {
  1 <= group < 2 << @plan.layout.depth and @plan.layout.size(group) > 0
}

spec fn least_level() -> Level { level_at(-(1 << 128)) }

spec fn are_extremes(low: Int, high: Int, line: Line, points: [Point]) -> Bool {
  opaque

  (every point in points { low <= slope_of(line).height(point) <= high })
    and (any point in points { slope_of(line).height(point) == low })
    and any point in points { slope_of(line).height(point) == high }
}

spec fn Band.reaching(self, goal: Goal, level: Level) -> Int {
  opaque

  if @low.value() < @high.value() { return goal.reaching(@group, level) }
  if @low.value() >= level.score { @count } else { 0 }
}

spec fn Band.is_right_at(self, goal: Goal, level: Level) -> Bool {
  count = @reaching(goal, level)
  0 <= count <= @count
    and (count == @count) == (level.score <= @low.value())
    and (count == 0) == (level.score > @high.value())
}

spec fn Band.is_sound(self, goal: Goal) -> Bool {
  opaque

  (every level: Level { @is_right_at(goal, level) })
    and (@low.value() == @high.value()
      or (@low.value() < @high.value()
        and goal.has_group(@group)
        and are_extremes(@low.value(), @high.value(), goal.line, goal.plan.points_in(@group))))
}

spec fn Band.is_unsettled(self, goal: Goal) -> Bool {
  @low.value() < @high.value() and goal.reaching(1, level_at(@low.value())) > goal.k
}

spec fn reaching_in(bands: [Band], goal: Goal, level: Level) -> Int {
  opaque

  bands.sum(band => band.reaching(goal, level))
}

spec fn count_in(bands: [Band]) -> Int { bands.sum(band => band.count) }

spec fn Search.reaching(self, goal: Goal, level: Level) -> Int {
  reaching_in(@taken.items(), goal, level) + reaching_in(@rest.items(), goal, level)
}

spec fn Search.is_sound(self, goal: Goal) -> Bool {
  is_heap(@taken.items(), reaches_lower)
    and is_heap(@rest.items(), reaches_higher)
    and @taken_count == count_in(@taken.items())
    and (every band in @rest.items() { band.is_sound(goal) })
    and every band in @taken.items() {
      band.is_sound(goal) and goal.reaching(1, level_above(band.high.value())) < goal.k
    }
}

spec fn Search.has_all(self, goal: Goal) -> Bool {
  every level: Level { @reaching(goal, level) == goal.reaching(1, level) }
}

spec fn Search.has_gained(self, before: Search, goal: Goal, group: Int) -> Bool {
  every level: Level {
    @reaching(goal, level) == before.reaching(goal, level) + goal.reaching(group, level)
  }
}

proof fn one_more_band(fewer: [Band], band: Band, more: [Band], goal: Goal) {
  require is_permutation(fewer + [band], more)

  claim count_in(more) == count_in(fewer) + band.count
  claim every level: Level {
    reaching_in(more, goal, level) == reaching_in(fewer, goal, level) + band.reaching(goal, level)
  }
}

// Several bands reach a level much as one does.
proof fn bands_reach(bands: [Band], goal: Goal, level: Level) {
  require every band in bands { band.is_sound(goal) }

  spec count = reaching_in(bands, goal, level)
  claim 0 <= count <= count_in(bands)
  claim (count == count_in(bands)) == every band in bands { level.score <= band.low.value() }
  claim (count == 0) == every band in bands { level.score > band.high.value() }

  if bands.last() is some(last) {
    bands_reach(bands[..bands.size - 1], goal, level)
    prove last.is_right_at(goal, level)
  }
}

// Bounds how many items reach the lowest score that's taken, and how many pass it.
proof fn lowest_is_reached(search: Search, goal: Goal) {
  spec (taken, rest) = (search.taken.items(), search.rest.items())

  require search.is_sound(goal), search.has_all(goal), taken.size > 0

  spec low = taken[0].low.value()
  claim goal.reaching(1, level_at(low)) >= search.taken_count
  claim if rest.size > 0 and rest[0].high.value() > low {
    goal.reaching(1, level_at(low)) > search.taken_count
  } else {
    goal.reaching(1, level_above(low)) < search.taken_count
  }

  heap_root_is_minimum(taken, reaches_lower)
  heap_root_is_minimum(rest, reaches_higher)
  bands_reach(taken, goal, level_at(low))
  bands_reach(rest, goal, level_at(low))
  bands_reach(taken, goal, level_above(low))
  bands_reach(rest, goal, level_above(low))
}

proof fn leaf_reaches(goal: Goal, group: Int, leaf: Int) {
  spec layout = goal.plan.layout

  require layout.start(leaf) == layout.start(group), layout.end(leaf) == layout.end(group)

  claim every level: Level { goal.reaching(leaf, level) == goal.reaching(group, level) }
}

proof fn halves_reach(goal: Goal, group: Int) {
  require group >= 1

  claim every level: Level {
    goal.reaching(group, level)
      == goal.reaching(2 * group, level) + goal.reaching(2 * group + 1, level)
  }
}

proof fn sites_reach(goal: Goal, start: Int, end: Int, level: Level) {
  require goal.has_counts(), 0 <= start <= end <= goal.plan.layout.site_count

  spec (count, all) =
    (goal.counts_reaching(level)[start..end].sum(), goal.plan.counts[start..end].sum())
  claim 0 <= count <= all
  claim (count == all) == every site in start..end {
    slope_of(goal.line).height(goal.plan.points[site]) >= level.score
  }

  claim (count == 0) == every site in start..end {
    slope_of(goal.line).height(goal.plan.points[site]) < level.score
  }

  decreases end - start

  if start < end { sites_reach(goal, start, end - 1, level) }
}

proof fn group_band_is_sound(band: Band, goal: Goal) {
  spec (plan, group) = (goal.plan, band.group)

  require goal.has_counts(), goal.has_group(group), band.count == plan.counts_in(group).sum()
  require are_extremes(band.low.value(), band.high.value(), goal.line, plan.points_in(group))

  claim band.is_sound(goal)
  claim every level: Level { band.reaching(goal, level) == goal.reaching(group, level) }

  prove every level: Level {
    band.reaching(goal, level) == goal.reaching(group, level) and band.is_right_at(goal, level)
  } by {
    sites_reach(goal, plan.layout.start(group), plan.layout.end(group), level)
  }
}

proof fn one_bit_sum(mask: u64, site: Int, counts: [Int]) {
  require counts.size <= 64, 0 <= site < 64, every k in 0..64 { has_bit(mask, k) == (k == site) }

  claim sum_at(mask, counts) == if site < counts.size { counts[site] } else { 0 }

  if counts.size > 0 { one_bit_sum(mask, site, counts[..counts.size - 1]) }
}
