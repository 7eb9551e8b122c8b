// Why a search ends at the k-th highest score. At every threshold, its bands have as many items
// that score at least that as the whole tree does.

part of cutoff

// A score to compare with. `every threshold: Int` would only cover those of 64 bits.
pub spec data Threshold { score: Int }

pub spec fn threshold_at(score: Int) -> Threshold { Threshold { score } }
pub spec fn threshold_above(score: Int) -> Threshold { Threshold { score: score + 1 } }

// What a search is asked.
pub spec data Goal { plan: Plan, line: Line, k: Int }

pub spec fn Goal.has_counts(self) -> Bool {
  every count in @plan.counts { count >= 1 }
}

// The count of each site that scores at least this threshold, and 0 for the others.
pub spec fn Goal.counts_reaching(self, threshold: Threshold) -> [Int] {
  opaque

  claim result.size == @plan.layout.site_count
  claim every site in 0..result.size {
    result[site]
      == if slope_of(@line).height(@plan.points[site]) >= threshold.score {
        @plan.counts[site]
      } else {
        0
      }
  }

  range_list(0, @plan.layout.site_count).map(site => {
    if slope_of(@line).height(@plan.points[site]) >= threshold.score {
      @plan.counts[site]
    } else {
      0
    }
  })
}

// The number of a group's items that score at least this threshold.
pub spec fn Goal.reaching(self, group: Int, threshold: Threshold) -> Int {
  opaque

  @counts_reaching(threshold)[@plan.layout.start(group)..@plan.layout.end(group)].sum()
}

// Whether this is the k-th highest score.
pub spec fn Goal.is_met_at(self, score: Int) -> Bool {
  @reaching(1, threshold_above(score)) < @k <= @reaching(1, threshold_at(score))
}

// Whether a group has a score that's at least the cutoff, and a lower one that over k items reach.
// The lower one is then below the cutoff, or else it's the cutoff and ties take the count over k.
spec fn Goal.may_open(self, group: Int) -> Bool {
  any lower in @plan.points_in(group) {
    any higher in @plan.points_in(group) {
      spec (low, high) = (slope_of(@line).height(lower), slope_of(@line).height(higher))
      low < high and @reaching(1, threshold_above(high)) < @k < @reaching(1, threshold_at(low))
    }
  }
}

spec fn Goal.is_for(self, tree: Tree, line: Line) -> Bool {
  @plan == tree.plan and @line == line and @has_counts()
}

spec fn Goal.has_group(self, group: Int) -> Bool {
  1 <= group < 2 << @plan.layout.depth and @plan.layout.size(group) > 0
}

spec fn least_threshold() -> Threshold { threshold_at(-(1 << 128)) }

spec fn are_extremes(low: Int, high: Int, line: Line, points: [Point]) -> Bool {
  opaque

  (every point in points { low <= slope_of(line).height(point) <= high })
    and (any point in points { slope_of(line).height(point) == low })
    and any point in points { slope_of(line).height(point) == high }
}

spec fn Band.reaching(self, goal: Goal, threshold: Threshold) -> Int {
  opaque

  if @low.value() < @high.value() { return goal.reaching(@group, threshold) }
  if @low.value() >= threshold.score { @count } else { 0 }
}

spec fn Band.is_right_at(self, goal: Goal, threshold: Threshold) -> Bool {
  count = @reaching(goal, threshold)
  0 <= count <= @count
    and (count == @count) == (threshold.score <= @low.value())
    and (count == 0) == (threshold.score > @high.value())
}

spec fn Band.is_sound(self, goal: Goal) -> Bool {
  opaque

  (every threshold: Threshold { @is_right_at(goal, threshold) })
    and (@low.value() == @high.value()
      or (@low.value() < @high.value()
        and goal.has_group(@group)
        and are_extremes(@low.value(), @high.value(), goal.line, goal.plan.points_in(@group))))
}

spec fn Band.is_unsettled(self, goal: Goal) -> Bool {
  @low.value() < @high.value() and goal.reaching(1, threshold_at(@low.value())) > goal.k
}

spec fn reaching_in(bands: [Band], goal: Goal, threshold: Threshold) -> Int {
  opaque

  bands.sum(band => band.reaching(goal, threshold))
}

spec fn count_in(bands: [Band]) -> Int { bands.sum(band => band.count) }

spec fn Search.reaching(self, goal: Goal, threshold: Threshold) -> Int {
  reaching_in(@taken.items(), goal, threshold) + reaching_in(@rest.items(), goal, threshold)
}

spec fn Search.is_sound(self, goal: Goal) -> Bool {
  is_heap(@taken.items(), reaches_lower)
    and is_heap(@rest.items(), reaches_higher)
    and @taken_count == count_in(@taken.items())
    and (every band in @rest.items() { band.is_sound(goal) })
    and every band in @taken.items() {
      band.is_sound(goal) and goal.reaching(1, threshold_above(band.high.value())) < goal.k
    }
}

spec fn Search.has_all(self, goal: Goal) -> Bool {
  every threshold: Threshold { @reaching(goal, threshold) == goal.reaching(1, threshold) }
}

spec fn Search.has_added(self, before: Search, goal: Goal, group: Int) -> Bool {
  every threshold: Threshold {
    @reaching(goal, threshold) == before.reaching(goal, threshold) + goal.reaching(group, threshold)
  }
}

proof fn one_more_band(fewer: [Band], band: Band, more: [Band], goal: Goal) {
  require is_permutation(fewer + [band], more)

  claim count_in(more) == count_in(fewer) + band.count
  claim every threshold: Threshold {
    reaching_in(more, goal, threshold)
      == reaching_in(fewer, goal, threshold) + band.reaching(goal, threshold)
  }
}

// Several bands reach a threshold much as one does.
proof fn bands_reach(bands: [Band], goal: Goal, threshold: Threshold) {
  require every band in bands { band.is_sound(goal) }

  spec count = reaching_in(bands, goal, threshold)
  claim 0 <= count <= count_in(bands)
  claim (count == count_in(bands)) == every band in bands { threshold.score <= band.low.value() }
  claim (count == 0) == every band in bands { threshold.score > band.high.value() }

  if bands.last() is some(last) {
    bands_reach(bands[..bands.size - 1], goal, threshold)
    prove last.is_right_at(goal, threshold)
  }
}

// Bounds how many items reach the lowest score that's taken, and how many pass it.
proof fn lowest_is_reached(search: Search, goal: Goal) {
  spec (taken, rest) = (search.taken.items(), search.rest.items())

  require search.is_sound(goal), search.has_all(goal), taken.size > 0

  spec low = taken[0].low.value()
  claim goal.reaching(1, threshold_at(low)) >= search.taken_count
  claim if rest.size > 0 and rest[0].high.value() > low {
    goal.reaching(1, threshold_at(low)) > search.taken_count
  } else {
    goal.reaching(1, threshold_above(low)) < search.taken_count
  }

  heap_root_is_minimum(taken, reaches_lower)
  heap_root_is_minimum(rest, reaches_higher)
  bands_reach(taken, goal, threshold_at(low))
  bands_reach(rest, goal, threshold_at(low))
  bands_reach(taken, goal, threshold_above(low))
  bands_reach(rest, goal, threshold_above(low))
}

proof fn halves_reach(goal: Goal, group: Int) {
  require group >= 1

  claim every threshold: Threshold {
    goal.reaching(group, threshold)
      == goal.reaching(2 * group, threshold) + goal.reaching(2 * group + 1, threshold)
  }
}

proof fn sites_reach(goal: Goal, start: Int, end: Int, threshold: Threshold) {
  require goal.has_counts(), 0 <= start <= end <= goal.plan.layout.site_count

  spec (count, all) =
    (goal.counts_reaching(threshold)[start..end].sum(), goal.plan.counts[start..end].sum())
  claim 0 <= count <= all
  claim (count == all) == every site in start..end {
    slope_of(goal.line).height(goal.plan.points[site]) >= threshold.score
  }

  claim (count == 0) == every site in start..end {
    slope_of(goal.line).height(goal.plan.points[site]) < threshold.score
  }

  decreases end - start

  if start < end { sites_reach(goal, start, end - 1, threshold) }
}

proof fn group_band_is_sound(band: Band, goal: Goal) {
  spec (plan, group) = (goal.plan, band.group)

  require goal.has_counts(), goal.has_group(group), band.count == plan.counts_in(group).sum()
  require are_extremes(band.low.value(), band.high.value(), goal.line, plan.points_in(group))

  claim band.is_sound(goal)
  claim every threshold: Threshold {
    band.reaching(goal, threshold) == goal.reaching(group, threshold)
  }

  prove every threshold: Threshold {
    band.reaching(goal, threshold) == goal.reaching(group, threshold)
      and band.is_right_at(goal, threshold)
  } by {
    sites_reach(goal, plan.layout.start(group), plan.layout.end(group), threshold)
  }
}

proof fn one_bit_sum(mask: u64, site: Int, counts: [Int]) {
  require counts.size <= 64, 0 <= site < 64, every k in 0..64 { has_bit(mask, k) == (k == site) }

  claim sum_at(mask, counts) == if site < counts.size { counts[site] } else { 0 }

  if counts.size > 0 { one_bit_sum(mask, site, counts[..counts.size - 1]) }
}
