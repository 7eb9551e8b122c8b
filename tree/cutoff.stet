// Finds the k-th highest score, opening only groups whose scores span it. It uses no floats.
//
// The items are held in bands, and those that reach highest are taken until they have k items. No
// band is taken unless it reaches the cutoff, and the cutoff is at least the lowest score that's
// taken. So the taken band that reaches lowest spans the cutoff, and that's the one to open.

part proofs/cutoff

import ../geometry/hull { Hull }
import ../geometry/line { Line, Point, slope_of }
import ../geometry/score { Score }
import ./counts { add_counts, subtract_counts }
import ./extras { sum_at }
import ./proofs/plan { Plan }
import ./tree { Tree }
import ./work { Work }

// It takes no group's total, so its work is only what it opened and tested.
pub data Cutoff { score: Score, work: Work }

// The items of a group, or of one site in it, with their lowest and highest scores.
data Band { low: Score, high: Score, count: Int, group: Int }

fn reaches_lower(a: Band, b: Band) -> Bool { a.low.is_below(b.low) }
fn reaches_higher(a: Band, b: Band) -> Bool { b.high.is_below(a.high) }

data Search {
  taken: Heap<Band> = Heap(),
  taken_count: Int = 0,
  rest: Heap<Band> = Heap(),
  work: Work = Work {},
}

// Scores are the line's a * x + b * y.
pub fn find_cutoff(tree: Tree, line: Line, k: Int) -> Cutoff {
  spec goal = Goal { plan: tree.plan, line, k }
  proved require goal.has_counts() and 1 <= k <= tree.plan.counts_in(1).sum()

  claim goal.is_met_at(result.score.value())

  var search = Search {}
  search.add(group_band(tree, line, 1, proof_only(goal)), proof_only(goal))
  loop {
    invariant search.is_sound(goal) and search.has_all(goal)

    while search.taken_count < k { search.take_highest(proof_only(goal)) }

    if search.cutoff(k, proof_only(goal)) is some(score) {
      return Cutoff { score, work: search.work }
    }

    search.open_lowest(tree, line, proof_only(goal))
  }
}

fn Search.add(edit self, band: Band, goal: ProofOnly<Goal>) {
  proved require @is_sound(goal) and band.is_sound(goal)

  claim @is_sound(goal)
  claim every threshold: Threshold {
    @reaching(goal, threshold)
      == (old self).reaching(goal, threshold) + band.reaching(goal, threshold)
  }

  @rest.push(band, reaches_higher)
  proof one_more_band(old @rest.items(), band, @rest.items(), goal)
}

fn Search.take_highest(edit self, goal: ProofOnly<Goal>) {
  proved require @is_sound(goal) and @has_all(goal)
  proved require @taken_count < goal.k <= goal.reaching(1, least_threshold())

  claim @is_sound(goal) and @has_all(goal)

  proof bands_reach(@taken.items(), goal, least_threshold())
  proof bands_reach(@rest.items(), goal, least_threshold())
  band = @rest.pop(reaches_higher) else never
  proof {
    bands_reach(@taken.items(), goal, threshold_above(band.high.value()))
    bands_reach(old @rest.items(), goal, threshold_above(band.high.value()))
    prove goal.reaching(1, threshold_above(band.high.value())) < goal.k
    one_more_band(@rest.items(), band, old @rest.items(), goal)
  }

  @taken.push(band, reaches_lower)
  proof one_more_band(old @taken.items(), band, @taken.items(), goal)
  @taken_count = add_counts(@taken_count, band.count)
}

// Returns the lowest score that's taken, if that's sure to be the cutoff.
fn Search.cutoff(self, k: Int, goal: ProofOnly<Goal>) -> Score? {
  proved require @is_sound(goal) and @has_all(goal) and k == goal.k and 1 <= k <= @taken_count

  claim if result is some(score) {
    goal.is_met_at(score.value())
  } else {
    @taken.items().size > 0 and @taken.items()[0].is_unsettled(goal)
  }

  lowest = @taken.peek() else never
  proof lowest_is_reached(self, goal)
  if not lowest.low.is_below(lowest.high) { return lowest.low }

  // Without this test, a group that's wholly inside would be opened just to find its lowest item.
  has_rival = @rest.peek() is some(next) and lowest.low.is_below(next.high)
  if @taken_count == k and not has_rival { lowest.low } else { none }
}

fn Search.open_lowest(edit self, tree: Tree, line: Line, goal: ProofOnly<Goal>) {
  proved require goal.is_for(tree, line) and @is_sound(goal) and @has_all(goal)
  proved require @taken.items().size > 0 and @taken.items()[0].is_unsettled(goal)

  claim @is_sound(goal) and @has_all(goal)

  band = @taken.pop(reaches_lower) else never
  proof one_more_band(@taken.items(), band, old @taken.items(), goal)
  @taken_count = subtract_counts(@taken_count, band.count)
  @open(tree, line, band.group, goal)
}

fn Search.open(edit self, tree: Tree, line: Line, group: Int, goal: ProofOnly<Goal>) {
  proved require goal.is_for(tree, line) and @is_sound(goal) and goal.has_group(group)

  // A group is opened only if the cutoff leaves it unsettled.
  proved require goal.may_open(group)

  claim @is_sound(goal) and @has_added(old self, goal, group)

  @work.opened_groups = add_counts(@work.opened_groups, 1)
  if tree.leaf_for(group) is some(leaf) {
    @add_sites(tree, line, leaf, goal)
    return
  }

  proof halves_reach(goal, group)
  @add(group_band(tree, line, 2 * group, goal), goal)
  @add(group_band(tree, line, 2 * group + 1, goal), goal)
}

fn Search.add_sites(edit self, tree: Tree, line: Line, group: Int, goal: ProofOnly<Goal>) {
  proved require goal.is_for(tree, line) and @is_sound(goal) and tree.has_leaf(group)

  claim @is_sound(goal) and @has_added(old self, goal, group)

  spec start = tree.plan.layout.start(group)
  size = tree.extent_of(group).size
  @work.tested_points = add_counts(@work.tested_points, size)
  for site in 0..size {
    invariant @is_sound(goal)
    invariant every threshold: Threshold {
      @reaching(goal, threshold)
        == (old self).reaching(goal, threshold)
          + goal.counts_reaching(threshold)[start..start + site].sum()
    }

    @add(site_band(tree, line, group, site, goal), goal)
  }
}

fn group_band(tree: Tree, line: Line, group: Int, goal: ProofOnly<Goal>) -> Band {
  proved require goal.is_for(tree, line) and goal.has_group(group)

  claim result.is_sound(goal) and result.count == tree.plan.counts_in(group).sum()
  claim every threshold: Threshold {
    result.reaching(goal, threshold) == goal.reaching(group, threshold)
  }

  (low, high) = extremes(tree.hull_of(group).get(), line, proof_only(tree.plan.points_in(group)))
  band = Band { low, high, count: tree.count_of(group), group }
  proof group_band_is_sound(band, goal)
  band
}

fn extremes(hull: Hull, line: Line, points: ProofOnly<List<Point>>) -> (Score, Score) {
  proved require hull.is_around(points)

  claim are_extremes(result.0.value(), result.1.value(), line, points)

  (Score.of(line, hull.lowest(line)), Score.of(line, hull.highest(line)))
}

fn site_band(tree: Tree, line: Line, group: Int, site: Int, goal: ProofOnly<Goal>) -> Band {
  spec layout = tree.plan.layout
  proved require goal.is_for(tree, line) and tree.has_leaf(group) and 0 <= site < layout.size(group)

  claim result.is_sound(goal)
  claim every threshold: Threshold {
    result.reaching(goal, threshold) == goal.counts_reaching(threshold)[layout.start(group) + site]
  }

  leaf = tree.extent_of(group).leaf
  score = Score.of(line, tree.point(group, site))
  bit = u64(1) <<% site
  proof one_bit_sum(bit, site, tree.plan.counts_in(group))
  Band { low: score, high: score, count: tree.count_at(leaf, bit), group }
}
