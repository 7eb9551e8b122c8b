// Finds the k-th highest score, opening only groups whose scores reach from it or below to it or
// above. It uses no floats.
//
// The items are held in bands, and those that reach highest are taken until they have k items. No
// band is taken unless it reaches the cutoff, and the cutoff is no lower than all that's taken. So
// the taken band that reaches lowest spans the cutoff, and that's the one to open.

import ../geometry/hull { Hull }
import ../geometry/line { Line }
import ../geometry/score { Score }
import ./counts { add_counts, subtract_counts }
import ./tree { Tree }
import ./walk { Work }

// It takes no group's total, so its work is only what it opened and tested.
pub data Cutoff { score: Score, work: Work }

// The items of a group, or of one site in it, with their lowest and highest scores.
data Band { low: Score, high: Score, count: Int, group: Int }

fn reaches_lower(a: Band, b: Band) -> Bool { a.low.is_below(b.low) }
fn reaches_higher(a: Band, b: Band) -> Bool { b.high.is_below(a.high) }

data Search {
  taken: Heap<Band> = Heap(),
  taken_count: Int = 0,
  rest: Heap<Band> = Heap(),
  work: Work = Work {},
}

// Scores are the line's a * x + b * y.
pub fn find_cutoff(tree: Tree, line: Line, k: Int) -> Cutoff {
  var search = Search {}
  search.add(group_band(tree, line, 1))
  loop {
    while search.taken_count < k { search.take_highest() }
    lowest = search.taken.peek() else panic("the bands hold at least k items")
    if search.ends_at(lowest, k) { return Cutoff { score: lowest.low, work: search.work } }
    search.open_lowest(tree, line)
  }
}

fn Search.add(edit self, band: Band) { @rest.push(band, reaches_higher) }

fn Search.take_highest(edit self) {
  band = @rest.pop(reaches_higher) else panic("the bands hold at least k items")
  @taken.push(band, reaches_lower)
  @taken_count = add_counts(@taken_count, band.count)
}

// Whether the cutoff is the lowest score that's taken. Without the second test, a group that's
// wholly inside would be opened just to find its lowest item.
fn Search.ends_at(self, lowest: Band, k: Int) -> Bool {
  if not lowest.low.is_below(lowest.high) { return true }
  @taken_count == k and not (@rest.peek() is some(next) and lowest.low.is_below(next.high))
}

fn Search.open_lowest(edit self, tree: Tree, line: Line) {
  Band { group, count, .. } =
    @taken.pop(reaches_lower) else panic("the bands hold at least k items")
  @taken_count = subtract_counts(@taken_count, count)
  @work.opened_groups = add_counts(@work.opened_groups, 1)
  if group >= tree.forks.size {
    @add_sites(tree, line, group)
  } else if 2 * group >= tree.forks.size and tree.forks[group].sites.sizes[0] == 0 {
    // This leaf came a level early, and is stored as its own second half.
    @add_sites(tree, line, 2 * group + 1)
  } else {
    @add(group_band(tree, line, 2 * group))
    @add(group_band(tree, line, 2 * group + 1))
  }
}

fn Search.add_sites(edit self, tree: Tree, line: Line, group: Int) {
  size = tree.forks[group / 2].sites.sizes[group % 2]
  @work.tested_points = add_counts(@work.tested_points, size)
  for site in 0..Int(size) { @add(site_band(tree, line, group, site)) }
}

fn group_band(tree: Tree, line: Line, group: Int) -> Band {
  (low, high) = if tree.kept_hull(group) is some(hull) {
    extremes(hull, line)
  } else {
    extremes(tree.sketched_hull(group), line)
  }

  Band { low, high, count: tree.count_of(group), group }
}

fn extremes(hull: Hull, line: Line) -> (Score, Score) {
  (Score.of(line, hull.lowest(line)), Score.of(line, hull.highest(line)))
}

fn site_band(tree: Tree, line: Line, group: Int, site: Int) -> Band {
  score = Score.of(line, tree.point(group, site))
  count = tree.count_at(group - tree.first_leaf, u64(1) <<% site)
  Band { low: score, high: score, count, group }
}
