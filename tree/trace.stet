// The part of a shape's border that may reach a group, whichever kind of shape it is.

import ../geometry/lasso { Lasso }
import ../geometry/line { Point }
import ../geometry/margins { margins_hold }
import ../geometry/narrowing { all_edges_are_narrowed, is_narrowed, part_is_narrowed }
import ../geometry/selection { Shape }
import ../geometry/trail { Trail, trail_stands_for_part }
import ../geometry/verdict { Verdict }
import ./judging { is_crossed, is_due, is_whole, judge_group, judge_sites }
import ./query { Query, edges_decide }
import ./tracing { follow, sites_within }
import ./tree { Tree }

// A shape that's ready for a walk.
pub type Prepared = lasso(read Lasso) | region(Query)

pub fn Prepared.of(shape: Shape) -> Prepared {
  claim result.is_for(shape)

  match shape {
    :lasso(lasso) => :lasso(lasso)
    :region(region) => :region(Query.new(region, false))
  }
}

pub type Trace = lasso(Trail) | region(read Query, List<Int>)

// It starts with the whole border.
pub fn Trace.of(prepared: Prepared, points: ProofOnly<List<Point>>) -> Trace {
  claim every shape: Shape {
    if prepared.is_for(shape) {
      identical(result.shape(), shape) and result.stands_for(points)
    }
  }

  match prepared {
    :lasso(lasso) => :lasso(Trail.new(lasso, points))
    :region(query) => {
      edges = List.filled_by(query.lines.size, edge => edge)
      proof all_edges_are_narrowed(query.region, edges, points)
      :region(query, edges)
    }
  }
}

pub fn Trace.judge(self, tree: Tree, group: Int) -> Verdict<Trace> {
  spec points = tree.plan.around(group)
  proved require tree.has_group(group) and tree.plan.layout.size(group) > 0 and @stands_for(points)

  claim match result {
    :whole(side) => not margins_hold()
      or every point in points { @shape().holds(point) == (side is :above) }
    :crossed(rest) => identical(rest.shape(), @shape())
      and rest.stands_for(points)
      and (not margins_hold() or @shape().may_cut(points))
  }

  match self {
    :lasso(trail) => match take follow(trail, tree, group) {
      :whole(side) => :whole(side)
      :crossed(rest) => :crossed(:lasso(rest))
    }
    :region(query, edges) => match take judge_group(tree, query, group, edges) {
      :whole(side) => :whole(side)
      :crossed(kept) => :crossed(:region(query, kept))
    }
  }
}

// Returns a bit for each of a leaf's sites that the shape has.
pub simd fn Trace.sites(self, tree: Tree, group: Int, all: u64) -> u64 {
  spec points = tree.plan.points_in(group)
  proved require tree.has_leaf(group) and @stands_for(points)
  proved require every k in 0..64 { has_bit(all, k) == (k < points.size) }

  claim every k in 0..64 { has_bit(all, k) or not has_bit(result, k) }
  claim not margins_hold() or every k in 0..64 {
    k >= points.size or has_bit(result, k) == @shape().holds(points[k])
  }

  match self {
    :lasso(trail) => sites_within(trail, tree, group, all)
    :region(query, edges) => judge_sites(tree, query, group, edges, all).0
  }
}

pub spec fn Prepared.is_for(self, shape: Shape) -> Bool {
  match self {
    :lasso(lasso) => identical(shape, Shape.lasso(lasso))
    :region(query) => identical(shape, Shape.region(query.region)) and not query.is_split
  }
}

pub spec fn Trace.shape(self) -> Shape {
  match self {
    :lasso(trail) => :lasso(trail.lasso)
    :region(query, _) => :region(query.region)
  }
}

// Whether it's all of the border that matters to these points.
pub spec fn Trace.stands_for(self, points: [Point]) -> Bool {
  opaque

  match self {
    :lasso(trail) => not margins_hold() or trail.stands_for(points)
    :region(query, edges) => query.has_edges(edges)
      and not query.is_split
      and (not margins_hold() or is_narrowed(query.region, edges, points))
  }
}

pub proof fn trace_stands_for_part(trace: Trace, whole: [Point], part: [Point]) {
  require trace.stands_for(whole), every point in part { whole.has(point) }

  claim trace.stands_for(part)

  if margins_hold() {
    match trace {
      :lasso(trail) => trail_stands_for_part(trail, whole, part)
      :region(query, edges) => part_is_narrowed(query.region, edges, whole, part)
    }
  }
}
