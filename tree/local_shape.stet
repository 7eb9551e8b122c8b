// What a shape comes to within one group, whether it's a lasso or a region: the part of its border
// that may reach the group.

import ../geometry/lasso { Lasso }
import ../geometry/line { Point }
import ../geometry/local_lasso { LocalLasso, lasso_stands_for_part }
import ../geometry/margins { margins_hold }
import ../geometry/proofs/narrowing { all_edges_are_narrowed, is_narrowed, part_is_narrowed }
import ../geometry/selection { Shape }
import ../geometry/verdict { Verdict }
import ./lasso_judging
import ./query { Query, edges_decide }
import ./region_judging { is_crossed, is_due, is_whole }
import ./tree { Tree }

// A shape that's ready for a walk.
pub type Prepared = lasso(read Lasso) | region(Query)

pub fn Prepared.of(shape: Shape) -> Prepared {
  claim result.is_for(shape)

  match shape {
    :lasso(lasso) => :lasso(lasso)
    :region(region) => :region(Query.for_region(region))
  }
}

pub type LocalShape = lasso(LocalLasso) | region(read Query, List<Int>)

// It starts with the whole border.
pub fn LocalShape.of(prepared: Prepared, points: ProofOnly<List<Point>>) -> LocalShape {
  claim every shape: Shape {
    if prepared.is_for(shape) {
      identical(result.shape(), shape) and result.stands_for(points)
    }
  }

  match prepared {
    :lasso(lasso) => :lasso(LocalLasso.new(lasso, points))
    :region(query) => {
      edges = List.filled_by(query.lines.size, edge => edge)
      proof all_edges_are_narrowed(query.region, edges, points)
      :region(query, edges)
    }
  }
}

pub fn LocalShape.judge(self, tree: Tree, group: Int) -> Verdict<LocalShape> {
  spec points = tree.plan.around(group)
  proved require tree.has_group(group) and tree.plan.layout.size(group) > 0 and @stands_for(points)

  claim match result {
    :whole(side) => not margins_hold()
      or every point in points { @shape().holds(point) == (side is :above) }
    :crossed(rest) => identical(rest.shape(), @shape())
      and rest.stands_for(points)
      and (not margins_hold() or @shape().may_cut(points))
  }

  match self {
    :lasso(local) => match take lasso_judging.judge_group(tree, local, group) {
      :whole(side) => :whole(side)
      :crossed(rest) => :crossed(:lasso(rest))
    }
    :region(query, edges) => match take region_judging.judge_group(tree, query, group, edges) {
      :whole(side) => :whole(side)
      :crossed(kept) => :crossed(:region(query, kept))
    }
  }
}

// Returns a bit for each of a leaf's sites that the shape has.
pub simd fn LocalShape.sites(self, tree: Tree, group: Int, all: u64) -> u64 {
  spec points = tree.plan.points_in(group)
  proved require tree.has_leaf(group) and @stands_for(points)
  proved require every k in 0..64 { has_bit(all, k) == (k < points.size) }

  claim every k in 0..64 { has_bit(all, k) or not has_bit(result, k) }
  claim not margins_hold() or every k in 0..64 {
    k >= points.size or has_bit(result, k) == @shape().holds(points[k])
  }

  match self {
    :lasso(local) => lasso_judging.judge_sites(tree, local, group, all)
    :region(query, edges) => region_judging.judge_sites(tree, query, group, edges, all).0
  }
}

pub spec fn Prepared.is_for(self, shape: Shape) -> Bool {
  match self {
    :lasso(lasso) => identical(shape, Shape.lasso(lasso))
    :region(query) => identical(shape, Shape.region(query.region)) and not query.is_split
  }
}

pub spec fn LocalShape.shape(self) -> Shape {
  match self {
    :lasso(local) => :lasso(local.lasso)
    :region(query, _) => :region(query.region)
  }
}

// Whether it's all of the border that matters to these points.
pub spec fn LocalShape.stands_for(self, points: [Point]) -> Bool {
  opaque

  match self {
    :lasso(local) => not margins_hold() or local.stands_for(points)
    :region(query, edges) => query.has_edges(edges)
      and not query.is_split
      and (not margins_hold() or is_narrowed(query.region, edges, points))
  }
}

pub proof fn shape_stands_for_part(local: LocalShape, whole: [Point], part: [Point]) {
  require local.stands_for(whole), every point in part { whole.has(point) }

  claim local.stands_for(part)

  if margins_hold() {
    match local {
      :lasso(lasso) => lasso_stands_for_part(lasso, whole, part)
      :region(query, edges) => part_is_narrowed(query.region, edges, whole, part)
    }
  }
}
