// A region or a split, in the forms that a walk needs: floats for estimates, and exact tests for
// what those leave undecided.

import ../geometry/frame { FloatLine }
import ../geometry/hull { Hull }
import ../geometry/line { Point, Side, side_at }
import ../geometry/placement { all_allow, allows, are_edges, placement }
import ../geometry/proofs/narrowing {
  corner_of, drop_outer_edges, has_means_all_allow, is_narrowed, line_of,
}
import ../geometry/region { Region, edges_of }
import ../geometry/verdict { Verdict }

// A region's inside counts as `:above`, as in a verdict.
pub type Query {
  pub readonly region: read Region,
  pub readonly is_split: Bool,
  pub readonly lines: List<FloatLine>,

  // A polygon's edge i runs from corner i to corner i + 1, so the first is repeated at the end.
  pub readonly corners: List<(F64, F64)>,
}
  claim @lines.size == edges_of(@region).size and @lines.size > 0
  claim @lines.size == 1 or (not @is_split and @corners.size == @lines.size + 1)
  claim are_floats_of(@lines, @corners, @region)

pub fn Query.for_region(region: Region) -> Query {
  claim identical(result.region, region) and not result.is_split

  Query.new(region, is_split: false)
}

// It tells apart the points below a half-plane's line, those on it and those above it.
pub fn Query.for_split(half_plane: Region) -> Query {
  proved require half_plane.is_half_plane()

  claim identical(result.region, half_plane) and result.is_split

  Query.new(half_plane, is_split: true)
}

fn Query.new(region: Region, is_split: Bool) -> Query {
  proved require not is_split or region.is_half_plane()

  claim identical(result.region, region) and result.is_split == is_split

  edges = edges_of(region)
  lines = edges.map(edge => FloatLine.of(edge.plane.line))
  corners = List.filled_by(if edges.size > 1 { edges.size + 1 } else { 0 }, number => {
    corner = edges[if number > 0 { number - 1 } else { edges.size - 1 }].end else never
    (F64(corner.x), F64(corner.y))
  })

  Query { region, is_split, lines, corners }
}

pub fn Query.side(self, edge: Int, point: Point) -> Side {
  proved require 0 <= edge < @lines.size

  claim result
    == if @is_split {
      @side_of(point)
    } else if allows(@region, edge, point) {
      :above
    } else {
      :below
    }

  plane = edges_of(@region)[edge].plane
  if @is_split { plane.line.side(point) } else if plane.has(point) { :above } else { :below }
}

// Judges the hull of some points, which is inside all edges but these.
pub fn Query.judge(
  self,
  hull: Hull,
  edges: [Int],
  points: ProofOnly<List<Point>>,
) -> Verdict<List<Int>> {
  proved require @has_edges(edges) and hull.is_around(points)

  claim if result is :crossed(kept) { @has_edges(kept) }
  claim if is_narrowed(@region, edges, points) {
    match result {
      :whole(side) => @puts_all(points, side)
      :crossed(kept) => is_narrowed(@region, kept, points) and @cuts(points)
    }
  }

  proof edges_decide(self, edges, points)
  if edges is [edge] {
    line = edges_of(@region)[edge].plane.line
    (lowest, highest) = (hull.lowest(line), hull.highest(line))
    prove every point in points {
      line.height(lowest) <= line.height(point) <= line.height(highest)
    }

    side = @side(edge, lowest)
    return if @side(edge, highest) == side { :whole(side) } else { :crossed([edge]) }
  }

  verdict = placement(hull, @region, edges)
  proof if verdict is :crossed(kept) and is_narrowed(@region, edges, points) {
    drop_outer_edges(@region, edges, kept, points)
  }

  verdict
}

// The side that a point belongs to.
pub spec fn Query.side_of(self, point: Point) -> Side {
  if @is_split { return side_at(line_of(@region, 0).height(point)) }
  if @region.has(point) { :above } else { :below }
}

pub spec fn Query.puts_all(self, points: [Point], side: Side) -> Bool {
  every point in points { @side_of(point) == side }
}

// Whether a group of these points may be opened. A line has to part them, and a polygon has to
// leave one out.
pub spec fn Query.cuts(self, points: [Point]) -> Bool {
  if @lines.size > 1 {
    return any point in points { @side_of(point) is :below }
  }

  any point in points {
    any other in points { @side_of(point) != @side_of(other) }
  }
}

pub spec fn Query.has_edges(self, edges: [Int]) -> Bool {
  0 < edges.size <= @lines.size and are_edges(@region, edges)
}

pub spec fn are_floats_of(lines: [FloatLine], corners: [(F64, F64)], region: Region) -> Bool {
  opaque

  (every edge in 0..lines.size { identical(lines[edge], FloatLine.of(line_of(region, edge))) })
    and every number in 0..corners.size {
      identical(
        corners[number],
        (F64(corner_of(region, number).x), F64(corner_of(region, number).y)),
      )
    }
}

pub proof fn edges_decide(query: Query, edges: [Int], points: [Point]) {
  claim if is_narrowed(query.region, edges, points) and not query.is_split {
    every point in points {
      query.side_of(point) == if all_allow(query.region, edges, point) { :above } else { :below }
    }
  }
}
