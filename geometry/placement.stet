// How a region lies against a group's hull, in exact arithmetic. Edges go by their positions.

import ./hull { Hull }
import ./line { Point }
import ./outline { after }
import ./region { Region, edges_of, meet, next_in }
import ./verdict { Verdict, side_for }
import ./wedge { Wedge }

// Judges a hull by some of a region's edges. If it's crossed, those that cross it are kept.
pub fn placement(hull: Hull, region: Region, edges: [Int]) -> Verdict<List<Int>> {
  proved require edges.all(edge => 0 <= edge < edges_of(region).size)

  claim every point: Point {
    if hull.covers(point) {
      match result {
        :whole(side) => side == side_for(all_allow(region, edges, point))
        :crossed(kept) => every edge in edges { kept.has(edge) or allows(region, edge, point) }
      }
    }
  }

  claim if result is :crossed(kept) {
    0 < kept.size <= edges.size and (every edge in kept { edges.has(edge) }) and any point: Point {
      hull.has_corner(point) and not all_allow(region, edges, point)
    }
  }

  claim if result is :crossed(_) and edges.size == 1 {
    any point: Point { hull.has_corner(point) and all_allow(region, edges, point) }
  }

  var crossing = List<Int>()
  for at, edge in edges {
    invariant if crossing.size > 0 {
      any point: Point {
        hull.has_corner(point) and not all_allow(region, edges, point)
      }
    }

    invariant if at > 0 {
      any point: Point { hull.has_corner(point) and allows(region, edges[0], point) }
    }

    plane = edges_of(region)[edge].plane
    if not plane.has(hull.highest(plane.line)) { return :whole(:below) }
    if not plane.has(hull.lowest(plane.line)) { crossing.push(edge) }
  }

  if crossing.is_empty() { return :whole(:above) }
  if crossing.size > 1 and passes_a_corner(hull, region, crossing) { return :whole(:below) }
  :crossed(crossing)
}

// If a hull misses a polygon, then it misses the whole wedge at one of its corners.
fn passes_a_corner(hull: Hull, region: Region, edges: [Int]) -> Bool {
  proved require are_edges(region, edges)

  claim if result {
    every point: Point { not (hull.covers(point) and all_allow(region, edges, point)) }
  }

  all = edges_of(region)
  for i, edge in edges {
    next = after(edges, i)

    // The two don't meet if an edge between them was left out.
    if next == edge or next != (edge + 1) % all.size { continue }
    corner = all[edge].end else continue
    if (Wedge { first: all[edge].plane, corner, second: all[next].plane }).misses(hull) {
      return true
    }
  }

  false
}

pub spec fn are_edges(region: Region, edges: [Int]) -> Bool {
  every edge in edges { 0 <= edge < edges_of(region).size }
}

pub spec fn allows(region: Region, edge: Int, point: Point) -> Bool {
  edges_of(region).get(edge) is some(each) and each.plane.has(point)
}

pub spec fn all_allow(region: Region, edges: [Int], point: Point) -> Bool {
  every edge in edges { allows(region, edge, point) }
}
