// Judges a group, or a leaf's sites, against a lasso. As for a region, floats decide what they can,
// and exact tests decide the rest.

import masks { first_set_bit }

import ../geometry/contact { line_parts_leg, meets }
import ../geometry/frame { Frame }
import ../geometry/leg { Leg }
import ../geometry/line { Point, cross, joining }
import ../geometry/local_lasso { LocalLasso, alike_points_agree, is_verdict }
import ../geometry/margins { margins_hold, reach_for, ruler_for, sides_for, tells_reach }
import ../geometry/proofs/estimates { tells_sides }
import ../geometry/proofs/thinning { is_thinned, one_more_leg }
import ../geometry/sketch { Edges, Reach, Sides, Sketch }
import ../geometry/verdict { Verdict }
import ./tree { Tree }

// If the lasso crosses the group, the verdict has what it comes to there.
pub simd fn judge_group(tree: Tree, local: LocalLasso, group: Int) -> Verdict<LocalLasso> {
  proved require tree.has_group(group)

  spec points = tree.plan.around(group)
  claim if result is :crossed(rest) { identical(rest.lasso, local.lasso) }
  claim if margins_hold() and local.stands_for(points) { is_verdict(result, local.lasso, points) }

  (frame, sketch) = (tree.forks[group / 2].frame, tree.forks[group / 2].sketches[group % 2])
  outline = sketch.edges()
  var legs = List<Leg>(), entering = 0
  legs.reserve(local.legs.size)
  tree.prefetch_hull(group)
  for at, leg in local.legs {
    invariant not margins_hold() or is_thinned(legs, local.legs[..at], points)
    invariant not margins_hold() or entering == 0 or any kept in legs { meets(kept, points) }

    reach = estimate(leg, sketch, outline, frame, proof_only(points))
    proof if margins_hold() { one_more_leg(legs, local.legs[..at], leg, points) }
    if not reach.is_missed { legs.push(leg) }
    entering += Int(reach.is_met)
  }

  // One leg that enters is enough to open the group. But a leg that's in line with the group is too
  // close to call however far away it is, so if most are unsure, they're tested to drop those.
  inner = local.narrowed(tree.corner(group), legs, proof_only(points))
  if inner.legs.size <= 2 * entering {
    inner.verdict(proof_only(points))
  } else {
    inner.judge(tree.hull_of(group).get(), proof_only(points))
  }
}

// A leg that surely meets a hull gets inside it, so one that only grazes it is too close to call.
inline fn estimate(
  leg: Leg,
  sketch: Sketch,
  outline: Edges,
  frame: Frame,
  points: ProofOnly<List<Point>>,
) -> Reach {
  proved require identical(outline, sketch.edges())
  proved require not margins_hold()
    or (tells_sides(sketch, frame, points) and tells_reach(sketch, frame, points))

  claim not margins_hold()
    or if meets(leg, points) { not result.is_missed } else { not result.is_met }

  spec line = joining(leg.from, leg.to)
  sides = sketch.sides(frame.ruler(leg.line))
  proof ruler_is_for_leg(frame, leg)
  prove sides == sides_for(sketch, frame, line)

  proof line_parts_leg(leg, points)
  if not sides.is_crossed() {
    return Reach { is_missed: sides.is_above() or sides.is_below(), is_met: false }
  }

  segment = frame.segment((F64(leg.from.x), F64(leg.from.y)), (F64(leg.to.x), F64(leg.to.y)))
  prove outline.reach(segment) == reach_for(sketch, frame, leg.from, leg.to)

  prove line.height(leg.from) == 0 and line.height(leg.to) == 0
  outline.reach(segment)
}

// Returns a bit for each of a leaf's sites that the lasso has. No leg comes between sites that are
// on the same side of every leg's line, so only one of those needs the exact test.
pub simd fn judge_sites(tree: Tree, local: LocalLasso, group: Int, all: u64) -> u64 {
  spec points = tree.plan.points_in(group)
  proved require tree.has_leaf(group) and every k in 0..64 { has_bit(all, k) == (k < points.size) }

  spec is_trusted = margins_hold() and local.stands_for(points)
  claim every k in 0..64 { has_bit(all, k) or not has_bit(result, k) }
  claim not is_trusted or every k in 0..64 {
    k >= points.size or has_bit(result, k) == local.lasso.holds(points[k])
  }

  var sides = List<Sides>()
  sides.reserve(local.legs.size)
  for at, leg in local.legs {
    invariant sides.size == at

    // Each has the sites that are surely on either side of its leg's line.
    invariant not margins_hold()
      or every i in 0..at { are_sides_of(sides[i], local.legs[i], points) }

    sides.push(tree.site_sides(group, leg.line, proof_only(joining(leg.from, leg.to))))
  }

  var within = u64(0), rest = all
  while rest != 0 {
    invariant every k in 0..64 {
      (has_bit(all, k) or not (has_bit(rest, k) or has_bit(within, k)))
        and not (has_bit(rest, k) and has_bit(within, k))
    }

    invariant not is_trusted or every k in 0..64 {
      k >= points.size or has_bit(rest, k) or has_bit(within, k) == local.lasso.holds(points[k])
    }

    site = first_set_bit(rest)
    alike = alike_sites(sides, site) & rest
    prove not is_trusted or every k in 0..64 {
      not has_bit(alike, k) or local.lasso.holds(points[k]) == local.lasso.holds(points[site])
    } by {
      if is_trusted { alike_sites_agree(local, sides, points, site, alike) }
    }

    if local.has(tree.point(group, site), proof_only(points)) { within |= alike }
    rest &= ~alike
  }

  within
}

// Returns a bit for one site, and for each that's surely on its side of every line.
inline fn alike_sites(lines: [Sides], site: Int) -> u64 {
  require 0 <= site < 64

  claim every k in 0..64 {
    has_bit(result, k) == (k == site or every sides in lines { are_alike(sides, site, k) })
  }

  bit = u64(1) <<% site
  var alike = u64.max_value()
  for at, sides in lines {
    invariant every k in 0..64 {
      has_bit(alike, k) == every done in lines[..at] { are_alike(done, site, k) }
    }

    alike &= if sides.above & bit != 0 {
      sides.above
    } else if sides.below & bit != 0 {
      sides.below
    } else {
      0
    }
  }

  alike | bit
}

spec fn are_alike(sides: Sides, site: Int, other: Int) -> Bool {
  if has_bit(sides.above, site) { return has_bit(sides.above, other) }
  has_bit(sides.below, site) and has_bit(sides.below, other)
}

spec fn are_sides_of(sides: Sides, leg: Leg, points: [Point]) -> Bool {
  every k in 0..points.size {
    (cross(leg.from, leg.to, points[k]) > 0 or not has_bit(sides.above, k))
      and (cross(leg.from, leg.to, points[k]) < 0 or not has_bit(sides.below, k))
  }
}

proof fn ruler_is_for_leg(frame: Frame, leg: Leg) {
  claim identical(frame.ruler(leg.line), ruler_for(frame, joining(leg.from, leg.to)))
}

proof fn alike_sites_agree(
  local: LocalLasso,
  lines: [Sides],
  points: [Point],
  site: Int,
  alike: u64,
) {
  require local.stands_for(points), lines.size == local.legs.size, 0 <= site < points.size
  require every i in 0..lines.size { are_sides_of(lines[i], local.legs[i], points) }
  require every k in 0..64 {
    not has_bit(alike, k)
      or (k < points.size and (k == site or every sides in lines { are_alike(sides, site, k) }))
  }

  claim every k in 0..64 {
    if has_bit(alike, k) {
      local.lasso.holds(points[k]) == local.lasso.holds(points[site])
    }
  } by {
    if k != site { alike_points_agree(local, points, points[site], points[k]) }
  }
}
