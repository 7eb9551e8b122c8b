// Follows a lasso down the tree. As for a region, floats decide what they can, and exact tests
// decide the rest.

import masks { first_set_bit }

import ../geometry/leg { Leg }
import ../geometry/sketch { Sides }
import ../geometry/trail { Trail }
import ./tree { Tree }

// Returns the trail within a group, and whether the lasso has all of it or none of it.
pub simd fn follow(trail: Trail, tree: Tree, group: Int) -> (Trail, Bool?) {
  (frame, sketch) = (tree.forks[group / 2].frame, tree.forks[group / 2].sketches[group % 2])
  outline = sketch.edges()
  var legs = List<Leg>(), is_entered = false
  legs.reserve(trail.legs.size)
  tree.prefetch_hull(group)
  for leg in trail.legs {
    sides = sketch.sides(frame.ruler(leg.line))
    if sides.is_above() or sides.is_below() { continue }

    segment = frame.segment((F64(leg.from.x), F64(leg.from.y)), (F64(leg.to.x), F64(leg.to.y)))
    reach = outline.reach(segment)
    if not (sides.is_crossed() and reach.is_missed) { legs.push(leg) }
    is_entered |= sides.is_crossed() and reach.is_met
  }

  var inner = trail.narrowed(tree.corner(group), legs)
  verdict = if inner.legs.is_empty() or is_entered {
    inner.verdict()
  } else if tree.kept_hull(group) is some(hull) {
    inner.judge(hull, proof_only(tree.plan.around(group)))
  } else {
    inner.judge(tree.sketched_hull(group), proof_only(tree.plan.around(group)))
  }

  (inner, verdict)
}

// Returns a bit for each of a leaf's sites that the lasso has. No leg comes between sites that are
// on the same side of every leg's line, so only one of those needs the exact test.
pub simd fn sites_within(trail: Trail, tree: Tree, group: Int, all: u64) -> u64 {
  (frame, leaf) = (tree.forks[group / 2].frame, tree.leaves[group - tree.first_leaf])
  var sides = List<Sides>()
  sides.reserve(trail.legs.size)
  for leg in trail.legs { sides.push(leaf.sides(frame.ruler(leg.line))) }

  var within = u64(0), rest = all
  while rest != 0 {
    site = first_set_bit(rest)
    alike = alike_sites(sides, site) & rest
    if trail.has(tree.point(group, site)) { within |= alike }
    rest &= ~alike
  }

  within
}

// Returns a bit for one site, and for each that's surely on its side of every line.
inline fn alike_sites(lines: [Sides], site: Int) -> u64 {
  bit = u64(1) <<% site
  var alike = u64.max_value()
  for sides in lines {
    alike &= if sides.above & bit != 0 {
      sides.above
    } else if sides.below & bit != 0 {
      sides.below
    } else {
      0
    }
  }

  alike | bit
}
