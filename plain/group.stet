// A tree of groups, each with its hull and its total. This folder is the plain version of tree/,
// which only the tests use: the two must give the same answers, and report the same work.
//
// A group's two halves are themselves halved by one shared line. Any other line then misses at
// least one of the four quarters, so it crosses O(n^0.695) groups however the points lie. This is
// Edelsbrunner and Welzl's conjugation tree.

import ../geometry/halving { halve, halve_both }
import ../geometry/hull { Hull }
import ../geometry/line { Point }
import ../tree/sites { Site }
import ./site { has_same_points, item_points, order_is_ignored }

// The most sites that a group holds without being divided.
pub type LeafSize = Size where it >= 1

pub type Group<T: Owned + Copy> {
  pub readonly hull: Hull,
  pub readonly count: Int,
  pub readonly total: T,
  pub readonly parts: Parts<T>,
}
  claim @count == points_in(@parts).size
  claim every point in points_in(@parts) { @hull.covers(point) }
  claim every point: Point {
    if @hull.has_corner(point) { points_in(@parts).has(point) }
  }

pub type Parts<T: Owned + Copy> = sites(List<Site<T>>) | halves(Group<T>, Group<T>)

// Builds a tree from sites whose points are distinct.
pub fn Group.new(
  take sites: List<Site<T>>,
  leaf_size: LeafSize,
  combine: fn(take T, T) -> T,
) -> Group<T> {
  require sites.size > 0

  claim is_permutation(points_in(result.parts), item_points(old sites))

  halve(edit sites, site => site.point)
  root = divide(edit sites, leaf_size, combine)
  proof order_is_ignored(sites, old sites)
  root
}

// allow(may-not-terminate): Each call gets half of its caller's sites, of which there are at least 2.
// If the sites are too many for a leaf, a line must already part their first half from the rest.
fn divide<T: Owned + Copy>(
  edit sites: [Site<T>],
  leaf_size: LeafSize,
  combine: fn(take T, T) -> T,
) -> Group<T> {
  require sites.size > 0

  claim is_permutation(sites, old sites)
  claim points_in(result.parts) == item_points(sites)

  if sites.size <= leaf_size { return leaf(sites, combine) }

  middle = sites.size / 2
  if sites.size - middle > leaf_size {
    halve_both(edit sites[..middle], edit sites[middle..], site => site.point)
  }

  prove is_permutation(sites[..middle], (old sites)[..middle])
  prove is_permutation(sites[middle..], (old sites)[middle..])
  first = divide(edit sites[..middle], leaf_size, combine)
  second = divide(edit sites[middle..], leaf_size, combine)
  prove points_in(first.parts) == item_points(sites[..middle])
  prove points_in(second.parts) == item_points(sites[middle..])
  join(first, second, combine)
}

fn leaf<T: Owned + Copy>(sites: [Site<T>], combine: fn(take T, T) -> T) -> Group<T> {
  require sites.size > 0

  claim points_in(result.parts) == item_points(sites)

  proof has_same_points(sites)
  var total = sites[0].total
  for site in sites[1..] { total = combine(total, site.total) }

  Group {
    hull: Hull.around(sites.map(site => site.point)),
    count: sites.sum(site => site.count),
    total,
    parts: :sites(sites),
  }
}

fn join<T: Owned + Copy>(
  take first: Group<T>,
  take second: Group<T>,
  combine: fn(take T, T) -> T,
) -> Group<T> {
  claim points_in(result.parts) == points_in(old first.parts) + points_in(old second.parts)

  Group {
    hull: first.hull.merged_with(second.hull),
    count: first.count + second.count,
    total: combine(first.total, second.total),
    parts: :halves(first, second),
  }
}

// The point of each item in a group.
pub spec fn points_in<T: Owned + Copy>(parts: Parts<T>) -> [Point] {
  match parts {
    :sites(sites) => item_points(sites)
    :halves(first, second) => points_in(first.parts) + points_in(second.parts)
  }
}
