// A tree of groups, each with its hull and its total.
//
// A group's two halves are themselves halved by one shared line. Any other line then misses at
// least one of the four quarters, so it crosses O(n^0.695) groups however the points lie. This is
// Edelsbrunner and Welzl's conjugation tree.

import ../geometry/halving { halve, halve_both }
import ../geometry/hull { Hull }
import ./site { Site }

// The most sites that a group holds without being divided.
pub type LeafSize = Size where it >= 1

pub type Group<T: Owned + Copy> {
  pub readonly hull: Hull,
  pub readonly count: Int,
  pub readonly total: T,
  pub readonly parts: Parts<T>,
}

pub type Parts<T: Owned + Copy> = sites(List<Site<T>>) | halves(Group<T>, Group<T>)

// Builds a tree from sites whose points are distinct.
pub fn Group.new(
  take sites: List<Site<T>>,
  leaf_size: LeafSize,
  combine: fn(take T, T) -> T,
) -> Group<T> {
  require sites.size > 0

  halve(edit sites, site => site.point)
  divide(edit sites, leaf_size, combine)
}

// If the sites are too many for a leaf, a line must already part their first half from the rest.
fn divide<T: Owned + Copy>(
  edit sites: [Site<T>],
  leaf_size: LeafSize,
  combine: fn(take T, T) -> T,
) -> Group<T> {
  require sites.size > 0

  if sites.size <= leaf_size { return leaf(sites, combine) }

  middle = sites.size / 2
  if sites.size - middle > leaf_size {
    halve_both(edit sites[..middle], edit sites[middle..], site => site.point)
  }

  first = divide(edit sites[..middle], leaf_size, combine)
  second = divide(edit sites[middle..], leaf_size, combine)
  join(first, second, combine)
}

fn leaf<T: Owned + Copy>(sites: [Site<T>], combine: fn(take T, T) -> T) -> Group<T> {
  require sites.size > 0

  var total = sites[0].total
  for site in sites[1..] { total = combine(total, site.total) }

  Group {
    hull: Hull.around(sites.map(site => site.point)),
    count: sites.sum(site => site.count),
    total,
    parts: :sites(sites),
  }
}

fn join<T: Owned + Copy>(
  take first: Group<T>,
  take second: Group<T>,
  combine: fn(take T, T) -> T,
) -> Group<T> {
  Group {
    hull: first.hull.merged_with(second.hull),
    count: first.count + second.count,
    total: combine(first.total, second.total),
    parts: :halves(first, second),
  }
}
