// Puts sites in the order of the tree's leaves.
//
// A group's two halves are themselves halved by one shared line. Any other line then misses at
// least one of the four quarters, so it crosses O(n^0.695) groups however the points lie. This is
// Edelsbrunner and Welzl's conjugation tree.

import ../geometry/halving { halve, halve_both }
import ./layout { LeafSize }
import ./site { Site }

pub fn put_in_order<T: Owned + Copy>(edit sites: [Site<T>], leaf_size: LeafSize) {
  if sites.size <= leaf_size { return }
  halve(edit sites, site => site.point)
  divide(edit sites, leaf_size)
}

// allow(may-not-terminate): Each call gets half of its caller's sites, of which there are at least 2.
// A line must already part the first half of the sites from the rest.
fn divide<T: Owned + Copy>(edit sites: [Site<T>], leaf_size: LeafSize) {
  middle = sites.size / 2
  if sites.size - middle <= leaf_size { return }
  halve_both(edit sites[..middle], edit sites[middle..], site => site.point)
  divide(edit sites[..middle], leaf_size)
  divide(edit sites[middle..], leaf_size)
}
