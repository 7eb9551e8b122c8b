// Puts sites in the order of the tree's leaves.
//
// A group's two halves are themselves halved by one shared line. Any other line then misses at
// least one of the four quarters, so it crosses O(n^0.695) groups however the points lie. This is
// Edelsbrunner and Welzl's conjugation tree.

import ../geometry/halving { halve, halve_both }
import ../geometry/line { Point }
import ./layout { LeafSize }

pub fn put_in_order<I: Plain>(edit ids: [I], leaf_size: LeafSize, point_of: pure fn(I) -> Point) {
  if ids.size <= leaf_size { return }
  var places = ids.map(id => (point_of(id), id))
  halve(edit places, place => place.0)
  divide(edit places, leaf_size)
  for at, place in places { ids[at] = place.1 }
}

// allow(may-not-terminate): Each call gets half of its caller's sites, of which there are at least 2.
// A line must already part the first half of the sites from the rest.
fn divide<I: Plain>(edit places: [(Point, I)], leaf_size: LeafSize) {
  middle = places.size / 2
  if places.size - middle <= leaf_size { return }
  halve_both(edit places[..middle], edit places[middle..], place => place.0)
  divide(edit places[..middle], leaf_size)
  divide(edit places[middle..], leaf_size)
}
