// Combines the items that share a point, since no line can part them.

import ../geometry/line { Point }
import ../tree/sites { Item, Site }

pub fn sites_of<T: Owned + Copy>(
  take items: List<Item<T>>,
  combine: fn(take T, T) -> T,
) -> List<Site<T>> {
  claim is_permutation(item_points(result), (old items).map(item => item.point))

  items.sort_by(item => item.point)
  var sites = List<Site<T>>()
  for at, item in items {
    invariant item_points(sites) == items[..at].map(each => each.point)

    if sites.last()?.point == item.point and sites.pop() is some(site) {
      total = combine(site.total, item.value)
      sites.push(Site { point: item.point, count: site.count + 1, total })
    } else {
      sites.push(Site { point: item.point, count: 1, total: item.value })
    }
  }

  sites
}

// The sites' points, each repeated once for every item that's there.
pub spec fn item_points<T: Owned + Copy>(sites: [Site<T>]) -> [Point] {
  sites.flat_map(site => copies(site.point, site.count))
}

pub spec fn copies(point: Point, count: Int) -> [Point] {
  claim result.size == max(count, 0)
  claim every each in result { each == point }

  if count <= 0 { [] } else { copies(point, count - 1) + [point] }
}

pub proof fn order_is_ignored<T: Owned + Copy>(a: [Site<T>], b: [Site<T>]) {
  require is_permutation(a, b)

  claim is_permutation(item_points(a), item_points(b))

  // How often a point appears is a sum over the sites, which their order can't change.
  prove every point: Point {
    item_points(a).count_of(point) == item_points(b).count_of(point)
  } by {
    copies_add_up(a, point)
    copies_add_up(b, point)
  }
}

proof fn copies_add_up<T: Owned + Copy>(sites: [Site<T>], point: Point) {
  claim item_points(sites).count_of(point)
    == sites.sum(site => copies(site.point, site.count).count_of(point))
}

pub proof fn has_same_points<T: Owned + Copy>(sites: [Site<T>]) {
  claim every point: Point {
    item_points(sites).has(point) == sites.map(site => site.point).has(point)
  }

  if sites.last() is some(last) { has_same_points(sites[..sites.size - 1]) }
}
