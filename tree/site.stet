// Combines the items that share a point, since no line can part them.

import ../geometry/line { Point }

pub data Item<T: Owned + Copy> { point: Point, value: T }

// All the items at one point.
pub data Site<T: Owned + Copy> { point: Point, count: Int, total: T }

pub fn sites_of<T: Owned + Copy>(
  take items: List<Item<T>>,
  combine: fn(take T, T) -> T,
) -> List<Site<T>> {
  items.sort_by(item => item.point)
  var sites = List<Site<T>>()
  for item in items {
    if sites.last()?.point == item.point and sites.pop() is some(site) {
      total = combine(site.total, item.value)
      sites.push(Site { point: item.point, count: site.count + 1, total })
    } else {
      sites.push(Site { point: item.point, count: 1, total: item.value })
    }
  }

  sites
}
