// Walks the tree, opening only the groups that a border crosses.

import ../geometry/region { Region, placement }
import ../tree/walk { Work }
import ./group { Group, points_in }
import ../tree/sites { Site }
import ./site { item_points }

pub data Count { count: Int = 0, work: Work = Work {} }

// Adds the group's items that are in the region to `found`, and passes their totals to `accept`.
pub fn search<T: Owned + Copy>(group: Group<T>, region: Region, edit found: Count, accept: fn(T)) {
  claim found.count == old found.count + points_in(group.parts).count(point => region.has(point))

  // A group whose items are all inside isn't opened, nor is one whose items all miss a half-plane.
  claim if found.work.opened_groups != old found.work.opened_groups {
    points_in(group.parts).any(point => not region.has(point))
      and (not region.is_half_plane() or points_in(group.parts).any(point => region.has(point)))
  }

  match placement(group.hull, region) {
    :outside => found.work.rejected_groups += 1
    :inside => {
      found.work.accepted_groups += 1
      found.count += group.count
      accept(group.total)
    }
    :crossed(narrowed) => {
      found.work.opened_groups += 1
      match group.parts {
        :halves(first, second) => {
          first.hull.prefetch()
          second.hull.prefetch()
          search(first, narrowed, edit found, accept)
          search(second, narrowed, edit found, accept)
        }
        :sites(sites) => scan(sites, narrowed, edit found, accept)
      }
    }
  }
}

fn scan<T: Owned + Copy>(sites: [Site<T>], region: Region, edit found: Count, accept: fn(T)) {
  claim found.count == old found.count + item_points(sites).count(point => region.has(point))

  found.work.tested_points += sites.size
  for at, site in sites {
    invariant found.count
      == old found.count + item_points(sites[..at]).count(point => region.has(point))

    if not region.has(site.point) { continue }
    found.count += site.count
    accept(site.total)
  }
}
