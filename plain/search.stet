// Walks the tree, opening only the groups that a border crosses.

import ../geometry/line { Point }
import ../geometry/placement { all_allow, placement }
import ../geometry/region { Region, edges_of }
import ../tree/sites { Site }
import ../tree/work { Work }
import ./group { Group, points_in }
import ./site { item_points }

pub data Count { count: Int = 0, work: Work = Work {} }

// Adds the group's items that are in the region to `found`, and passes their totals to `accept`.
pub fn search<T: Owned + Copy>(group: Group<T>, region: Region, edit found: Count, accept: fn(T)) {
  claim found.count == old found.count + points_in(group.parts).count(point => region.has(point))

  // A group whose items are all inside isn't opened, nor is one whose items all miss a half-plane.
  claim if found.work.opened_groups != old found.work.opened_groups {
    points_in(group.parts).any(point => not region.has(point))
      and (not region.is_half_plane() or points_in(group.parts).any(point => region.has(point)))
  }

  edges = List.filled_by(edges_of(region).size, edge => edge)
  prove every point: Point { all_allow(region, edges, point) == region.has(point) } by {
    prove every edge in 0..edges.size { edges[edge] == edge }
  }

  match placement(group.hull, region, edges) {
    :whole(:below | :on) => found.work.rejected_groups += 1
    :whole(:above) => {
      found.work.accepted_groups += 1
      found.count += group.count
      accept(group.total)
    }
    :crossed(_) => {
      found.work.opened_groups += 1
      match group.parts {
        :halves(first, second) => {
          first.hull.prefetch()
          second.hull.prefetch()
          search(first, region, edit found, accept)
          search(second, region, edit found, accept)
        }
        :sites(sites) => scan(sites, region, edit found, accept)
      }
    }
  }
}

fn scan<T: Owned + Copy>(sites: [Site<T>], region: Region, edit found: Count, accept: fn(T)) {
  claim found.count == old found.count + item_points(sites).count(point => region.has(point))

  found.work.tested_points += sites.size
  for at, site in sites {
    invariant found.count
      == old found.count + item_points(sites[..at]).count(point => region.has(point))

    if not region.has(site.point) { continue }
    found.count += site.count
    accept(site.total)
  }
}
