// Compares this walk with a model and with the plain search, on the same small groups. The plain
// search has to match the model too, since other tests rely on it.

import random

import ../geometry/half_plane { Border }
import ../geometry/hull { Hull }
import ../geometry/line { Line, Point }
import ../geometry/region { Region }
import ../plain/group { Group }
import ../plain/search { Count, search }
import ../plain/site { sites_of }
import ../plain/split { BySide, share_out }
import ../tests/support/indexes { add }
import ../tests/support/small_grid { random_points }
import ../tests/support/small_model { Bound, has_solution, hull_bounds, left_of }
import ../tests/support/work_model { Nest, model_work }
import ./sites { Item, Site, find_sites }
import ./sum { Combiner }

fn sites_in(group: Group<Int>) -> List<Site<Int>> {
  match group.parts {
    :sites(sites) => sites
    :halves(first, second) => sites_in(first) + sites_in(second)
  }
}

fn nest_of(group: Group<Int>) -> Nest {
  points = sites_in(group).map(site => site.point)
  match group.parts {
    :sites(_) => Nest { points, halves: [] }
    :halves(first, second) => Nest { points, halves: [nest_of(first), nest_of(second)] }
  }
}

// What the fast walk finds in a tree of the same groups.
fn walked(group: Group<Int>, region: Region, is_split: Bool) -> Count {
  sites = sites_in(group)
  items = sites.flat_map(site => List.filled(site.count, Item { point: site.point, value: 0 }))
  (found_sites, ids) = find_sites<Int, Int>(items, Combiner { combine: add })
  var in_order =
    ids.sorted_by(id => sites.find_where(site => site.point == found_sites.point(id)) else 0)
  tree = Tree.new(Layout.new(sites.size, 2), found_sites, edit in_order)
  query = if is_split { Query.for_split(region) } else { Query.for_region(region) }
  var walk = Walk.new(tree, query)
  walk.finish(tree, query)
  Count { count: walk.above.count(tree), work: walk.work() }
}

fn expect_matches_model(group: Group<Int>, region: Region, bounds: [Bound]) {
  var found = Count {}, total = 0
  search(group, region, edit found, part => total += part)
  inside = sites_in(group).filter(site => bounds.all(bound => bound.allows(site.point)))
  expect found.count == inside.sum(site => site.count) and total == inside.sum(site => site.total)

  work = model_work(nest_of(group), points => {
    if points.all(point => bounds.all(bound => bound.allows(point))) { return :accept }
    if has_solution(hull_bounds(points) + bounds) { :open } else { :reject }
  })

  expect found.work == work
  expect walked(group, region, false) == found
}

fn expect_polygon_matches_model(group: Group<Int>, corners: [(Point, Border)]) {
  bounds = List.filled_by(corners.size, i => {
    side = left_of(corners[i].0, corners[(i + 1) % corners.size].0)
    Bound { ..side, is_strict: corners[i].1 is :open }
  })

  expect_matches_model(group, Region.polygon_with_borders(corners), bounds)
}

fn group_of(points: [Point]) -> Group<Int> {
  items = List.filled_by(points.size, i => Item { point: points[i], value: 1 << i })
  Group.new(sites_of(items, (a, b) => a + b), 2, (a, b) => a + b)
}

test "a polygon opens just the groups that its border crosses" (seed: Int) {
  var rng = random.new(seed)
  for reach in [2, 4, 12] {
    group = group_of(random_points(edit rng, 24, reach))
    corners = Hull.around(random_points(edit rng, 3 + rng.below(8), 1 + rng.below(reach))).corners()
    if corners.size < 3 { continue }
    expect_polygon_matches_model(group, corners.map(corner => (corner, Border.all[rng.below(2)])))
  }
}

test "every small hull beside a sharp or a blunt corner is opened just if it reaches in" {
  around = List.filled_by(16, i => Point(i % 4 - 2, i / 4 - 2))
  last = each(Point(6, 6), Point(-6, 3))
  (leaving, arriving) = (each(Border.all), each(Border.all))
  triangle = [(Point(0, 0), leaving), (Point(6, 0), Border.closed), (last, arriving)]
  for i in 0..around.size {
    for j in 0..i {
      for k in 0..=j {
        expect_polygon_matches_model(group_of([around[i], around[j], around[k]]), triangle)
      }
    }
  }
}

test "a half-plane or a split opens just the groups that its line crosses" (seed: Int) {
  var rng = random.new(seed)
  group = group_of(random_points(edit rng, 24, 4))
  (a, b, c) = (rng.between(-3, 3), rng.between(-3, 3), rng.between(-9, 9))
  for border in Border.all {
    bound = Bound { a, b, c, is_strict: border is :open }
    expect_matches_model(group, Region.above(Line { a, b, c }, border), [bound])
  }

  var counts = BySide<Int> { below: 0, on: 0, above: 0 }, work = Work {}
  share_out(group, Line { a, b, c }, edit counts, edit work, (_, _) => {})
  expected = model_work(nest_of(group), points => {
    signs = points.map(point => (a * point.x + b * point.y - c).sign())
    if signs.min() == signs.max() { :accept } else { :open }
  })

  expect work == expected
  expect walked(group, Region.above(Line { a, b, c }, :open), true)
    == Count { count: counts.above, work }
}
