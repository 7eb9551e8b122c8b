import ../plain/site { sites_of }

type Small = Int where -3 <= it <= 3

fn add(a: Int, b: Int) -> Int { a + b }

fn expect_same_as_plain<I: Id>(points: [Point]) {
  items = List.filled_by(points.size, i => Item { point: points[i], value: i })
  (sites, ids) = find_sites<Int, I>(items, Combiner { combine: add })
  found = ids.map(id => id.number()).map(at => Site {
    point: sites.point(at),
    count: sites.count(at),
    total: sites.total(at).value,
  })

  expect found.sorted_by(site => site.point) == sites_of(items, add)
  expect sites.largest_count() == found.map(site => site.count).max()
}

test "sites match the plain version's, with either kind of number" (
  first: Point,
  pairs: List<(Small, Small)>,
) {
  points = pairs.map(((x, y)) => Point(x, y)) + [first]
  expect_same_as_plain<u32>(points)
  expect_same_as_plain<Int>(points)
}

test "items are combined across chunks" {
  expect_same_as_plain<u32>(List.filled_by(70_000, i => Point(i % 61_000 / 9, i % 61_000 % 9)))
}
