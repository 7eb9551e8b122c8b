import ../geometry/line { Point, joining }

type Small = Int where -5 <= it <= 5

// If any line parts two sets, then one through a point of each does, once it's turned a little.
fn can_be_parted(first: [Point], second: [Point]) -> Bool {
  points = first + second
  points.any(from => points.any(to => {
    line = joining(from, to)
    first.all(p => line.side(p) is not :above)
      and second.all(q => line.side(q) is not :below)
      and first.all(p => second.all(q => line.side(p) != line.side(q) or (p < q) == (from < to)))
  }))
}

// Checks a group and all that's below it, and returns its sites.
fn checked_sites(group: Group<Int>, leaf_size: LeafSize) -> List<Site<Int>> {
  sites: List<Site<Int>> = match group.parts {
    :sites(own) => {
      expect own.size <= leaf_size
      own
    }
    :halves(first, second) => {
      (front, back) = (checked_sites(first, leaf_size), checked_sites(second, leaf_size))
      expect 0 <= back.size - front.size <= 1
      expect can_be_parted(first.hull.corners(), second.hull.corners())
      front + back
    }
  }

  expect group.count == sites.sum(site => site.count)
  expect group.total == sites.sum(site => site.total)
  expect group.hull.corners() == Hull.around(sites.map(site => site.point)).corners()
  sites
}

test "each group has its hull and total, and even halves that a line parts" (
  values: Map<(Small, Small), u8>,
) {
  if values.is_empty() { return }
  sites = values.map(((x, y), n) => Site { point: Point(x, y), count: n % 3 + 1, total: Int(n) })
  for leaf_size in [1, 3] {
    found = checked_sites(Group.new(sites, leaf_size, (a, b) => a + b), leaf_size)
    expect found.sorted_by(site => site.point) == sites.sorted_by(site => site.point)
  }
}
