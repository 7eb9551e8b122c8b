test "items at one point make one site, wherever they are in the list" {
  (here, there) = (Point(1, 2), Point(1, 1))
  items = [(here, 1), (there, 10), (here, 100)].map(((point, value)) => Item { point, value })
  expect sites_of(items, (a, b) => a + b)
    == [Site { point: there, count: 1, total: 10 }, Site { point: here, count: 2, total: 101 }]
}
