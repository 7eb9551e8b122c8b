fn shape_of(layout: Layout) -> (Int, List<Int>) { (layout.depth, layout.bounds) }

test "leaves are the groups that are small enough, all at one depth" {
  expect shape_of(Layout.new(4, 4)) == (0, [0, 0, 4])
  expect shape_of(Layout.new(11, 4)) == (2, [0, 2, 5, 8, 11])

  // The first four aren't divided, so they follow an empty leaf.
  expect shape_of(Layout.new(9, 4)) == (2, [0, 0, 4, 6, 9])
}
