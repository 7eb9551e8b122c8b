test "leaves are the groups that are small enough, all at one depth" {
  expect Layout.new(4, 4) == Layout { depth: 0, bounds: [0, 0, 4] }
  expect Layout.new(11, 4) == Layout { depth: 2, bounds: [0, 2, 5, 8, 11] }

  // The first four aren't divided, so they follow an empty leaf.
  expect Layout.new(9, 4) == Layout { depth: 2, bounds: [0, 0, 4, 6, 9] }
}
