// What the tests in tests/ need of an index that its callers can't see.

import ./tree/tree { Tree }

// Small leaves make a deep tree of few points.
pub fn index_with_leaves<T: Owned + Copy>(
  items: [Item<T>],
  take combine: fn(take T, T) -> T,
  leaf_size: LeafSize,
  narrow_limit: Size = most_narrow_items,
) -> Index<T> {
  Index<T>.with_leaf_size(items, combine, leaf_size, narrow_limit)
}

pub fn tree_of<T: Owned + Copy>(index: Index<T>) -> read Tree {
  index.groups?.tree else panic("it has items")
}
