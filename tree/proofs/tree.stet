// What a tree's lists say about its plan.

part of tree

// Whether a fork has the counts and the hulls of a group's halves.
spec fn is_fork(plan: Plan, number: Int, fork: Fork, exact: Box<Exact>?) -> Bool {
  opaque

  fork.counts[0] == plan.counts_in(2 * number).sum()
    and fork.counts[1] == plan.counts_in(2 * number + 1).sum()
    and fork.outlines(exact, 0, plan.around(2 * number))
    and fork.outlines(exact, 1, plan.around(2 * number + 1))
}

spec fn are_forks(plan: Plan, forks: [Fork], exact: [Box<Exact>?], first: Int) -> Bool {
  exact.size == forks.size
    and every at in 0..forks.size { is_fork(plan, first + at, forks[at], exact[at]) }
}

spec fn is_leaf(
  plan: Plan,
  group: Int,
  fork: Fork,
  exact: Box<Exact>?,
  leaf: Leaf,
  extras: [u64],
) -> Bool {
  (points, half) = (plan.points_in(group), group.floor_mod(2))
  skipped = half * fork.sites.sizes[0]
  fork.sites.start + skipped == plan.layout.start(group)
    and fork.sites.sizes[half] == points.size
    and points.size <= most_leaf_size
    and are_extras(extras, plan.counts_in(group))
    and (every site in 0..points.size { stands_for(fork.frame, leaf.cells[site], points[site]) })
    and (fork.frame.is_exact()
      or (exact is some(kept)
        and every site in 0..points.size { kept.points.get(skipped + site) == points[site] }))
}

spec fn is_pair(
  plan: Plan,
  pair: Int,
  fork: Fork,
  exact: Box<Exact>?,
  first: Leaf,
  second: Leaf,
  extras: [u64],
) -> Bool {
  opaque

  group = plan.layout.first_leaf() + 2 * pair
  is_leaf(plan, group, fork, exact, first, extras[..extras.size / 2])
    and is_leaf(plan, group + 1, fork, exact, second, extras[extras.size / 2..])
}

spec fn are_leaves(
  plan: Plan,
  forks: [Fork],
  exact: [Box<Exact>?],
  leaves: [Leaf],
  extras: [u64],
  digits: Digits,
) -> Bool {
  opaque

  exact.size == forks.size
    and leaves.size == 2 * forks.size
    and extras.size == leaves.size * digits
    and every pair in 0..forks.size {
      is_pair(
        plan,
        pair,
        forks[pair],
        exact[pair],
        leaves[2 * pair],
        leaves[2 * pair + 1],
        extras[pair * (2 * digits)..pair * (2 * digits) + 2 * digits],
      )
    }
}

proof fn pair_bounds(plan: Plan, pair: Int) {
  spec (layout, group) = (plan.layout, plan.layout.first_leaf() + 2 * pair)

  require 0 <= pair < layout.pair_count()

  claim group % 2 == 0
  claim layout.start(group) == layout.bounds[2 * pair]
    and layout.end(group) == layout.bounds[2 * pair + 1]
  claim layout.start(group + 1) == layout.bounds[2 * pair + 1]
    and layout.end(group + 1) == layout.bounds[2 * pair + 2]
  claim layout.size(group) <= most_leaf_size and 0 < layout.size(group + 1) <= most_leaf_size
  claim layout.size(group) > 0 or plan.around(group) == plan.points_in(group + 1)
}

proof fn both_span(
  first: [Point],
  first_points: [Point],
  second: [Point],
  second_points: [Point],
  all: [Point],
) {
  require spans(first, first_points), spans(second, second_points)
  require every point: Point {
    all.has(point) == (first_points.has(point) or second_points.has(point))
  }

  claim spans(first + second, all)
}

pub proof fn group_is_described(tree: Tree, group: Int) {
  require tree.has_group(group)

  spec fork = tree.forks[group / 2]
  claim fork.counts[group % 2] == tree.plan.counts_in(group).sum()
  claim fork.outlines(tree.exact[group / 2], group % 2, tree.plan.around(group))
}

proof fn leaf_is_described(tree: Tree, group: Int) {
  require tree.has_leaf(group)

  spec (leaf, digits) = (group - tree.first_leaf, tree.digits)
  claim is_leaf(
    tree.plan,
    group,
    tree.forks[group / 2],
    tree.exact[group / 2],
    tree.leaves[leaf],
    tree.extras[leaf * digits..leaf * digits + digits],
  )
}
