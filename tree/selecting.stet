// Walks the tree for a selection, opening only the groups that its shapes leave unsettled.

part proofs/selecting

import ../geometry/margins { margins_hold }
import ../geometry/selection { Action, Selection, moves_of, steps_of }
import ./catch { Catch, Share, group_weight, is_share, share_weight }
import ./counts { add_counts }
import ./extras { masked_sum }
import ./local_shape { Prepared }
import ./outlook { Outlook, inner_outlook_decides, outlook_stands_for_part }
import ./proofs/plan { Plan }
import ./region_judging { low_bits }
import ./tree { Extent, Tree }
import ./work { Work }

pub data Selected { found: Catch = Catch {}, work: Work = Work {} }

pub fn select(tree: Tree, selection: Selection) -> Selected {
  claim result.is_sound(tree.plan) and result.has_taken(Selected {}, tree.plan, selection, 1)
  claim not margins_hold() or result.work.opened_groups == 0 or selection.may_cut(tree.plan.points)

  // With `map` in place of this loop, the prover loses its proof of Query's claim.
  var steps = List<(Action, Prepared)>()
  for step in steps_of(selection) { steps.push((step.action, Prepared.of(step.shape))) }

  outlook = Outlook.new(steps, proof_only(moves_of(selection)), proof_only(tree.plan.around(1)))
  var selected = Selected {}
  selected.visit(tree, 1, outlook, proof_only(selection))
  selected
}

// allow(deep-input): Each call goes a level down, and a tree has at most 48 below its root.
fn Selected.visit(
  edit self,
  tree: Tree,
  group: Int,
  outer: Outlook,
  selection: ProofOnly<Selection>,
) {
  spec points = tree.plan.around(group)
  require 1 <= group < 2 * tree.forks.size
  proved require tree.plan.layout.size(group) > 0
  proved require @is_sound(tree.plan) and outer.stands_for(selection, points)

  claim @is_sound(tree.plan) and @has_taken(old self, tree.plan, selection, group)

  // A group is opened only if the shapes that don't cut it leave it unsettled.
  claim not margins_hold()
    or selection.may_cut(points)
    or (@work.opened_groups == old @work.opened_groups
      and @work.tested_points == old @work.tested_points)
  decreases 2 * tree.forks.size - group

  outlook = outer.within(tree, group)
  proof if margins_hold() { inner_outlook_decides(outlook, outer, selection, points) }
  if outlook.is_settled() {
    @settle(group, outlook.starts_full, tree.plan, selection)
    return
  }

  @work.opened_groups = add_counts(@work.opened_groups, 1)
  if tree.leaf_for(group) is some(leaf) {
    proof leaf_is_taken(tree.plan, group, leaf, selection)
    @scan(tree, leaf, outlook, selection)
    return
  }

  proof halves_are_taken(tree, group, outlook, selection)
  @visit(tree, 2 * group, outlook, selection)
  @visit(tree, 2 * group + 1, outlook, selection)
}

fn Selected.settle(
  edit self,
  group: Int,
  is_selected: Bool,
  plan: ProofOnly<Plan>,
  selection: ProofOnly<Selection>,
) {
  proved require @is_sound(plan)
    and 1 <= group < 2 << plan.layout.depth
    and plan.layout.size(group) > 0
  proved require not margins_hold()
    or every point in plan.points_in(group) { selection.holds(point) == is_selected }

  claim @is_sound(plan) and @has_taken(old self, plan, selection, group)
  claim @work.opened_groups == old @work.opened_groups
    and @work.tested_points == old @work.tested_points

  proof if margins_hold() { whole_group_is_taken(plan, selection, group, is_selected) }
  if is_selected {
    @found.groups.push(group)
    @work.accepted_groups = add_counts(@work.accepted_groups, 1)
  } else {
    @work.rejected_groups = add_counts(@work.rejected_groups, 1)
  }
}

fn Selected.scan(
  edit self,
  tree: Tree,
  group: Int,
  outlook: Outlook,
  selection: ProofOnly<Selection>,
) {
  spec points = tree.plan.points_in(group)
  proved require tree.has_leaf(group) and tree.plan.layout.size(group) > 0
  proved require @is_sound(tree.plan) and outlook.stands_for(selection, points)

  claim @is_sound(tree.plan) and @has_taken(old self, tree.plan, selection, group)

  Extent { leaf, start, size } = tree.extent_of(group)
  all = low_bits(size)
  sites = outlook.sites(tree, group, all)
  share = Share { leaf, start, sites, others: all & ~sites }
  prove is_share(share, tree.plan.layout)
  proof if margins_hold() { share_is_taken(tree.plan, selection, share) }
  @found.shares.push(share)
  @work.tested_points = add_counts(@work.tested_points, size)
}
