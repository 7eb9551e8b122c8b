// Walks the tree for a selection, opening only the groups that its shapes leave unsettled.

import ../geometry/selection { Selection, steps_of }
import ./catch { Catch, Share }
import ./counts { add_counts }
import ./judging { low_bits }
import ./outlook { Outlook, Prepared }
import ./tree { Tree }
import ./walk { Work }

pub data Selected { found: Catch = Catch {}, work: Work = Work {} }

pub fn select(tree: Tree, selection: Selection) -> Selected {
  steps = steps_of(selection).map(step => (step.action, Prepared.of(step.shape)))
  var selected = Selected {}
  selected.visit(tree, 1, Outlook.new(steps))
  selected
}

fn Selected.visit(edit self, tree: Tree, group: Int, outer: Outlook) {
  outlook = outer.within(tree, group)
  if outlook.is_settled() {
    @settle(group, outlook.starts_full)
    return
  }

  @work.opened_groups = add_counts(@work.opened_groups, 1)
  if group >= tree.forks.size {
    @scan(tree, group, outlook)
  } else if 2 * group >= tree.forks.size and tree.forks[group].sites.sizes[0] == 0 {
    // This leaf came a level early, and is stored as its own second half.
    @scan(tree, 2 * group + 1, outlook)
  } else {
    @visit(tree, 2 * group, outlook)
    @visit(tree, 2 * group + 1, outlook)
  }
}

fn Selected.settle(edit self, group: Int, is_selected: Bool) {
  if is_selected {
    @found.groups.push(group)
    @work.accepted_groups = add_counts(@work.accepted_groups, 1)
  } else {
    @work.rejected_groups = add_counts(@work.rejected_groups, 1)
  }
}

fn Selected.scan(edit self, tree: Tree, group: Int, outlook: Outlook) {
  span = tree.forks[group / 2].sites
  (leaf, start, size) = (group - tree.first_leaf, span.start_of(group % 2), span.sizes[group % 2])
  all = low_bits(size)
  sites = outlook.sites(tree, group, all)
  @found.shares.push(Share { leaf, start, sites, others: all & ~sites })
  @work.tested_points = add_counts(@work.tested_points, size)
}
