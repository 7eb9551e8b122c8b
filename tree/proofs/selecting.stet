// Why a walk takes just the selected sites, each once.

part of selecting

// A weight for each site.
pub spec data Weights { each: [Int] }

// The weight of each site that's selected, and 0 for the others.
pub spec fn selection_weights(plan: Plan, selection: Selection, weights: Weights) -> [Int] {
  opaque

  claim result.size == plan.layout.site_count
  claim every site in 0..result.size {
    result[site]
      == if selection.holds(plan.points[site]) { weights.each.get(site) else 0 } else { 0 }
  }

  range_list(0, plan.layout.site_count)
    .map(site => if selection.holds(plan.points[site]) { weights.each.get(site) else 0 } else { 0 })
}

// What a full scan of a group would find.
pub spec fn selection_scan(plan: Plan, selection: Selection, weights: Weights, group: Int) -> Int {
  opaque

  selection_weights(plan, selection, weights)[plan.layout.start(group)..plan.layout.end(group)]
    .sum()
}

pub spec fn Selected.is_sound(self, plan: Plan) -> Bool {
  @found.fits(plan.layout) and @found.has_no_empty_group(plan.layout)
}

// Whether it has what it had before, and what's selected in one more group.
pub spec fn Selected.has_taken(
  self,
  before: Selected,
  plan: Plan,
  selection: Selection,
  group: Int,
) -> Bool {
  every weights: Weights {
    if margins_hold() and weights.each.size == plan.layout.site_count {
      @found.weight(plan.layout, weights.each)
        == before.found.weight(plan.layout, weights.each)
          + selection_scan(plan, selection, weights, group)
    }
  }
}

proof fn leaf_is_taken(plan: Plan, group: Int, leaf: Int, selection: Selection) {
  require plan.layout.start(leaf) == plan.layout.start(group),
    plan.layout.end(leaf) == plan.layout.end(group)

  claim every weights: Weights {
    selection_scan(plan, selection, weights, leaf)
      == selection_scan(plan, selection, weights, group)
  }
}

proof fn halves_are_taken(tree: Tree, group: Int, outlook: Outlook, selection: Selection) {
  spec plan = tree.plan

  require 1 <= group < tree.forks.size, outlook.stands_for(selection, plan.around(group))

  spec (first, second) = (2 * group, 2 * group + 1)
  claim outlook.stands_for(selection, plan.around(first))
    and outlook.stands_for(selection, plan.around(second))
  claim every weights: Weights {
    selection_scan(plan, selection, weights, group)
      == selection_scan(plan, selection, weights, first)
        + selection_scan(plan, selection, weights, second)
  }

  outlook_stands_for_part(outlook, selection, plan.around(group), plan.around(first))
  outlook_stands_for_part(outlook, selection, plan.around(group), plan.around(second))
}

proof fn whole_group_is_taken(plan: Plan, selection: Selection, group: Int, is_selected: Bool) {
  require every point in plan.points_in(group) { selection.holds(point) == is_selected }

  claim every weights: Weights {
    if weights.each.size == plan.layout.site_count {
      selection_scan(plan, selection, weights, group)
        == if is_selected { group_weight(plan.layout, weights.each, group) } else { 0 }
    }
  } by {
    unfold selection_scan(plan, selection, weights, group)
    unfold group_weight(plan.layout, weights.each, group)
  }
}

proof fn share_is_taken(plan: Plan, selection: Selection, share: Share) {
  spec group = plan.layout.first_leaf() + share.leaf
  spec points = plan.points_in(group)

  require every k in 0..points.size { has_bit(share.sites, k) == selection.holds(points[k]) }

  claim every weights: Weights {
    if weights.each.size == plan.layout.site_count {
      selection_scan(plan, selection, weights, group)
        == share_weight(plan.layout, weights.each, share)
    }
  } by {
    (start, end) = (plan.layout.start(group), plan.layout.end(group))
    masked_sum(
      share.sites,
      weights.each[start..end],
      selection_weights(plan, selection, weights)[start..end],
    )
  }
}
