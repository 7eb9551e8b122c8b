// What a selection comes to within one group: the steps whose shapes are undecided there, and that
// can still change what's selected.

import ../geometry/lasso { Lasso }
import ../geometry/selection { Action, Shape }
import ../geometry/trail { Trail }
import ./judging { judge_group, judge_sites }
import ./query { Query }
import ./tracing { follow, sites_within }
import ./tree { Tree }

// A shape that's ready for a walk.
pub type Prepared = lasso(read Lasso) | region(Query)

pub fn Prepared.of(shape: Shape) -> Prepared {
  match shape {
    :lasso(lasso) => :lasso(lasso)
    :region(region) => :region(Query.new(region, false))
  }
}

// The part of a shape's border that may reach a group.
type Trace = lasso(Trail) | region(read Query, List<Int>)

type Finding = whole(Bool) | undecided(Trace)

fn Trace.of(shape: Prepared) -> Trace {
  match shape {
    :lasso(lasso) => :lasso(Trail.new(lasso, proof_only([])))
    :region(query) => :region(query, List.filled_by(query.lines.size, edge => edge))
  }
}

fn Trace.judge(self, tree: Tree, group: Int) -> Finding {
  match self {
    :lasso(trail) => {
      (inner, verdict) = follow(trail, tree, group)
      if verdict is some(is_inside) { :whole(is_inside) } else { :undecided(:lasso(inner)) }
    }
    :region(query, edges) => match judge_group(tree, query, group, edges) {
      :whole(side) => :whole(side is :above)
      :crossed(kept) => :undecided(:region(query, kept))
    }
  }
}

simd fn Trace.sites(self, tree: Tree, group: Int, all: u64) -> u64 {
  match self {
    :lasso(trail) => sites_within(trail, tree, group, all)
    :region(query, edges) => judge_sites(tree, query, group, edges, all).0
  }
}

data Pending { action: Action, trace: Trace }

// The steps start from all of the group or from none of it. If there are none, that settles it.
pub type Outlook { pub readonly starts_full: Bool = false, steps: List<Pending> = [] }

pub fn Outlook.new(steps: [(Action, Prepared)]) -> Outlook {
  Outlook { steps: steps.map(((action, shape)) => Pending { action, trace: Trace.of(shape) }) }
}

pub fn Outlook.is_settled(self) -> Bool { @steps.is_empty() }

// The outlook for one of its group's halves.
pub fn Outlook.within(self, tree: Tree, group: Int) -> Outlook {
  var inner = Outlook { starts_full: @starts_full }
  for Pending { action, trace } in @steps {
    // Nothing can be added to all of a group, or taken from none of it.
    if inner.is_settled() and inner.starts_full == (action is :add) { continue }

    match trace.judge(tree, group) {
      :undecided(rest) => inner.steps.push(Pending { action, trace: rest })
      :whole(is_inside) => {
        // The step either changes nothing, or overrules all those before it.
        is_selected = action.selects(false, is_inside)
        if is_selected == action.selects(true, is_inside) {
          inner = Outlook { starts_full: is_selected }
        }
      }
    }
  }

  inner
}

// Returns a bit for each of a leaf's sites that's selected.
pub fn Outlook.sites(self, tree: Tree, group: Int, all: u64) -> u64 {
  var selected = if @starts_full { all } else { 0 }
  for Pending { action, trace } in @steps {
    within = trace.sites(tree, group, all)
    selected = match action {
      :add => selected | within
      :cut => selected & ~within
      :keep => selected & within
    }
  }

  selected
}
