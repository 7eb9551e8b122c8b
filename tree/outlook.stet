// What a selection comes to within one group: the steps whose shapes are undecided there, and that
// can still change what's selected.

part proofs/outlook

import ../geometry/line { Point }
import ../geometry/margins { margins_hold }
import ../geometry/selection {
  Action, Selection, Shape, may_give, may_lead, may_say, moves_of, selects,
}
import ./local_shape { Prepared, LocalShape, shape_stands_for_part }
import ./tree { Tree }

data Pending { action: Action, local: LocalShape }

// The steps start from all of the group or from none of it. If there are none, that settles it.
pub type Outlook { pub readonly starts_full: Bool = false, steps: List<Pending> = [] }

pub fn Outlook.new(
  steps: [(Action, Prepared)],
  moves: ProofOnly<List<(Action, Shape)>>,
  points: ProofOnly<List<Point>>,
) -> Outlook {
  proved require steps.size == moves.size and every at in 0..steps.size {
    steps[at].0 == moves[at].0 and steps[at].1.is_for(moves[at].1)
  }

  claim result.is_sound(points)
    and is_reduced(result.starts_full, result.moves(), false, moves, points)

  Outlook {
    steps: steps.map(((action, shape)) => Pending { action, local: LocalShape.of(shape, points) }),
  }
}

pub fn Outlook.is_settled(self) -> Bool {
  claim result == (@moves().size == 0)

  @steps.is_empty()
}

// The outlook for one of its group's halves.
pub fn Outlook.within(self, tree: Tree, group: Int) -> Outlook {
  spec points = tree.plan.around(group)
  proved require tree.has_group(group) and tree.plan.layout.size(group) > 0 and @is_sound(points)

  claim result.is_sound(points)
  claim not margins_hold()
    or is_reduced(result.starts_full, result.moves(), @starts_full, @moves(), points)
  claim not margins_hold() or is_tight(result.starts_full, result.moves(), points)

  var inner = Outlook { starts_full: @starts_full }
  for at, Pending { action, local } in @steps {
    invariant inner.is_sound(points)
    invariant not margins_hold()
      or is_reduced(inner.starts_full, inner.moves(), @starts_full, @moves()[..at], points)
    invariant not margins_hold() or is_tight(inner.starts_full, inner.moves(), points)

    prove identical(@moves()[..at + 1], @moves()[..at] + [(action, local.shape())])
    proof if margins_hold() {
      one_more_step(
        inner.starts_full,
        inner.moves(),
        @starts_full,
        @moves()[..at],
        action,
        local.shape(),
        points,
      )
      tight_after_step(inner.starts_full, inner.moves(), action, local.shape(), points)
    }

    // Nothing can be added to all of a group, or taken from none of it.
    if inner.is_settled() and inner.starts_full == (action is :add) { continue }

    match local.judge(tree, group) {
      :crossed(rest) => {
        spec before = inner.moves()
        inner.steps.push(Pending { action, local: rest })
        prove identical(inner.moves(), before + [(action, local.shape())])
      }
      :whole(side) => {
        is_inside = side is :above

        // The step either changes nothing, or overrules all those before it.
        is_selected = action.selects(false, is_inside)
        if is_selected == action.selects(true, is_inside) {
          inner = Outlook { starts_full: is_selected }
        }
      }
    }
  }

  inner
}

// Returns a bit for each of a leaf's sites that's selected.
pub fn Outlook.sites(self, tree: Tree, group: Int, all: u64) -> u64 {
  spec points = tree.plan.points_in(group)
  proved require tree.has_leaf(group) and @is_sound(points)
  proved require every k in 0..64 { has_bit(all, k) == (k < points.size) }

  claim every k in 0..64 { has_bit(all, k) or not has_bit(result, k) }
  claim not margins_hold() or every k in 0..64 {
    k >= points.size or has_bit(result, k) == selects(@starts_full, @moves(), points[k])
  }

  var selected = if @starts_full { all } else { 0 }
  for at, Pending { action, local } in @steps {
    invariant not margins_hold() or every k in 0..64 {
      k >= points.size or has_bit(selected, k) == selects(@starts_full, @moves()[..at], points[k])
    }

    within = local.sites(tree, group, all)
    selected = match action {
      :add => selected | within
      :cut => selected & ~within
      :keep => selected & within
    }
  }

  selected
}
