// Says what work a query should report, given what it should do with each group.

import ../../slant { Index, Point, Work, tree_of }
import ../../tree/tree { Tree }
import ../../tree/work { sum_of_work }

// The points of a group and of those below it. A group that isn't divided has no halves.
pub data Nest { points: List<Point>, halves: List<Nest> }

pub fn groups_in<T: Owned + Copy>(index: Index<T>) -> Nest { nest_of(tree_of(index), 1) }

fn nest_of(tree: Tree, group: Int) -> Nest {
  if group >= tree.forks.size {
    size = tree.forks[group / 2].sites.sizes[group % 2]
    return Nest { points: List.filled_by(size, site => tree.point(group, site)), halves: [] }
  }

  (first, second) = (nest_of(tree, 2 * group), nest_of(tree, 2 * group + 1))
  if first.points.is_empty() { return second }
  Nest { points: first.points + second.points, halves: [first, second] }
}

// What a walk does with a group.
pub type Decision = accept | reject | open

pub fn model_work(nest: Nest, judge: fn([Point]) -> Decision) -> Work {
  match judge(nest.points) {
    :accept => Work { accepted_groups: 1 }
    :reject => Work { rejected_groups: 1 }
    :open => if nest.halves is [first, second] {
      both = sum_of_work(model_work(first, judge), model_work(second, judge))
      Work { ..both, opened_groups: both.opened_groups + 1 }
    } else {
      Work { opened_groups: 1, tested_points: nest.points.size }
    }
  }
}
