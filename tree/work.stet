// What a query reports of its own cost, whichever walk it took.

import ./counts { add_counts }

// Each group that a query looks at is accepted whole, rejected whole or opened.
pub data Work {
  accepted_groups: Int = 0,
  rejected_groups: Int = 0,
  opened_groups: Int = 0,

  // The distinct points that were tested one by one, in the smallest groups that were opened.
  tested_points: Int = 0,
}

pub fn sum_of_work(a: Work, b: Work) -> Work {
  Work {
    accepted_groups: add_counts(a.accepted_groups, b.accepted_groups),
    rejected_groups: add_counts(a.rejected_groups, b.rejected_groups),
    opened_groups: add_counts(a.opened_groups, b.opened_groups),
    tested_points: add_counts(a.tested_points, b.tested_points),
  }
}
