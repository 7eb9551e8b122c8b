// A region or a split, in the forms that a walk needs: floats for estimates, and exact tests for
// what those leave undecided.

import ../geometry/frame { FloatLine }
import ../geometry/hull { Hull }
import ../geometry/line { Point, Side }
import ../geometry/placement { placement }
import ../geometry/region { Region, edges_of }

// A region's inside counts as `:above`, and its outside as `:below`. Only a split has an `:on`.
pub type Query {
  region: read Region,
  pub readonly is_split: Bool,
  pub readonly lines: List<FloatLine>,

  // A polygon's edge i runs from corner i to corner i + 1, so the first is repeated at the end.
  pub readonly corners: List<(F64, F64)>,
}

pub fn Query.new(region: Region, is_split: Bool) -> Query {
  edges = edges_of(region)
  var corners = edges.filter_map(edge => edge.end.map(end => (F64(end.x), F64(end.y))))
  if corners.last() is some(last) { corners.insert(0, last) }
  Query { region, is_split, lines: edges.map(edge => FloatLine.of(edge.plane.line)), corners }
}

pub fn Query.side(self, edge: Int, point: Point) -> Side {
  plane = edges_of(@region)[edge].plane
  if @is_split { plane.line.side(point) } else if plane.has(point) { :above } else { :below }
}

// A hull is on one side, or else some edges cross it.
pub type Verdict = whole(Side) | crossed(List<Int>)

// Judges a hull that's inside all edges but these.
pub fn Query.judge(self, hull: Hull, edges: [Int]) -> Verdict {
  all = edges_of(@region)
  if edges is [edge] {
    line = all[edge].plane.line
    side = @side(edge, hull.lowest(line))
    return if @side(edge, hull.highest(line)) == side { :whole(side) } else { :crossed([edge]) }
  }

  match placement(hull, @region, edges) {
    :inside => :whole(:above)
    :outside => :whole(:below)
    :crossed(crossing) => :crossed(crossing)
  }
}
