# slant

slant counts and totals the points of a scatter plot that lie in a slanted region. It's for tools in which someone draws around some points or drags a threshold, and expects a new total many times a second.

You build an index once, from points that each have a value. You can then ask it about half-planes, convex polygons, freehand lassos and selections that combine those, or have it find the line that takes the top k. It takes whole groups of points at once, so a half-plane on two million points takes about 10 µs. Coordinates may be any Int, and every answer is exact.

## Getting started

Run `stet add DIR local/slant` in your project, where DIR is this folder. This program then totals the items that are on or above a diagonal line:

```stet
import local/slant { Index, Item, Line, Point, Region }

fn add(a: Int, b: Int) -> Int { a + b }

fn main() {
  index = Index<Int>.new([
    Item { point: Point(1, 3), value: 10 },
    Item { point: Point(2, 2), value: 20 },
    Item { point: Point(5, 1), value: 40 },
  ], add)

  diagonal = Line.through(Point(0, 0), Point(1, 1))
  answer = index.total(Region.above(diagonal, :closed))
  Console.print("{answer.count} items, total {answer.total else 0}")
}
```

```text
2 items, total 30
```

A `:closed` border includes the points that lie on it, and an `:open` one leaves them out. The total is none if the region has no items.

Values needn't be numbers. You give the function that combines two of them, such as a sum, a maximum or a union, and its result mustn't depend on their order or grouping.

Your first `stet prove` or `stet release` takes a few minutes, since it proves the package's inner rules again for your type of value.

## Where to read more

- [REFERENCE.md](REFERENCE.md) has every call, shape and limit, with examples of polygons, lassos, selections and the top k.
- [COSTS.md](COSTS.md) says which groups a query opens, and how much time and memory it takes.
- [demo/main.stet](demo/main.stet) is a longer program, whose values are records.

## What's proved

These hold for any items and any query, in calls that return. Most are claims on the public calls, so your own proofs can use them, as [proved.stet](proved.stet) shows. They're checked here for Int values, and those that your claims use are checked again for your own type.

**These assume nothing:**

- The index keeps every item, and `size` is their number.
- A half-plane has just the points that its inequality allows. `Line.through` gives the line through its two points, and `line.side` is exact.
- A polygon that's accepted is convex and has some area. It has the points inside it, and those on a border only if that border is closed. The corners of `hull_of` are among your points, and no point is beyond them.
- A lasso is refused just if all of its path lies on one line. It has the points on its path just if it's closed, and any other point just if the path's laps around it don't cancel.
- Adding a shape to a selection takes in just that shape's points, cutting one leaves out just those, and keeping one leaves out just the others.
- The top k's cutoff is the k-th highest score, or the lowest if there are fewer than k items, and its region has just the points that score at least that. It's refused just when there's nothing to take or the cutoff is too large, and it says which.
- The search for the cutoff never opens a group that's wholly inside or wholly outside that region, unless ties take the count over k. It may then open one that has items both at the cutoff and above it.
- With Int values, no index is out of range and no arithmetic overflows in the package's own code, apart from the checks that are listed below. `stet add` doesn't run that proof, so it still lists many unproved guards.

**The rest assume that the float margins hold.** A query estimates in floats, and uses exact arithmetic for whatever is within a margin of error. That those margins are wide enough is only tested, since the prover can't follow the roundings. A slip there could make counts wrong while every proof still passed. Claims call the assumption `margins_hold()`, and [geometry/margins.stet](geometry/margins.stet) spells out its two parts. One is that floats put a point on the right side of a line. The other is that they're right about whether an edge meets a hull, which takes in the geometry of that test as well as its rounding.

- Every count is of exactly the items that the region, the lasso or the selection has, each once. A split counts each item once, on its own side.
- A total is what your function gives for the values of just those items, each once, in some order and grouping. It's none only if there are no such items. If you add Ints, it's their sum.
- A group is never opened if its items are all inside a region, all outside a half-plane, or all below, on or above a split's line.
- A lasso never opens a group whose hull its path misses.
- A selection never opens a group if its answer there follows from these shapes alone: lassos whose paths miss the group's hull, regions that have all of its items, and half-planes that have none.

For lassos and selections, what's proved is that `work` doesn't count such a group as opened. Your own proofs can use the rules on opening groups only for the index as a whole, and can't use the top k's at all.

## What's checked at run time

Each of these checks panics if it fails. No input is known to make one fail, but that isn't proved.

- Building and queries check that counts of items and of laps fit in an Int, as do a few other steps that add or subtract 1. A query has no other check.
- Building checks that it uses no item twice as it combines those that share a point. The proofs of counts and totals rely on that.
- Building also checks its own bookkeeping as it hashes and halves the points. `stet check -v guards/main.stet` lists those checks.

Your own function may panic too, as adding does if a total overflows. The standard library's code isn't covered, nor is running out of memory or stack.

## What's only tested

- The float margins hold. They're tested at their very edge, and whole queries are compared with a scan at every scale.
- A convex polygon is accepted unless a side is only partly open, and so is `hull_of` for points that aren't all on one line. One that's refused gets the right reason.
- A group that's wholly outside a polygon is never opened. Nor is one that's wholly inside or outside a lasso whose path grazes it, if the path never crosses, touches or retraces itself. The same goes for those shapes in a selection.
- `work` is exactly the work that was done. It's compared with independent models, though for lassos on large layouts it's compared with the package's own exact tests. Where ties take the top k over k, the search's part is only checked against an upper bound.
- Groups are balanced and parted by lines, items that share a point stay together, and hostile layouts keep to the bound in COSTS.md. Counts and totals don't depend on any of that.
- No item's value is gone over more than 3 log₂ n times in a build, or 6 log₂ n times in a build and a query together.
- Lassos, selections, the top k and unions keep to their time limits on a million items. On two million, a region's answers and `work` are those of a simple version of the index.
- Calls end, and pass the checks above. The code for over 2^31 items is proved like the rest, but it has only been run on small inputs.
- A web page can keep any of the package's types in a variable, and programs that use the package can be released with claims of their own.
- Every example here and in REFERENCE.md prints what's shown below it.
