# slant

A frozen index that counts or combines the points inside slanted half-planes, triangles, convex polygons, freehand lassos, and selections that are built from those in steps. It's for picking points and trying thresholds on scatter plots, and it can find the threshold that takes the top k.

The points are divided by lines into balanced groups, each stored with its convex hull and its total. A query accepts or rejects whole groups, and opens only those that its border crosses. Coordinates may be any Int, and every answer is exact.

## Using it

Add this folder to your project with `stet add DIR local/slant`. Your first `stet prove` or `stet release` takes a few minutes, since it proves the library's inner rules again for your type of value.

```stet
import local/slant { Index, Item, Lasso, Line, Point, Region, Selection }

fn add(a: Int, b: Int) -> Int { a + b }

fn main() {
  index = Index<Int>.new([
    Item { point: Point(1, 3), value: 10 },
    Item { point: Point(2, 2), value: 20 },
    Item { point: Point(5, 1), value: 40 },
  ], add)

  diagonal = Line.through(Point(0, 0), Point(1, 1))
  answer = index.total(Region.above(diagonal, :closed))
  Console.print("{answer.count} items, total {answer.total else 0}")  // 2 items, total 30

  sides = index.split(diagonal)
  Console.print("{sides.below.count} {sides.on.count} {sides.above.count}")  // 1 1 1

  triangle = Region.triangle(Point(0, 0), Point(6, 0), Point(0, 6), :open)
  Console.print("{index.count(triangle).count}")  // 2, since (5, 1) is on an open border

  // This lasso has a dent that leaves out (2, 2).
  path = [Point(0, 0), Point(6, 0), Point(6, 2), Point(1, 1), Point(2, 4), Point(0, 4)]
  lasso = Lasso.new(path, :closed)
  Console.print("{index.total_lasso(lasso).total else 0}")  // 50

  drawn = Selection.new(:lasso(lasso)).add(:region(triangle))
  trimmed = drawn.cut(:region(Region.above(diagonal, :open)))
  Console.print("{index.total_selection(trimmed).total else 0}")  // 60
  Console.print("{index.total_selection(drawn).total else 0}")  // 70, so `drawn` can serve for undo

  // Where does the line go, to take the two items with the highest 2x + y?
  top = index.top(2, 1, 2)
  Console.print("cutoff {top.cutoff}, {top.count} items, total {top.total else 0}")  // 6, 2 and 60
  rest = drawn.cut(:region(top.region))
  Console.print("{index.total_selection(rest).total else 0}")  // 10
}
```

Values may be of any type that can be copied. They're combined by a named function of yours, whose result mustn't depend on order or grouping: a sum of integers, a maximum or a union, say. It's also used to total each group as the index is built, so choose a type that can hold the total of any set of your items, even if all of them together cancel out. demo/main.stet is a longer example.

An index owns all that it needs, so a web page can keep one in a variable, as in `var index: Index<Int>? = none`, and replace it later.

| Call | What it returns |
|-|-|
| `Index.new(items, combine)` | An index, which never changes. Items may share a point, and are only read |
| `index.total(region)` | `count`, `total` and `work`. The total is none if the count is 0 |
| `index.count(region)` | `count` and `work`, without combining any values |
| `index.total_lasso(lasso)`, `index.count_lasso(lasso)` | The same for a lasso |
| `index.total_selection(selection)`, `index.count_selection(selection)` | The same for a selection |
| `index.split(line)` | A count and a total for each of `below`, `on` and `above`, and `work` |
| `index.top(a, b, k)` | The `cutoff` for the top k, the half-plane that it makes as `region`, and that one's `count`, `total` and `work` |
| `index.size()` | The number of items |

`work` has `accepted_groups`, `rejected_groups`, `opened_groups` and `tested_points`.

A border is `:closed`, which includes the points on it, or `:open`.

| Shape | What it is |
|-|-|
| `Line { a, b, c }` | The points where ax + by = c. "Above" means ax + by > c |
| `Line.through(p, q)` | "Above" is on the left going from p to q, if y grows upward. Fails with `SamePoint` if they're equal |
| `Region.above(line, border)`, `Region.below(line, border)` | A half-plane |
| `Region.triangle(a, b, c, border)`, `Region.polygon(corners, border)` | The corners may run either way around |
| `Region.polygon_with_borders([(corner, border), …])` | Each border runs from its corner to the next. A corner is inside only if both of its borders are closed |
| `Region.hull_of(points, border)` | The smallest convex polygon around some points |
| `Lasso.new(path, border)` | A path's points in the order drawn, where the last joins the first. Fails with `BadLasso` if there are none, or all are on one line |
| `Selection.new(shape)` | The points in a `Shape`, which is `:lasso(lasso)` or `:region(region)` |
| `selection.add(shape)` | Those that are selected or in the shape |
| `selection.cut(shape)` | Those that are selected and not in the shape, so an open shape's border stays |
| `selection.keep(shape)` | Those that are both selected and in the shape |

`has(point)` tests one point against a region, a lasso or a selection. A polygon fails with `BadPolygon` if it has no area, isn't convex, or has a straight side that's only partly open.

A lasso's path may run either way around, have dents, repeat points, and cross, touch or retrace itself. All of the path is its border, even where that runs through the inside. Any other point is in if the path's clockwise and counterclockwise laps around it don't cancel. So overshooting the start leaves no hole, and both loops of a figure eight are in.

Each step returns a new selection, and leaves the earlier one as it was. They share their shapes, so keeping one for undo costs only its list of steps.

## The top k

An item's score is ax + by, where a and b may be any that a line may have. `cutoff` is the k-th highest score, or the lowest if there are fewer than k items, and `region` is the closed half-plane ax + by ≥ cutoff. For the bottom k, negate the weights.

**Items that tie at the cutoff are all taken, so `count` may be over k.** No line can part them.

It fails with `NoCutoff`. That's `:nothing_to_take` if k is less than 1 or the index is empty, and `:too_large` if the cutoff is more than 2^127 - 1 from zero, which no line's c may be. Other items' scores may be that large.

It makes two passes, one to find the cutoff and one to total the half-plane. `opened_groups` and `tested_points` count both, so they're usually twice those of `index.total(top.region)`. Only the second pass accepts and rejects groups.

## Whole groups

A group is judged by its hull, and a region never opens one that's wholly inside or wholly outside it. Lassos, selections and the top k each have a limit:

- A lasso never opens a group whose hull its path misses. If the path never crosses, touches or retraces itself, it also never opens one that's wholly inside or wholly outside, even where the path grazes it. **Any other path may open a group that it meets,** though all of the group is inside or outside.
- In a selection, each shape finds a group inside, outside or undecided, just as it would alone. The group is never opened if the decided shapes settle it, whatever the undecided ones hold. **It may be opened if only several shapes together cover it.**
- The top k never opens a group that's wholly inside or wholly outside its half-plane, unless ties take the count over k. **It may then open one whose lowest score is the cutoff,** since a hull doesn't show how many items have that score.

## Speed

Both halves of a group are halved by one shared line, so a half-plane opens O(n^0.695) groups however the points lie, and usually about √n. Hulls and points are stored as 16-bit cells, and tested sixteen at a time in floats. Exact arithmetic decides whatever is too close to call.

Building uses every core. On more than 262,144 distinct points, a long query uses up to four. That takes more CPU in all, and about halves its time on two million. Set `STET_CORES=1` to prevent that. Answers and work are the same either way.

bench/scatter.stet indexes two million points in slanted clusters, and asks 20,000 queries, each with a new region. These are typical times on a shared machine, where they vary by up to half:

| | Four cores | One core |
|-|-|-|
| Building | 55 ms | 160 ms |
| Half-plane | 9 µs | 17 µs |
| Split | 13 µs | 28 µs |
| Triangle, or polygon of 4 to 12 corners | 12 µs | 23 µs |
| Hull of a lasso of 50 to 500 points | 23 µs | 37 µs |
| All of it | 0.3 s | 0.6 s |

It peaks at 90 MB, of which 46 MB is its own list of items. The index takes about 20 bytes a point with Int values. That's 16 more, plus exact hulls, where neighboring points are so far apart that 128 of them span over 65,535 units.

bench/main.stet times six layouts against a full scan, which takes 5 ms or more for a million points. Ten million spread over a square take 0.4 s to build, and 20 to 50 µs a query. Two layouts gain much less:

- In a long, thin, slanted sliver, floats decide little, and a query takes 5 to 10 times as long.
- If most points lie on one convex curve, each is a corner of every hull that it's in. Building then takes about ten times as long, and memory grows as n log n, to 0.4 GB for a million points and 4.5 GB for ten million.

bench/lassos.stet makes and totals three-lobed lassos on a million points in the same clusters. A lasso of 1,000 points takes about 1.5 ms, and so does a selection of ten lassos of 100 points. Each uses one core. The time grows with the path's points and the groups that it crosses:

- A path of a million points takes about a second, as does a selection of 100,000 small lassos.
- A scribble whose 1,000 strokes each cross the whole plot takes about 60 ms.
- A lasso of 1,000 points that hugs a ring of a million takes 10 to 25 ms.

bench/lines.stet traces paths along a million points that lie on one line, at several slants. The time grows a little faster than the number of the path's points that touch the line:

- A side of 50,000 points along it takes 10 to 60 ms, as does a path of 200,000 that touches it 2,000 times.
- A path of 50,000 that keeps straying from it or crossing it takes up to 0.25 s.
- A path of 200,000 that meets it at every other point takes 0.5 to 1.5 s, and is the slowest that's known.

bench/top.stet asks for the top k of the same million points, at 100 tilts. That takes about 0.1 ms for the top 500, and about 1.2 ms for the top half, which is the slowest k. On ten million, the top half takes about 5 ms. The search uses one core, and adds nothing to the index.

### Values that grow

A set or a list may cost as much to combine as it's large. So values are combined with others of about their own size, and no item's value is gone over more than a small multiple of log n times in a build or in one query, however many items share a point. bench/unions.stet gives each of a million items a set with its id. These are its times on four cores, for three ways to write the union:

| | Both into a new set | `b.union(a)` | `a.union(b)` |
|-|-|-|-|
| Building, on distinct points | 0.6 s | 0.4 s | 0.4 s |
| Building, on 25 points | 0.35 s | 0.3 s | 0.2 s |
| Building, with 100,000 at one point | 0.9 s | 0.5 s | 0.5 s |
| A lasso or a selection of 660,000 | 250 ms | 200 ms | 45 ms |
| A half-plane or the top k, of 500,000 | 90 ms | 70 ms | 15 ms |
| A split | 200 ms | 160 ms | 35 ms |

A total has to hold every id that it takes, so it's never much faster than a scan that gathers them, which takes about 30 ms. It's quickest if your function takes its first value, as in `take a: Set<Int>`, and adds the second to it. Each group keeps its own total, so memory grows as n log n, and that program peaks at 0.8 GB. A count combines nothing, and costs the same whatever the values are.

## What's proved

These are proved of the index that you call, for any items, region, line, lasso, selection, weights and k. Most are claims on the public calls, so your own proofs can use them. proved.stet shows how. In a claim, a lasso's or a selection's `has` is written `holds`.

**With no assumption:**

- The index keeps every item, and `size` is their number.
- A half-plane has just the points that its inequality allows, open or closed. `Line.through` gives the line through its two points, and `line.side` is exact.
- If a triangle or a polygon is accepted, its corners go around a convex shape with some area. Its region is then the points on the inner side of each border, and those on a border only if that's closed.
- If `hull_of` is accepted, its corners are among your points, and no point is beyond them in any direction.
- A lasso is refused just if all of its path lies on one line. Otherwise it has the points on its path just if it's closed, and any other point just if the laps around it don't cancel. Laps are counted by where the path crosses a ray from the point.
- Adding, cutting and keeping a shape select just the points that the table above says.
- The top k's cutoff is exactly the k-th highest score, or the lowest if there are fewer than k items. Its region has just the points that score at least that, ties included. So every item that's left out scores lower than every one that's taken.
- The top k is refused just when there's nothing to take or the cutoff is too large, and says which.
- The search for the cutoff never opens a group that's wholly inside or wholly outside the top k's region, unless ties take the count over k. It may then open one that has items both at the cutoff and above it.
- No index is out of range and no arithmetic overflows in this library's own code, apart from the checks listed below. guards/main.stet has `stet prove` enforce that, for Int values. `stet add` doesn't run that proof, so it still lists many of them as unproved guards.

**If the float margins hold:**

- `count` and `total` count exactly the items for which `region.has` is true. The calls for a lasso or a selection do the same for its `has`, so each item is taken once. So does `top`, for the region that it returns.
- `split` counts each item once, on its own side.
- A total is what your function gives for the values of just the counted items, each once, in some order and grouping. It's none only if there are none. That the order doesn't matter is up to your function. For adding Ints, the total is proved to be their sum.
- A group is never opened if its items are all inside a region, all outside a half-plane, or all below, on or above a split's line.
- A lasso never opens a group whose hull its path misses.
- A selection never opens a group if its answer there follows from these shapes alone: lassos whose paths miss the group's hull, regions that have all of its items, and half-planes that have none.

**The rules on opening groups have limits.** The other cases under "Whole groups" are only tested, such as a group that's outside a polygon. For lassos and selections, what's proved is that `work` doesn't count the group as opened, and it's only tested that `work` counts all that's done. Each rule is proved of every group, but your own proofs can use it only for the index as a whole, and can't use the top k's at all.

**The float margins are the step that isn't proved,** since the prover can't follow the roundings. Claims name it `margins_hold()`, and geometry/margins.stet spells out its two parts:

1. If floats put a cell above or below a line by more than their margin, every point that the cell stands for is on that side.
2. If floats say that an edge of a polygon or a lasso surely meets or surely misses a hull that its line crosses, it does. This takes in the geometry of that one test, as well as its rounding.

Both parts are about the code in geometry/frame.stet and geometry/sketch.stet. A slip there could make counts wrong while `stet prove` still passed, and only the tests would catch it.

The proofs cover calls that return, and are checked here for Int values. Those that your claims use are checked again in your project, for your own type.

## What's checked at run time

Each of these panics if it fails. No input is known to make one fail, but that isn't proved.

- Building and queries check that counts fit in an Int, which would take 2^63 items to break. A lasso's laps are checked in the same way, and so are a few other steps that add or subtract 1. A query has no other check.
- Building checks that no item went into two sites, as it combines those that share a point. The proofs of counts and totals rely on that.
- Building also checks its own bookkeeping as it hashes and halves the points: that the numbers and marks it stored are in range, that it marked half of a group, and that a u32 can number the sites. `stet check -v guards/main.stet` lists these.

Your own function may panic too, as adding does if a total overflows. The standard library's code isn't covered, nor is running out of memory or stack.

## What's only tested

- The float margins. The first is tested at the very edge of the margin, and the second on segments whose ends are near or very far away. Whole queries are compared with a scan too, at every scale.
- A convex polygon is accepted, as is `hull_of` for points that aren't all on one line. One that's refused gets the right reason.
- A group whose hull is wholly outside a polygon is never opened, and `work` is exactly the work done. Both are compared with an independent model in big integers, on nine kinds of layout with thousands of points.
- A lasso that never crosses, touches or retraces itself doesn't open a group that's wholly inside or outside, where its path grazes the hull. A selection doesn't open one that's settled by such a lasso, or by a polygon that it's outside. Both, and their `work`, are compared with an independent model on small grids, at scales up to Int's range. On the nine layouts, `work` is compared with the library's own exact tests.
- The top k's `work` is exactly the work done. It's compared with an independent model in big integers, on small grids and the nine layouts. Where ties take the count over k, the search's part is only checked against an upper bound.
- Items that share a point always end up in one site.
- No item's value is gone over more than 3 log₂ n times in a build, or 6 log₂ n in a build and a query together. That's counted on the nine layouts, with thousands of items and crowded points. The time limits in bench/unions.stet and bench/lines.stet are tested on a million.
- A web page can keep an index, or a value of any of the package's other types, in a variable. test/page.sh tries that.
- Groups are balanced and parted by lines, and hostile layouts keep to the bound above. Counts and totals don't depend on that.
- Answers and `work` are those of plain/, a simple version of the index, on all of bench/scatter.stet.
- The code for over 2^31 items runs only on small inputs, with that limit lowered. It's proved like the rest.
- Calls end, and pass the checks above.
- Programs that use the library can be released, with regions, selections or the top k, with Ints, records, lists or floats as values, and with claims of their own. slow/callers.sh tries that.
