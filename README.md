# slant

A frozen index that counts or combines the points inside slanted half-planes, triangles and convex polygons. It's for lasso selections and what-if thresholds on scatter plots.

The points are divided by lines into balanced groups, each stored with its convex hull and its total. A query accepts or rejects whole groups, and opens only those that its border crosses. Coordinates may be any Int, and nothing is rounded.

## Using it

Add this folder to your project with `stet add DIR local/slant`.

```stet
import local/slant { Index, Item, Line, Point, Region }

fn add(a: Int, b: Int) -> Int { a + b }

fn main() {
  index = Index<Int>.new([
    Item { point: Point(1, 3), value: 10 },
    Item { point: Point(2, 2), value: 20 },
    Item { point: Point(5, 1), value: 40 },
  ], add)

  diagonal = Line.through(Point(0, 0), Point(1, 1))
  answer = index.total(Region.above(diagonal, :closed))
  Console.print("{answer.count} items, total {answer.total else 0}")  // 2 items, total 30

  sides = index.split(diagonal)
  Console.print("{sides.below.count} {sides.on.count} {sides.above.count}")  // 1 1 1

  triangle = Region.triangle(Point(0, 0), Point(6, 0), Point(0, 6), :open)
  Console.print("{index.count(triangle).count}")  // 2, since (5, 1) is on an open border
}
```

Values may be of any type that can be copied. They're combined by a named function of yours, whose result mustn't depend on order or grouping: a sum of integers, a maximum or a union, say. It's also used to total all the items as the index is built, so choose a type in which that fits. demo/main.stet is a longer example.

| Call | What it returns |
|-|-|
| `Index.new(items, combine)` | An index, which never changes. Items may share a point |
| `index.total(region)` | `count`, `total` and `work`. The total is none if the count is 0 |
| `index.count(region)` | `count` and `work`, without combining any values |
| `index.split(line)` | A count and a total for each of `below`, `on` and `above`, and `work` |
| `index.size()` | The number of items |

`work` has `accepted_groups`, `rejected_groups`, `opened_groups` and `tested_points`.

A border is `:closed`, which includes the points on it, or `:open`.

| Shape | What it is |
|-|-|
| `Line { a, b, c }` | The points where ax + by = c. "Above" means ax + by > c |
| `Line.through(p, q)` | "Above" is on the left going from p to q, if y grows upward. Fails with `SamePoint` if they're equal |
| `Region.above(line, border)`, `Region.below(line, border)` | A half-plane |
| `Region.triangle(a, b, c, border)`, `Region.polygon(corners, border)` | The corners may run either way around |
| `Region.polygon_with_borders([(corner, border), …])` | Each border runs from its corner to the next. A corner is inside only if both of its borders are closed |
| `Region.hull_of(points, border)` | The smallest convex polygon around a freehand lasso |

`region.has(point)` tests one point. A polygon fails with `BadPolygon` if it has no area, isn't convex, or has a straight side that's only partly open.

## Speed

Both halves of a group are halved by one shared line, so a half-plane opens O(n^0.695) groups however the points lie, and usually about √n. bench/main.stet times six layouts. With a million points spread over a square, on one core, building takes 0.65 s, and then:

| Region | A query | A full scan |
|-|-|-|
| Half-plane | 0.23 ms | 6 ms |
| Triangle | 0.35 ms | 8 ms |
| Lasso of about ten corners | 0.65 ms | 21 ms |

Ten million points take 7 s to build, and 1 to 3 ms a query. Memory is usually linear, but grows as n log n if most points lie on one convex curve, since each is then a corner of every hull that it's in. The benchmark includes that layout, and peaks at 0.4 GB for a million points and 5.5 GB for ten million.

## What's proved

- `count` and `total` count exactly the items, of those you gave, for which `region.has` is true.
- A half-plane has just the points that its inequality allows, open or closed, in exact arithmetic.
- `split` counts exactly the items below, on and above its line, and the three counts add up to all of them.
- A query's `work` never shows a group as opened if its items are all inside the region, or all outside a half-plane. Nor does a split's, if they're all below, all on or all above its line.

The proofs cover calls that return, and are checked for Int values and the demo's record.

## What's only tested

- A total combines the value of each counted item once.
- A polygon's region is the shape that its corners and borders describe, and bad polygons are refused.
- A group whose hull is wholly outside a polygon is never opened, and `work` is exactly the work done. Both are compared with an independent model.
- Groups are balanced and parted by lines, and hostile layouts keep to the bound above.
- Calls end, and don't panic. Overflows and indexes that aren't proved safe are checked at run time.
