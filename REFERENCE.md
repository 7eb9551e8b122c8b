# Calls, shapes and limits

[README.md](README.md) says how to add the package, and [COSTS.md](COSTS.md) says what each call costs. Each example here is a whole program, followed by what it prints.

## The index

| Call | What it returns |
|-|-|
| `Index.new(items, combine)` | An index, which never changes. Items may share a point, and are only read |
| `index.total(region)` | `count`, `total` and `work`. The total is none if the count is 0 |
| `index.count(region)` | `count` and `work`, without combining any values |
| `index.total_lasso(lasso)`, `index.count_lasso(lasso)` | The same for a lasso |
| `index.total_selection(selection)`, `index.count_selection(selection)` | The same for a selection |
| `index.split(line)` | A count and a total for each of `below`, `on` and `above`, and `work` |
| `index.top(a, b, k)` | The `cutoff` for the top k, the half-plane that it makes as `region`, and that one's `count`, `total` and `work` |
| `index.size()` | The number of items |

`work` has `accepted_groups`, `rejected_groups`, `opened_groups` and `tested_points`.

Values may be of any type that can be copied. They're combined by a named function of yours, whose result mustn't depend on order or grouping.

An index owns all that it needs, so a web page can keep one in a variable, as in `var index: Index<Int>? = none`, and replace it later.

## Lines and regions

A border is `:closed`, which includes the points on it, or `:open`. `has(point)` tests one point against a region, a lasso or a selection. In a claim, a lasso's or a selection's `has` is written `holds`.

| Shape | What it is |
|-|-|
| `Line { a, b, c }` | The points where ax + by = c. "Above" means ax + by > c |
| `Line.through(p, q)` | "Above" is on the left going from p to q, if y grows upward. Fails with `SamePoint` if they're equal |
| `Region.above(line, border)`, `Region.below(line, border)` | A half-plane |
| `Region.triangle(a, b, c, border)`, `Region.polygon(corners, border)` | The corners may run either way around |
| `Region.polygon_with_borders([(corner, border), …])` | Each border runs from its corner to the next. A corner is inside only if both of its borders are closed |
| `Region.hull_of(points, border)` | The smallest convex polygon around some points |

A polygon fails with `BadPolygon` if it has no area, isn't convex, or has a straight side that's only partly open.

```stet
import local/slant { Index, Item, Line, Point, Region }

fn add(a: Int, b: Int) -> Int { a + b }

fn main() {
  index = Index<Int>.new([
    Item { point: Point(1, 3), value: 10 },
    Item { point: Point(2, 2), value: 20 },
    Item { point: Point(5, 1), value: 40 },
  ], add)

  sides = index.split(Line.through(Point(0, 0), Point(1, 1)))
  Console.print("{sides.below.count} below, {sides.on.count} on, {sides.above.count} above")

  // The item at (5, 1) is on an open border, so it's left out.
  triangle = Region.triangle(Point(0, 0), Point(6, 0), Point(0, 6), :open)
  Console.print("{index.count(triangle).count} in the triangle")
}
```

```text
1 below, 1 on, 1 above
2 in the triangle
```

## Lassos

`Lasso.new(path, border)` takes a path's points in the order drawn, and joins the last to the first. It fails with `BadLasso` if there are none, or if all are on one line.

A lasso's path may run either way around, have dents, repeat points, and cross, touch or retrace itself. All of the path is its border, even where that runs through the inside. Any other point is in if the path's clockwise and counterclockwise laps around it don't cancel. So overshooting the start leaves no hole, and both loops of a figure eight are in.

```stet
import local/slant { Index, Item, Lasso, Point }

fn add(a: Int, b: Int) -> Int { a + b }

fn main() {
  index = Index<Int>.new([
    Item { point: Point(1, 3), value: 10 },
    Item { point: Point(2, 2), value: 20 },
    Item { point: Point(5, 1), value: 40 },
  ], add)

  // This path has a dent that leaves out (2, 2).
  path = [Point(0, 0), Point(6, 0), Point(6, 2), Point(1, 1), Point(2, 4), Point(0, 4)]
  answer = index.total_lasso(Lasso.new(path, :closed))
  Console.print("{answer.count} items, total {answer.total else 0}")
}
```

```text
2 items, total 50
```

## Selections

| Call | What it selects |
|-|-|
| `Selection.new(shape)` | The points in a `Shape`, which is `:lasso(lasso)` or `:region(region)` |
| `selection.add(shape)` | Those that are selected or in the shape |
| `selection.cut(shape)` | Those that are selected and not in the shape, so an open shape's border stays |
| `selection.keep(shape)` | Those that are both selected and in the shape |

Each step returns a new selection, and leaves the earlier one as it was. They share their shapes, so keeping one for undo costs only its list of steps.

```stet
import local/slant { Index, Item, Lasso, Line, Point, Region, Selection }

fn add(a: Int, b: Int) -> Int { a + b }

fn main() {
  index = Index<Int>.new([
    Item { point: Point(1, 3), value: 10 },
    Item { point: Point(2, 2), value: 20 },
    Item { point: Point(5, 1), value: 40 },
  ], add)

  lasso = Lasso.new([Point(4, 0), Point(6, 0), Point(5, 2)], :closed)
  triangle = Region.triangle(Point(0, 0), Point(6, 0), Point(0, 6), :open)
  drawn = Selection.new(:lasso(lasso)).add(:region(triangle))
  trimmed = drawn.cut(:region(Region.above(Line { a: 0, b: 1, c: 2 }, :open)))
  Console.print("{index.total_selection(trimmed).total else 0} after the cut")
  Console.print("{index.total_selection(drawn).total else 0} if it's undone")
}
```

```text
60 after the cut
70 if it's undone
```

## The top k

An item's score is ax + by, where a and b may be any that a line may have. `cutoff` is the k-th highest score, or the lowest if there are fewer than k items, and `region` is the closed half-plane ax + by ≥ cutoff. For the bottom k, negate the weights.

**Items that tie at the cutoff are all taken, so `count` may be over k.** No line can part them.

It fails with `NoCutoff`. That's `:nothing_to_take` if k is less than 1 or the index is empty, and `:too_large` if the cutoff is more than 2^127 - 1 from zero, which no line's c may be. Other items' scores may be that large.

```stet
import local/slant { Index, Item, Point, Selection }

fn add(a: Int, b: Int) -> Int { a + b }

fn main() {
  index = Index<Int>.new([
    Item { point: Point(1, 3), value: 10 },
    Item { point: Point(2, 2), value: 20 },
    Item { point: Point(5, 1), value: 40 },
  ], add)

  // Where does the line go, to take the two items with the highest 2x + y?
  top = index.top(2, 1, 2)
  Console.print("cutoff {top.cutoff}, {top.count} items, total {top.total else 0}")

  // Its region is a shape like any other.
  runner_up = Selection.new(:region(top.region)).cut(:region(index.top(2, 1, 1).region))
  Console.print("the second has {index.total_selection(runner_up).total else 0}")
}
```

```text
cutoff 6, 2 items, total 60
the second has 20
```

## Limits

- A point's coordinates may be any Ints.
- A line's `a` and `b`, and so the top k's weights, may be up to 2^64 - 1 from zero, as the difference of two Ints may. Its `c` may be any i128 but the least.
- Your function also totals each group as the index is built. So choose a type of value that can hold the total of any set of your items, even if all of them together cancel out.
