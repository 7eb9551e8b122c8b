# Reviews

## 2027-01-09, at d830f64

**No bug found.**

### What was tried
All of it went through callers that added the package, with answers checked in Python's big integers.

- **Answers.** About 670,000 regions, splits, lassos, selections and top k's, on 16,000 indexes of up to 2,500 items. The layouts had ties, shared points, lines, slivers and the ends of Int's range. Borders ran through the items, and paths crossed, retraced and lapped themselves.
- **Work.** Polygons, convex lassos and the top k without ties, on 10,000 indexes, against a model of the groups' hulls.
- **Refusals.** Every polygon of up to five corners on a 3 by 3 grid, and 50,000 longer ones, with mixed borders.
- **Size.** Splits and the top k on 840 indexes of up to 280,000 items, and the top k on 19 layouts of a million. There the slowest top k took 4.2 ms, and the slowest build 1.6 s.
- **Callers.** One with eleven kinds of value, such as optionals, sets, maps, text and decimals, and with 32 tasks on one index. Its first release passed, and took 15 minutes. A web page was released too, and builds for JavaScript and Wasm agreed with a scan.

### For the owner to decide
README.md or NOTES.md names the first four, and they're in order of likely harm.

1. **Ties can take far more than k.** On a million items whose x is a rating from 0 to 4, `top(1, 0, 500)` takes 199,495. On the ticket's grid, `top(1, 0, 5)` takes 10. The ticket says "just those top k items", which no half-plane can give here. Only `count` shows it, so a caller who has room for 500 has to check that.
2. **A long lasso is slow where it touches points that lie on one line.** The items are a million, at (0, 0) to (999,999, 0).
   - A rectangle whose bottom side is 50,000 points along that line takes 9 s if it's open, and 14 s if it's closed.
   - A path of 200,000 points that touches the line at 2,000 corners takes 1.4 s, and 16 ms if those corners are one unit higher. README.md gives the time as the square of the corners on the line, but the rest of the path's length counts too.
3. **Building can panic though the grand total fits.** Take Int values H, H, -H and -H at (0, 0) to (3, 0), where H is 2^63 - 1. Adding them overflows in `Index.new`. In the order H, -H, H, -H, it builds.
4. **Some groups that are wholly inside are opened,** which SPEC.md rules out. The answers were right.
   - On the ticket's grid, `top(1, 0, 95)` takes all 100 items, and opens 2 groups.
   - On a 1,000 by 1,000 grid, a closed lasso around all of it, with a stroke that goes in and back, opens 589.
   - There, a selection of x + y ≥ 999 plus x + y ≤ 999 opens 541.
5. **A web page can't keep an index in a `var`,** and README.md doesn't say so. `var index: Index<Int>? = none` is refused with "A var can't hold a borrowed value", and so is a Frozen one. `live index = …` works, and a `var` can hold selections.

## 2027-01-09, at 2d2cf9b

**One bug, of speed.** No answer was wrong.

### Bug: building takes quadratic time when many items share a point, and a union makes a new set
**Input.** There are a million items on two five-step ratings. Item i is at (i % 5, i / 5 % 5), and its value is `Set.of([i])`. They're given to `Index<Set<Int>>.new` with this function:

```stet
fn unite(a: Set<Int>, b: Set<Int>) -> Set<Int> {
  var all = Set<Int>()
  all.add_all(a)
  all.add_all(b)
  all
}
```

**The right answer** is an index in a second or so. The same values and function build in 1.0 s on a million distinct points, at (i % 1000, i / 1000). README.md offers "a union" and says that items may share a point. It asks only that the result not depend on order or grouping, and warns of no such cost.

**What it did.** It took 90 s on four cores, with `stet build`. The total that I then asked for was right.

- A quarter of a million items take 9 s, and half a million take 24 s.
- One crowded point is enough, as when missing data is put at (0, 0). Moving 100,000 of the million distinct items there takes the build to 100 s, and moving 50,000 takes it to 30 s.
- `b.union(a)` takes 93 s on the ratings, but `a.union(b)` takes 0.14 s. So does `var all = a` followed by `all.add_all(b)`.
- Lists of ids that are combined by `(a + b).sorted()` take 21 s if 300,000 of a million share a point, and 0.3 s if none do.
- Queries suffer too, though less. On the distinct points, `unite` takes 0.86 s to total 2x - 3y ≥ -500. `a.union(b)` takes 0.05 s, and so does a full scan.

### What was tried
This review looked where the last one didn't, through callers that added the package.

- **Large indexes.** 3,200 half-planes, polygons, lassos and selections on 200 indexes of 262,000 to 1.2 million items, on four cores and on one. Counts and totals matched a scan by `has`, and a region's work matched that of a selection of it.
- **The float margins.** I read both parts and found no slip. 1.3 million more queries matched a scan, on 80,000 indexes of up to 8,000 items. The 20 layouts included heavy tails, spirals, rays, curves and nanosecond times. Some were sheared, stretched or given far outliers, and the shapes were of every scale.
- **Long shapes,** for time alone, on eight layouts of a million points, both near 0 and near 2^62. There were lassos of 100,000 points, with up to 50 laps, the hull of a million points on a circle, brushes of 10,000 dabs and 5,000 half-planes. The slowest took 1.3 s.
- **Keeping an index.** One was kept after its items were gone, and in a constant, a map and a Python handle with eight threads. A shared one was replaced while 40 tasks used it. Builds whose function panicked in a task left later builds working.
- **Other values.** Arrays of 32 KB, and a function with a bound argument.
- **The package's own `stet release`** passed, without its scripts.

### For the owner to decide
There's nothing new. The last review's five points still stand, since the code hasn't changed.
