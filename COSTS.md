# Costs

The index divides its points by lines into balanced groups, and stores each group's convex hull and total. A query accepts or rejects whole groups, and opens only those that its border crosses. [README.md](README.md) says which of the rules here are proved.

## Whole groups

A group is judged by its hull, and a region never opens one that's wholly inside or wholly outside it. Lassos, selections and the top k each have a limit:

- A lasso never opens a group whose hull its path misses. If the path never crosses, touches or retraces itself, it also never opens one that's wholly inside or wholly outside, even where the path grazes it. **Any other path may open a group that it meets,** though all of the group is inside or outside.
- In a selection, each shape finds a group inside, outside or undecided, just as it would alone. The group is never opened if the decided shapes settle it, whatever the undecided ones hold. **It may be opened if only several shapes together cover it.**
- The top k never opens a group that's wholly inside or wholly outside its half-plane, unless ties take the count over k. **It may then open one whose lowest score is the cutoff,** since a hull doesn't show how many items have that score.

## In general

Both halves of a group are halved by one shared line, so a half-plane opens O(n^0.695) groups however the points lie, and usually about √n. Hulls and points are stored as 16-bit cells, and tested sixteen at a time in floats. Exact arithmetic decides whatever is too close to call.

Building uses every core. On more than 262,144 distinct points, a long query uses up to four. That takes more CPU in all, and about halves its time on two million. Set `STET_CORES=1` to prevent that. Answers and work are the same either way.

## Regions

bench/scatter.stet indexes two million points in slanted clusters, and asks 20,000 queries, each with a new region. These are typical times on a shared machine, where they vary by up to half:

| | Four cores | One core |
|-|-|-|
| Building | 55 ms | 160 ms |
| Half-plane | 9 µs | 17 µs |
| Split | 13 µs | 28 µs |
| Triangle, or polygon of 4 to 12 corners | 12 µs | 23 µs |
| Hull of 50 to 500 points | 23 µs | 37 µs |
| All of it | 0.3 s | 0.6 s |

It peaks at 90 MB, of which 46 MB is its own list of items. The index takes about 20 bytes a point with Int values. That's 16 more, plus exact hulls, where neighboring points are so far apart that 128 of them span over 65,535 units.

bench/main.stet times six layouts against a full scan, which takes 5 ms or more for a million points. Ten million spread over a square take 0.4 s to build, and 20 to 50 µs a query. Two layouts gain much less:

- In a long, thin, slanted sliver, floats decide little, and a query takes 5 to 10 times as long.
- If most points lie on one convex curve, each is a corner of every hull that it's in. Building then takes about ten times as long, and memory grows as n log n, to 0.4 GB for a million points and 4.5 GB for ten million.

## Lassos and selections

bench/lassos.stet makes and totals three-lobed lassos on a million points in the same clusters. A lasso of 1,000 points takes about 1.5 ms, and so does a selection of ten lassos of 100 points. Each uses one core. The time grows with the path's points and the groups that it crosses:

- A path of a million points takes about a second, as does a selection of 100,000 small lassos.
- A scribble whose 1,000 strokes each cross the whole plot takes about 60 ms.
- A lasso of 1,000 points that hugs a ring of a million takes 10 to 25 ms.

bench/lines.stet traces paths along a million points that lie on one line, at several slants. The time grows a little faster than the number of the path's points that touch the line:

- A side of 50,000 points along it takes 10 to 60 ms, as does a path of 200,000 that touches it 2,000 times.
- A path of 50,000 that keeps straying from it or crossing it takes up to 0.25 s.
- A path of 200,000 that meets it at every other point takes 0.5 to 1.5 s, and is the slowest that's known.

## The top k

bench/top.stet asks for the top k of the same million points, at 100 tilts. That takes about 0.1 ms for the top 500, and about 1.2 ms for the top half, which is the slowest k. On ten million, the top half takes about 5 ms. The search uses one core, and adds nothing to the index.

It makes two passes, one to find the cutoff and one to total the half-plane. `opened_groups` and `tested_points` count both, so they're usually twice those of `index.total(top.region)`. Only the second pass accepts and rejects groups.

## Values that grow

A set or a list may cost as much to combine as it's large. So values are combined with others of about their own size, and no item's value is gone over more than a small multiple of log n times in a build or in one query, however many items share a point. bench/unions.stet gives each of a million items a set with its id. These are its times on four cores, for three ways to write the union:

| | Both into a new set | `b.union(a)` | `a.union(b)` |
|-|-|-|-|
| Building, on distinct points | 0.6 s | 0.4 s | 0.4 s |
| Building, on 25 points | 0.35 s | 0.3 s | 0.2 s |
| Building, with 100,000 at one point | 0.9 s | 0.5 s | 0.5 s |
| A lasso or a selection of 660,000 | 250 ms | 200 ms | 45 ms |
| A half-plane or the top k, of 500,000 | 90 ms | 70 ms | 15 ms |
| A split | 200 ms | 160 ms | 35 ms |

A total has to hold every id that it takes, so it's never much faster than a scan that gathers them, which takes about 30 ms. It's quickest if your function takes its first value, as in `take a: Set<Int>`, and adds the second to it. Each group keeps its own total, so memory grows as n log n, and that program peaks at 0.8 GB. A count combines nothing, and costs the same whatever the values are.
