# Notes

## Open questions
- **When is a group "wholly outside" a polygon?** Here, when its hull shares no point of the plane with the polygon. A small triangle can lie inside a hull and miss all of its points, and no hull can show that, so such a group is opened. For a half-plane the two readings agree.
- **What does "balanced" count, when items share a point?** Here, distinct points. No line can part items at the same point, so they're combined once, as the index is built. Each still counts as an item in every answer.
- **Is a corner between an open and a closed border inside?** Here, no: a point on any open border is left out.
- **Is a triangle or a polygon with no area a region?** Here it's refused, since its borders lie on each other and may disagree about the same points.

## Rules that must always hold
1. A region's count and total are what a full scan of my items would give.
2. A point on a border is counted if I asked for that border closed, and isn't if I asked for it open, however large the numbers are.
3. The two sides of a line and the points on it account for every item once.
4. A group that's wholly inside or wholly outside my region is never opened, and the work that's reported is the work that was done.
5. Every group is divided by a line into balanced halves, so no layout of points makes one straight border cross most of a large index's groups.
6. A shape that isn't a convex polygon is refused, and never answered as if it were some other shape.

## Other rules
- A line whose a and b are both 0 is allowed. Every point is then on the same side of it, by how 0 compares with c.
- If a polygon's corner is repeated in a row, the border of its last copy is the one that counts.
- A group of at most 64 distinct points isn't divided, and opening it tests them all.
- A line's `a` and `b` may be as large as the difference of two Ints, and `c` may be any i128 but the least.
