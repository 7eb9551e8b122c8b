# Notes

## Rules that must always hold
1. The count and total of a region, a lasso, a selection or a side of a split are what a full scan of my items would give. Each item is taken once, however many laps or shapes cover it, so the two sides of a line and the points on it account for every item once.
2. A point on a border is counted if I asked for that border closed, and isn't if I asked for it open, however large the numbers are. All of a lasso's path is its border, even where it runs through the inside.
3. A group that's settled is never opened, and the work that's reported is the work that was done. A group is judged by its hull:
   - A region settles a group that's wholly inside or wholly outside it.
   - A lasso settles a group whose hull its path misses. If the path never crosses, touches or retraces itself, it also settles one that's wholly inside or wholly outside, even where the path grazes it.
   - A selection settles a group if the shapes that settle it alone decide it, whatever the others hold.
   - The top k settles a group that's wholly inside or wholly outside the half-plane that it returns. The one exception is when ties take the count over k: the search for the cutoff may then open a group whose lowest score is the cutoff, unless that's also its highest.
4. Every group is divided by a line into halves that balance its distinct points, so no layout makes one straight border cross most of a large index's groups.
5. A polygon that isn't convex is refused, and never answered as if it were some other shape. A lasso is refused only if its path is empty or lies on one line.
6. The cutoff for the top k is exactly the k-th highest score, counting items and not points, or the lowest if there are fewer than k items. No item that's left out scores higher than one that's taken.
7. If combining two values costs as much as they're large, no item's value is gone over more than a small multiple of log n times in a build or in one query, however many items share a point.

## Other rules
- A group is wholly outside a shape when its hull shares no point of the plane with it. A small triangle can lie inside a hull and miss all of its points, and that group is opened.
- Items that share a point are combined once, as the index is built, and each still counts as an item in every answer.
- A group of at most 64 distinct points isn't divided, and opening it tests them all.
- A selection's work counts each group and each point once, however many shapes look at it.
- A line's `a` and `b` may both be 0. Every point is then on the same side of it, by how 0 compares with c. As the top k's weights, they make every item tie at a cutoff of 0.
- If a polygon's corner is repeated in a row, the border of its last copy is the one that counts.
- A lasso's point that's repeated in a row, or its first point given again at the end, doesn't count as the path touching itself.
