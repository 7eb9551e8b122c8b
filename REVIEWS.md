# Reviews

## 2027-01-09, at d830f64

**No bug found.**

### What was tried
All of it went through callers that added the package, with answers checked in Python's big integers.

- **Answers.** About 670,000 regions, splits, lassos, selections and top k's, on 16,000 indexes of up to 2,500 items. The layouts had ties, shared points, lines, slivers and the ends of Int's range. Borders ran through the items, and paths crossed, retraced and lapped themselves.
- **Work.** Polygons, convex lassos and the top k without ties, on 10,000 indexes, against a model of the groups' hulls.
- **Refusals.** Every polygon of up to five corners on a 3 by 3 grid, and 50,000 longer ones, with mixed borders.
- **Size.** Splits and the top k on 840 indexes of up to 280,000 items, and the top k on 19 layouts of a million. There the slowest top k took 4.2 ms, and the slowest build 1.6 s.
- **Callers.** One with eleven kinds of value, such as optionals, sets, maps, text and decimals, and with 32 tasks on one index. Its first release passed, and took 15 minutes. A web page was released too, and builds for JavaScript and Wasm agreed with a scan.

### For the owner to decide
README.md or NOTES.md names the first four, and they're in order of likely harm.

1. **Ties can take far more than k.** On a million items whose x is a rating from 0 to 4, `top(1, 0, 500)` takes 199,495. On the ticket's grid, `top(1, 0, 5)` takes 10. The ticket says "just those top k items", which no half-plane can give here. Only `count` shows it, so a caller who has room for 500 has to check that.
2. **A long lasso is slow where it touches points that lie on one line.** The items are a million, at (0, 0) to (999,999, 0).
   - A rectangle whose bottom side is 50,000 points along that line takes 9 s if it's open, and 14 s if it's closed.
   - A path of 200,000 points that touches the line at 2,000 corners takes 1.4 s, and 16 ms if those corners are one unit higher. README.md gives the time as the square of the corners on the line, but the rest of the path's length counts too.
3. **Building can panic though the grand total fits.** Take Int values H, H, -H and -H at (0, 0) to (3, 0), where H is 2^63 - 1. Adding them overflows in `Index.new`. In the order H, -H, H, -H, it builds.
4. **Some groups that are wholly inside are opened,** which SPEC.md rules out. The answers were right.
   - On the ticket's grid, `top(1, 0, 95)` takes all 100 items, and opens 2 groups.
   - On a 1,000 by 1,000 grid, a closed lasso around all of it, with a stroke that goes in and back, opens 589.
   - There, a selection of x + y ≥ 999 plus x + y ≤ 999 opens 541.
5. **A web page can't keep an index in a `var`,** and README.md doesn't say so. `var index: Index<Int>? = none` is refused with "A var can't hold a borrowed value", and so is a Frozen one. `live index = …` works, and a `var` can hold selections.
