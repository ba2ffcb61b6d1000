# Notes

## Open questions about the spec
- **Is a segment always flipped when most passes run backward?** The spec says "only when". Here it's
  always flipped then, and a tie isn't. So a segment that only occurs inside one variety's inversion
  is flipped, and that strand turns around to read it.
- **What if no order suits most varieties?** Three varieties can outvote each other in a circle. Here
  the pairs of segments that the most varieties agree on are settled first, and a tie goes to the
  variety that's earlier in the file.
- **Does a list match the same list read from its other end?** Here it doesn't: `A B` and `B- A-` get
  a strand each, running opposite ways.

## Rules that must always hold
1. Following a strand gives back my variety's exact segments, directions and repeats.
2. Varieties share a strand exactly when their whole lists match, and no variety is left out.
3. A segment is flipped exactly when more than half of the passes through it run backward. Each
   variety counts, and so does each repeat.
4. Segments read left to right in the order that most varieties follow. If all of them can follow one
   order, or more than half have the same list, that's the order.
5. Segments that are stacked are true alternatives: no variety has two of them.
6. A strand never touches a segment that it skips, and never hides another strand by running along it.
7. A file with a mistake is refused with its line number, and no run overwrites my input.
