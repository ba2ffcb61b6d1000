# Notes

## Open questions about the spec
- **Does a very shallow crossing count as running along?** Here it counts as a crossing. All the bends
  between two columns are as long as the steepest needs, so on a tall map two neighbors that swap
  places can take hundreds of pixels to do it, and over a thousand on some panels of 120 varieties.

## Rules that must always hold
1. Following a strand gives back my variety's exact segments, directions and repeats.
2. Varieties share a strand exactly when their whole lists match, and no variety is left out. A list
   doesn't match the same list read from its other end, so `A B` and `B- A-` get a strand each.
3. A segment is flipped exactly when more than half of the passes through it run backward. Each
   variety counts, and so does each repeat. A tie isn't flipped.
4. Segments read left to right in the order that most varieties follow. Repeats aside, a list that
   more than half of them have runs straight through, and so do all if one order lets them. The order
   comes from a vote, in which the pairs of segments that the most varieties agree on are settled
   first. A tie goes to the variety with the fewest reversed passes, and then to the one that's
   earlier in the file.
5. Segments that are stacked are true alternatives: no variety has two of them.
6. A strand never touches a segment that it skips.
7. However many varieties I give, no strand runs along another strand, or along itself. Strands may
   cross, but the paint of two straight stretches that lie the same way never overlaps, even in part.
   Strands that bend side by side stay apart, however thick they are.
8. A file with a mistake is refused with its line number, and no run overwrites my input.

## Other rules
- Names are compared exactly, so `a` and `A` are different segments.
- A variety's name ends at the first colon. It may have spaces, and a run of them counts as one.
- These are mistakes: a file with no varieties, a variety with no segments, a variety's name that's used
  twice, a control character, and text that isn't UTF-8.
- So are the slips that would otherwise be drawn as a new segment: `-B`, `B--`, `B` followed by a
  typographic dash, and a word that ends in a colon.
- In the vote on the order, a repeated segment counts where the variety first has it, and a reversed
  stretch counts as if it were put back.
- A segment that only occurs inside one variety's inversion is flipped, and that strand turns around
  to read it.
- Alternatives of different lengths line up at the right, where they rejoin.
- Boxes aren't to scale, since the input has no lengths. The map is one row, however long.
- A shared strand's width grows with the square root of its varieties. If their names don't fit at its
  tips, the key lists them.
- The same input always gives the same map. A refused run leaves an earlier `--out` file as it was.
