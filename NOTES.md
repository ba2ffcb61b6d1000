# Notes

## Open questions about the spec
- **Should the vote give way to an order that most varieties follow?** Here it doesn't. With
  `x: B A D C E`, `y: A B C D E` and `z: B C D E`, y and z follow one order. But only x and y have both A
  and B, and x wins that tie, so only z runs straight. The vote missed such an order on 39 of 3,296 small
  generated panels that had one. Always finding it would take a search that's too slow for large panels.
- **How far does rule 8 go?** Here `strandmap in >> in` adds the map to the input, and a pipeline that
  rewrites every line of `in` may save over it. Refusing an `--out` file that isn't an SVG would stop the
  second, but would also refuse runs that work today.
- **Should punctuation in a name be refused?** Here it isn't. `x: A; B-; C` has a segment called `B-;`,
  read forward, and `a, b: A` is one variety, whose label looks like that of two.
- **Does a very shallow crossing count as running along?** Here it counts as a crossing. All the bends
  between two columns are as long as the steepest needs, so on a tall map two neighbors that swap
  places can take 500 pixels to do it on a panel of 30 varieties, and 2,500 on one of 120.
- **In rule 4, may a variety win a tie on two segments that aren't neighbors in its list?** Here it
  may not, since it doesn't put that pair to the vote. With `x: A X B`, `y: B A`, `p: X A` and `q: X A`,
  A and B tie, and y wins although x is earlier. If x won, y would turn around too. On 1,200 generated
  panels, letting it win added turnarounds to 58 maps and took some from 6.

## Rules that must always hold
1. Following a strand gives back my variety's exact segments, directions and repeats.
2. Varieties share a strand exactly when their whole lists match, and no variety is left out. A list
   doesn't match the same list read from its other end, so `A B` and `B- A-` get a strand each.
3. A segment is flipped exactly when more than half of the passes through it run backward. Each
   variety counts, and so does each repeat. A tie isn't flipped.
4. Segments read left to right in the order that most varieties follow. A list with no repeats that
   more than half of them have runs straight through, never going left, unless rule 3 shows one of its
   segments the other way. Only other varieties' repeats can do that: with `x: A B A B`, `y: A- B` and
   `z: A- B`, A is a tie and isn't flipped, so y and z turn around to read it. If one order lets every
   strand run straight through the segments as they're shown, they all do. The order comes from a vote,
   in which the pairs of segments that the most varieties agree on are settled first. A tie goes to the
   variety with the fewest reversed passes, and then to the one that's earlier in the file.
5. Segments that are stacked are true alternatives: no variety has two of them.
6. A strand never touches a segment that it skips.
7. However many varieties I give, no strand runs along another strand, or along itself. Strands may
   cross, but the paint of two straight stretches that lie the same way never overlaps, even in part.
   Strands that bend or turn around side by side stay apart, however thick they are.
8. A file with a mistake is refused with its line number, and no run overwrites my input.

## Other rules
- Names are compared exactly, so `a` and `A` are different segments.
- A variety's name ends at the first colon. It may have spaces, and a run of them counts as one.
- These are mistakes: a file with no varieties, a variety with no segments, a variety's name that's used
  twice, a control character, and text that isn't UTF-8.
- So is an invisible character, such as a zero-width space. One is only allowed in a comment, in a
  variety's name after a character that isn't ASCII, and as a byte-order mark at the start of any line.
- So are the slips that would otherwise be drawn as a new segment: `-B`, `B--`, a typographic dash
  before or after a name, and a word that ends in a colon.
- The vote on the order is only on pairs that are neighbors in some variety, or would be without the
  rarer segments between them. Every variety that has both segments then votes.
- In the vote on the order, a repeated segment counts where the variety first has it, and a reversed
  stretch counts as if it were put back.
- A segment that only occurs inside one variety's inversion is flipped, and that strand turns around
  to read it.
- Alternatives of different lengths line up at the right, where they rejoin.
- Boxes aren't to scale, since the input has no lengths. The map is one row, however long.
- A shared strand's width grows with the square root of its varieties. If their names don't fit at its
  tips, the key lists them.
- Colors are used again on a map of more than 156 strands, so go by the names at the tips.
- When the input is piped, an `--out` file that has one of its lines is taken for the input, and refused.
- The same input always gives the same map. A refused run leaves an earlier `--out` file as it was.
