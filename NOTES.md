# Notes

## Rules that must always hold
1. Following a strand gives back my variety's exact segments, directions and repeats.
2. Varieties share a strand exactly when their whole lists match, and no variety is left out. A list
   doesn't match the same list read from its other end, so `A B` and `B- A-` get a strand each.
3. A segment is flipped exactly when more than half of the passes through it run backward. Each
   variety counts, and so does each repeat. A tie isn't flipped. So a segment that only occurs inside one
   variety's inversion is flipped, and that strand turns around to read it.
4. Segments read left to right in an order that comes from a vote, in which the pairs of segments that
   the most varieties agree on are settled first.
   - A pair is only voted on if some variety puts it to the vote. That's one in which the two segments are
     neighbors, or would be without the rarer segments between them. Every variety that has both then votes.
   - A repeated segment counts where the variety first has it, and a reversed stretch counts as if it were
     put back.
   - Only a variety that puts a pair to the vote may win its tie. Of those, the tie goes to the one with the
     fewest reversed passes, and then to the one that's earlier in the file. With `x: A X B`, `y: B A`,
     `p: X A` and `q: X A`, y wins on A and B although x is earlier.
   - A list with no repeats that more than half of the varieties have runs straight through, never
     going left, unless rule 3 shows one of its segments the other way. Only other varieties' repeats
     can do that: with `x: A B A B`, `y: A- B` and `z: A- B`, A is a tie and isn't flipped, so y and z
     turn around to read it.
   - If one order lets every strand run straight through the segments as they're shown, they all do.
   - Otherwise the vote can miss an order that most varieties follow. With `x: B A D C E`,
     `y: A B C D E` and `z: B C D E`, y and z follow one order, but x wins the tie on A and B.
5. Segments that are stacked are true alternatives: no variety has two of them.
6. A strand never touches a segment that it skips.
7. However many varieties I give, no strand runs along another strand, or along itself. Strands may
   cross, but the paint of two straight stretches that lie the same way never overlaps, even in part.
   Strands that bend or turn around side by side stay apart, however thick they are. A crossing counts
   as a crossing however shallow it is.
8. A file with a mistake is refused with its line number, and a refused run leaves an earlier `--out` file as
   it was. No map or report overwrites my input, except by the shell's own `>` or `>>`, or when every line
   was rewritten on the way.
9. In a report, making a variety's other changes to the reference, and then turning its inversions, gives
   back its exact list. What's put in at an inversion's edge lies outside it.
10. Varieties share a row of a report exactly when they have a change with the same position, kind, from
    and to. Those on one strand share all their rows.
11. `--short` only changes the names that are shown and the room that they take, and never makes two segments
    look alike. A name is shown whole if its short form would be another segment's too, or another's whole
    name, however their accents are stored. Every segment in the file counts, so a map and a report show the
    same names.
12. How accents are stored never changes who shares a strand or a row. Names that Unicode calls canonically
    equivalent are one name, for segments, varieties and `--reference`. Otherwise names are compared exactly,
    so `e` isn't `é`.

## Other rules

### The input
- A variety's name ends at the first colon. It may have spaces, and a run of them counts as one, in
  `--reference` too.
- These are mistakes: a file with no varieties, a variety with no segments, a variety's name that's used
  twice, a control character, and text that isn't UTF-8.
- So is an invisible character, such as a zero-width space. One is only allowed in a comment, in a
  variety's name after a character that isn't ASCII, and as a byte-order mark at the start of any line.
- So are the slips that would otherwise be drawn as a new segment: `-B`, `B--`, a typographic dash
  before or after a name, and a word that ends in a colon.

### The command
- The same input always gives the same map or report.
- When an `--out` file is compared with the input, a comment counts as a line, and spaces at a line's ends
  don't matter. One that can't be read can't be compared, so it's left alone, with exit 3.
- `--reference` without `--report` is a wrong option. A mistake in the file comes before an unknown reference.
- The N of `--short` is a whole number from 1 up that fits in 64 bits. Anything else is a wrong option, and the
  message names it. A direction's sign doesn't count among a name's characters.

### The map
- In grouping strands, a lost start or end is the same loss if a list is written from its other end.
- Alternatives of different lengths line up at the right, where they rejoin.
- All the bends between two columns are as long as the steepest needs, so two neighbors that swap places
  can take 500 pixels to do it on a panel of 30 varieties, and 2,500 on one of 120.
- A shared strand's width grows with the square root of its varieties. If their names don't fit at its
  tips, the key lists them.

### The report
- A report always has its headings, and ignores `--title`.
- It finds a variety's changes in three steps:
  1. Match as many of its passes with the reference's as possible, in order, by segment and direction.
     In a tie, take the earliest positions in the reference, comparing first with first and so on, and
     then the earliest in the variety.
  2. What's left between two matches, or at an end, is a gap. If its two stretches have no segment in
     common, it's one change.
  3. Otherwise turn the variety's stretch, and match the two as in step 1. The reference's passes from
     the first of those matches to the last are an inversion. Each gap inside it is a change, written as
     turned. What's left on each side of it, as the file has it, goes back to step 2.
- An inversion's `to` is its `from` turned, whatever changed inside.
- The passes that earn a segment its word are counted in the two whole lists. A kind has each word once, in
  alphabetical order, joined by `+`.
- Rows go by position, then by fewest passes in `from`, then by their first variety's place in the file.
