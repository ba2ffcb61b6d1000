# Notes

## Open questions about the spec
None.

## Rules that must always hold
1. Following a strand gives back my variety's exact segments, directions and repeats.
2. Varieties share a strand exactly when their whole lists match, and no variety is left out. A list
   doesn't match the same list read from its other end, so `A B` and `B- A-` get a strand each.
3. A segment is flipped exactly when more than half of the passes through it run backward. Each
   variety counts, and so does each repeat. A tie isn't flipped.
4. Segments read left to right in an order that comes from a vote, in which the pairs of segments that
   the most varieties agree on are settled first.
   - A list with no repeats that more than half of the varieties have runs straight through, never
     going left, unless rule 3 shows one of its segments the other way. Only other varieties' repeats
     can do that: with `x: A B A B`, `y: A- B` and `z: A- B`, A is a tie and isn't flipped, so y and z
     turn around to read it.
   - If one order lets every strand run straight through the segments as they're shown, they all do.
   - Otherwise the vote can miss an order that most varieties follow. With `x: B A D C E`,
     `y: A B C D E` and `z: B C D E`, y and z follow one order, but x wins the tie on A and B.
   - Only a variety that puts a pair to the vote may win its tie. That's one in which the two segments
     are neighbors, or would be without the rarer segments between them. Of those, the tie goes to the
     one with the fewest reversed passes, and then to the one that's earlier in the file. With
     `x: A X B`, `y: B A`, `p: X A` and `q: X A`, y wins on A and B although x is earlier.
5. Segments that are stacked are true alternatives: no variety has two of them.
6. A strand never touches a segment that it skips.
7. However many varieties I give, no strand runs along another strand, or along itself. Strands may
   cross, but the paint of two straight stretches that lie the same way never overlaps, even in part.
   Strands that bend or turn around side by side stay apart, however thick they are. A crossing counts
   as a crossing however shallow it is.
8. A file with a mistake is refused with its line number, and no map or report overwrites my input, except
   by the shell's own `>` or `>>`, or when every line was rewritten on the way.
9. In a report, making a variety's other changes to the reference, and then turning its inversions, gives
   back its exact list. What's put in at an inversion's edge lies outside it.
10. Varieties share a row of a report exactly when they have a change with the same position, kind, from
    and to. Those on one strand share all their rows.
11. `--short` never makes two segments look alike. A name is shown whole if its short form would be
    another segment's too, or another's whole name, however their accents are stored. Every segment in
    the file counts, so a map and a report show the same names.
12. `--short` changes no strand, row, flip or order. It only changes the names that are shown, and the
    room that they take.
13. How accents are stored never changes who shares a strand or a row.

## Other rules
- Names that Unicode calls canonically equivalent are one name, for segments, varieties and `--reference`.
  Each is shown as the file first writes it, and a variety that's named both ways is named twice. Otherwise
  names are compared exactly, so `a` isn't `A`, and `e` isn't `é`.
- A variety's name ends at the first colon. It may have spaces, and a run of them counts as one.
- If a line has another colon outside a comment, its first needs a plain space or a tab after it. A no-break
  space won't do.
- These are mistakes: a file with no varieties, a variety with no segments, a variety's name that's used
  twice, a control character, and text that isn't UTF-8.
- So is an invisible character, such as a zero-width space. One is only allowed in a comment, in a
  variety's name after a character that isn't ASCII, and as a byte-order mark at the start of any line.
- So are the slips that would otherwise be drawn as a new segment: `-B`, `B--`, a typographic dash
  before or after a name, and a word that ends in a colon.
- Other punctuation is part of a name. `x: A; B-; C` has a segment called `B-;`, read forward, and
  `a, b: A` is one variety.
- The vote on the order is only on pairs that some variety puts to it (rule 4). Every variety that has
  both segments then votes.
- In the vote on the order, a repeated segment counts where the variety first has it, and a reversed
  stretch counts as if it were put back.
- A segment that only occurs inside one variety's inversion is flipped, and that strand turns around
  to read it.
- In grouping strands, a lost start or end counts like any other rearrangement, by how many varieties share
  it. It's the same loss if a list is written from its other end.
- Alternatives of different lengths line up at the right, where they rejoin.
- Boxes aren't to scale, since the input has no lengths. The map is one row, however long.
- All the bends between two columns are as long as the steepest needs, so two neighbors that swap places
  can take 500 pixels to do it on a panel of 30 varieties, and 2,500 on one of 120.
- A shared strand's width grows with the square root of its varieties. If their names don't fit at its
  tips, the key lists them.
- Colors are used again on a map of more than 156 strands, so go by the names at the tips.
- However the input arrives, an `--out` file that has one of its nonblank lines is taken for the input, and
  refused with exit 2. A comment counts as a line, and spaces at a line's ends don't matter. An `--out` file
  that can't be read can't be compared, so it's left alone, with exit 3.
- The same input always gives the same map or report. A refused run leaves an earlier `--out` file as it
  was.
- `--report` gives a tab-separated table in place of the map, and ignores `--title`. It always has its
  headings. Directions are the file's, whatever the map flips, and names aren't quoted.
- A report compares each variety with the one that `--reference` names, where spaces count as they do in
  the file. By default that's the first variety whose list is among the commonest. An unknown name, or
  `--reference` without `--report`, exits with 2. A mistake in the file comes before an unknown name.
- A report finds a variety's changes in three steps:
  1. Match as many of its passes with the reference's as possible, in order, by segment and direction.
     In a tie, take the earliest positions in the reference, comparing first with first and so on, and
     then the earliest in the variety.
  2. What's left between two matches, or at an end, is a gap. If its two stretches have no segment in
     common, it's one change.
  3. Otherwise turn the variety's stretch, and match the two as in step 1. The reference's passes from
     the first of those matches to the last are an inversion. Each gap inside it is a change, written as
     turned. What's left on each side of it, as the file has it, goes back to step 2.
- An inversion's kind is `inversion`, and its `to` is its `from` turned, whatever changed inside. In any
  other change, each segment earns a word by its number of passes in the two whole lists. One that's
  taken out earns `deletion` if the variety has fewer, else `move`. One that's put in earns `insertion`
  if the reference has none, `repeat` if the variety has more, else `move`. The kind is those words, once
  each, in alphabetical order, joined by `+`.
- Rows go by position, then by fewest passes in `from`, then by their first variety's place in the file.
- `--short N` shows a segment's name as `…` and its last N characters, on the map's boxes and in a
  report's `after`, `from` and `to`. A name of N + 1 characters or fewer is shown whole. A letter with its
  accents is one character, and a direction's sign is none. A column is as wide as its shown names need.
- A strand's tooltip, varieties' names, the title and the messages about mistakes are never shortened.
- N is a whole number from 1 up. Anything else exits with 2 and names the option, and so does a number
  too large for 64 bits.
- A report on 500 related varieties of 2,000 segments takes no longer than their map.
