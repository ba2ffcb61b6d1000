# Plant Genome Strand Map

A command that draws plant varieties as colored strands threading through shared segments of DNA. The
SVG shows where each one skips, repeats or reverses a stretch, and which varieties do so together.

![Twelve wheat varieties, with a shared inversion, deletion and repeat](examples/wheat.svg)

## Running it

    stet build    # writes tmp/main
    tmp/main examples/wheat.txt --title "Twelve wheat varieties" --out tmp/wheat.svg
    printf 'Col-0: A B C D\nLer-0: A C- B- D\n' | tmp/main > tmp/small.svg

Each line of the input is a variety's name, a colon, and its segments in order, separated by spaces
or commas. `B-` is read backward, and `B` or `B+` forward. A word that starts with `#` begins a comment.

It exits with 1 for a mistake in the input, 2 for a wrong option or an unreadable file, and 3 if the
map can't be written.

## Reading the map

- A box is a segment, and boxes above one another are alternatives.
- A strand runs from its dot to its arrowhead. It goes round the segments that it lacks, loops back
  to repeat one, and turns around to reverse one. In a browser, point at a strand to see its list.
- A strand that travels with a box's arrow reads that segment forward. A dashed amber box is flipped,
  so its arrow points left.
- A thick strand is several varieties with the same list. Strands are grouped by their most widely
  shared rearrangement, so two that share a rarer one may lie apart.
- Strands cross, but never merge or fork. On a tall map a crossing can be long and shallow.

## What's proved and what's tested

The program reads the file, makes a plan of what's in which column and at what height, and draws that.

**These are proved of the finished plan,** for every panel on which it's finished:

- Each variety is on exactly one strand. Varieties share a strand exactly when their whole lists
  match, and a strand is thick exactly when it's shared.
- A strand's route through the columns is unbroken, and gives back each of its varieties' exact
  segments, directions and repeats.
- A segment is flipped exactly when more than half of the passes through it run backward.
- No variety has two segments in one column, and boxes in one column don't touch.
- Wherever a strand crosses a column, it's wholly inside the box that it goes through. It's at least 6
  pixels from every other box there, from every other strand, and from its own other crossings.
- A list that more than half of the varieties have never goes left, unless it has a repeat or one of
  its segments is shown the other way. If some order lets every strand run from left to right, with no
  repeats, then they all do.

Two things that those proofs rest on are checked on every run, and the program panics if either
fails: that the order has each segment once and obeys the pairs that the vote settled, and that no
segment or stretch of a strand was left without a place. That it doesn't panic is only tested.

**Two things are proved of the drawing:**

- However tall the map, a bend starts in the first third of the room for bends between two columns,
  and ends in the last third. That keeps a strand from arriving in a lane that another hasn't left yet.
- In a nest of turnarounds, the upright parts are clear of each other and of the column, and an outer
  one doesn't start to turn before an inner one. Finding which belong in one nest is only tested.

**One thing is proved of saving:** no file is written until the input has been read without a mistake,
and that file has passed the check that it isn't the input. The check itself is only tested, and so is
saving the map whole or not at all. The check can't protect a file from a pipeline that rewrites every
line of it, or from the shell's own `>` or `>>`.

**The rest is only tested:**

- Reading the file, and the line number of each kind of mistake.
- That alternatives do get stacked, and that related strands lie side by side.
- That the SVG shows the plan. The tests read it as a person would: the names at a strand's tips or in
  the key, the line from its dot to its arrowhead, and the small arrows on the way. They check that each
  strand gives back its list and grazes no box, that no straight part runs along another, and that two
  bends or two turnarounds only touch if they cross. They do so on generated and crowded panels, on one
  of 1,000 varieties and on one of a million passes.
- That nothing covers a dot, an arrowhead or a name, on panels of up to 100 strands. A name's
  width is an estimate, since the viewer picks the font.
- The rest of the order: ties, strands that run wholly from right to left, and that only other
  varieties' repeats can flip a segment against the majority. The order comes from a vote, so unless
  most varieties have the very same list, it can miss an order that most of them follow. The strands
  read back exactly in any order.

## The code

| In src/ | Job |
|-|-|
| panel | Reads the file |
| strands | Gathers matching varieties, and flips segments |
| order, columns | Order the segments, and stack alternatives |
| routes | Threads each strand through the columns |
| kinship, lanes | Decide what goes above what |
| plan | Runs the steps above |
| geometry | Places the columns, bends and turnarounds |
| picture, legend, style | Write the SVG |
| order_proofs, lane_proofs | Hold the terms and lemmas for those proofs |
| samples, reader, collisions | Make panels for the tests, read the SVG back, and look for paint that meets |
