# Plant Genome Strand Map

A command that draws plant varieties as colored strands threading through shared segments of DNA. The
SVG shows where each one skips, repeats or reverses a stretch, and which varieties do so together.

![Twelve wheat varieties, with a shared inversion, deletion and repeat](examples/wheat.svg)

## Running it

    stet build    # writes tmp/main
    tmp/main examples/wheat.txt --title "Twelve wheat varieties" --out tmp/wheat.svg
    printf 'Col-0: A B C D\nLer-0: A C- B- D\n' | tmp/main > tmp/small.svg

Each line of the input is a variety's name, a colon, and its segments in order, separated by spaces
or commas. `B-` is read backward, and `B` or `B+` forward. A word that starts with `#` begins a comment.

It exits with 1 for a mistake in the input, 2 for a wrong option or an unreadable file, and 3 if the
map can't be written.

## Reading the map

- A box is a segment, and boxes above one another are alternatives.
- A strand runs from its dot to its arrowhead. It goes round the segments that it lacks, loops back
  to repeat one, and turns around to reverse one. In a browser, point at a strand to see its list.
- A strand that travels with a box's arrow reads that segment forward. A dashed amber box is flipped,
  so its arrow points left.
- A thick strand is several varieties with the same list. Strands that share a rearrangement are laid
  side by side where they can be.
- Strands cross, but never merge or fork. On a tall map a crossing can be long and shallow.

## What's proved and what's tested

These are proved of the steps that plan the map, for every input on which they finish:

- Varieties share a strand exactly when their whole lists match, and none is left out.
- A segment is flipped exactly when more than half of the passes through it run backward.
- A strand's route through the columns is unbroken, and gives back its exact segments, directions and
  repeats.
- No variety has two segments in one column.

One thing is proved of the drawing: however tall the map, a bend starts in the first third of the room
for bends between two columns, and ends in the last third. That's what keeps a strand from arriving in
a lane that another hasn't left yet. That no strand runs along another in the finished picture is only
tested.

Reading the file, joining those steps together and the rest of turning the plan into pixels are only
tested too. The tests follow each strand through the SVG's own shapes, and check that no straight part
of a strand runs along another, on generated panels, on crowded ones and on one of a million passes.
On all but the large ones they check that no strand grazes a box. On small panels with thick and thin
strands, they check that two bends only touch if they cross. Saving whole or not at all, and never
over the input, is tested too.

The left-to-right order is only tested. It comes from a vote, so where the varieties disagree a lot it
may not be the best that's possible. The strands read back exactly in any order.

## The code

| In src/ | Job |
|-|-|
| panel | Reads the file |
| strands | Gathers matching varieties, and flips segments |
| order, columns | Order the segments, and stack alternatives |
| routes | Threads each strand through the columns |
| kinship, lanes | Decide what goes above what |
| plan | Runs the steps above |
| geometry | Places the columns, bends and turnarounds |
| picture, legend, style | Write the SVG |
