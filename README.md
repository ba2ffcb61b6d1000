# Plant Genome Strand Map

A command that draws plant varieties as colored strands threading through shared segments of DNA. The
SVG shows where each one skips, repeats or reverses a stretch, and which varieties do so together.
With `--report`, it gives a table of who shares each rearrangement instead.

![Twelve wheat varieties, with a shared inversion, deletion and repeat](examples/wheat.svg)

## Running it

    stet build    # writes tmp/main
    tmp/main examples/wheat.txt --title "Twelve wheat varieties" --out tmp/wheat.svg
    printf 'Col-0: A B C D\nLer-0: A C- B- D\n' | tmp/main > tmp/small.svg
    tmp/main examples/wheat.txt --report --reference Dune --out tmp/wheat.tsv

Each line of the input is a variety's name, a colon, and its segments in order, separated by spaces
or commas. `B-` is read backward, and `B` or `B+` forward. A word that starts with `#` begins a comment.
Case matters in a name, but how its accents are stored doesn't, and a name is shown as the file first writes it.
A full-width comma is part of a name, so `B，C` is one segment.

If a line has another colon outside a comment, the name's colon needs a space or a tab after it. So `a:A,B` and
`a: chr1:1-5` are fine, while `b chr1:1-5 chr1:6-9`, which has lost its colon, is refused. But `b chr1:1-5` alone
still passes, as a variety `b chr1` with a segment `1-5`. So does `a: A,Bb:B,A`, where a line with the space has
run into one without.

It exits with 1 for a mistake in the input, 2 for a wrong option, an unknown reference, an unreadable file or
an `--out` file that has a line of the input, and 3 if the map or report can't be written.

## Reading the map

- A box is a segment, and boxes above one another are alternatives.
- A strand runs from its dot to its arrowhead. It goes round the segments that it lacks, loops back
  to repeat one, and turns around to reverse one. In a browser, point at a strand to see its list.
- A strand that travels with a box's arrow reads that segment forward. A dashed amber box is flipped,
  so its arrow points left.
- A thick strand is several varieties with the same list. Strands are grouped by their most widely
  shared rearrangement, which may be a lost start or end. So two that share a rarer one may lie apart.
- Names and the title have room for Latin, Greek and Cyrillic letters in bold Arial or Liberation Sans. Other
  fonts and scripts may not fit.
- Strands cross, but never merge or fork. On a tall map a crossing can be long and shallow.

## Reading the report

Each variety is compared with the one that `--reference` names, or else with the first whose list is
among the commonest. The table is tab-separated, with a row for each change. For the wheat panel it begins:

    reference  position  after  kind                from          to               count  varieties
    Alder      1         tel    deletion+insertion  Rht1          Rht2             2      Ember:Fallow
    Alder      2         Rht1   inversion           Ppd Vrn1 Glu  Glu- Vrn1- Ppd-  3      Dune:Ember:Fallow
    Alder      5         Glu    deletion            Lr34 Sr2      -                3      Garnet:Harvest:Ibis

- `position` is how many of the reference's passes come before the change, and `after` is the last of
  them. `from` is the reference's stretch, and `to` replaces it. A `-` by itself means none.
- Directions are the file's, whatever the map flips.
- The kind is `inversion`, or else the words that the change's segments earn. One that's taken out is a
  `deletion` if the variety has fewer passes through it than the reference. One that's put in is an
  `insertion` if the reference has none, and a `repeat` if the variety has more. Any other is a `move`.
- A change inside an inversion has its own row, written as if the inversion were put back. To get a
  variety's list, make its other changes to the reference, and then turn its inversions. What's put in at
  an inversion's edge lies outside it.

The table is one exact account, and not a history. NOTES.md has the steps that find it.

- Neighboring changes merge. Against `A B C D`, `A D` has one deletion of `B C`, so it shares no row with
  `A C D`.
- An inversion within an inversion can show as moves. Against `A B C D E`, `A D- C B- E` has two moves,
  since `C` still matches.
- So can one inversion, if it holds a segment that's read both ways. Against `A B T C T- D E`,
  `A D- T C- T- B- E` has two moves and an inversion of `C`.

Names aren't quoted, so a spreadsheet may misread one that starts with `"`.

## Shortening long names

`--short N` shows a segment's name as `…` and its last N characters, on the map's boxes and in the report's
`after`, `from` and `to`. A column is then only as wide as its short names need.

    printf 'Julius: tel TraesCS1A02G000100\nMace: tel TraesCS1A02G000100-\n' > tmp/genes.txt
    tmp/main tmp/genes.txt --short 6 --out tmp/genes.svg
    tmp/main tmp/genes.txt --short 6 --report

    reference  position  after  kind       from     to        count  varieties
    Julius     1         tel    inversion  …000100  …000100-  1      Mace

- A name of N + 1 characters or fewer is shown whole. A letter with its accents counts as one.
- So is a name that would look like another segment's. If a file has both `TraesCS1A02G000100` and
  `TraesCS1B02G000100`, `--short 6` leaves those two whole, and `--short 10` shortens them too.
- Pointing at a strand still shows the full names. Varieties' names, the title and messages are never cut.

## What's proved and what's tested

The program reads the file, makes a plan of what's in which column and at what height, and draws that.

**One thing is proved of reading:** no name counts as two segments or two varieties, however its accents are
stored. That each use of a name finds the right segment is only tested.

**These are proved of the finished plan,** for every panel on which it's finished:

- Each variety is on exactly one strand. Varieties share a strand exactly when their whole lists
  match, and a strand is thick exactly when it's shared.
- A strand's route through the columns is unbroken, and gives back each of its varieties' exact
  segments, directions and repeats.
- A segment is flipped exactly when more than half of the passes through it run backward.
- No variety has two segments in one column, and boxes in one column don't touch.
- Wherever a strand crosses a column, it's wholly inside the box that it goes through. It's at least 6
  pixels from every other box there, from every other strand, and from its own other crossings.
- A list that more than half of the varieties have never goes left, unless it has a repeat or one of
  its segments is shown the other way. If some order lets every strand run from left to right, with no
  repeats, then they all do.

Two things that those proofs rest on are checked on every run, and the program panics if either
fails: that the order has each segment once and obeys the pairs that the vote settled, and that no
segment or stretch of a strand was left without a place. That it doesn't panic is only tested.

**Two things are proved of the curves' measurements,** before they're drawn:

- However tall the map, a bend starts in the first third of the room for bends between two columns,
  and ends in the last third. That keeps a strand from arriving in a lane that another hasn't left yet.
- In a nest of turnarounds, the upright parts are clear of each other and of the column, and an outer
  one doesn't start to turn before an inner one. Finding which belong in one nest is only tested.

**These are proved of the report's rows,** before they're written as text:

- Each change that was found has one row, which names exactly the varieties that have it. Varieties with
  the same list share all their rows.
- The default reference is the first variety whose list is among the commonest.

That a variety's changes give back its exact list is checked for every report, and the program panics if
they don't. That it doesn't panic is only tested. So is turning a stretch around, which that check relies on.

**These are proved of the names that `--short` chooses,** before they're drawn or written:

- Two segments only get the same name if their whole names are the same, apart from how accents are stored.
- A segment gets its short form, unless that's another segment's short form or whole name. Then it keeps
  its whole name.
- Without the option, every name is whole.

The short form itself is only tested: that it's `…` and the last N characters, and that a name of N + 1
characters or fewer isn't cut.

**One thing is proved of saving:** nothing is written until the input has been read without a mistake,
and the `--out` file has passed a check that it isn't the input, and has none of its nonblank lines. The check
itself is only tested, and so is saving the map or report whole or not at all. You can still overwrite your
input in these ways:

- with the shell's own `>` or `>>`
- by rewriting every line of the file on its way in, and then naming it in `--out`

**The rest is only tested:**

- Reading the file, and the line number of each kind of mistake.
- That alternatives do get stacked, and that related strands lie side by side.
- That the SVG shows the plan. The tests read it as a person would: the names at a strand's tips or in
  the key, the line from its dot to its arrowhead, and the small arrows on the way. They check that each
  strand gives back its list and grazes no box, that no straight part runs along another, and that two
  bends or two turnarounds only touch if they cross. They do so on generated and crowded panels, on one
  of 1,000 varieties and on one of a million passes.
- That nothing covers a dot, an arrowhead or a name, on panels of up to 100 strands.
- That names and the title have their room. Chromium measures a map for each Latin, Greek and Cyrillic letter,
  in Liberation Sans or Arial, whichever the machine has.
- The rest of the order: ties, strands that run wholly from right to left, and that only other
  varieties' repeats can flip a segment against the majority. The order comes from a vote, so unless
  most varieties have the very same list, it can miss an order that most of them follow. The strands
  read back exactly in any order.
- Finding the variety that `--reference` names.
- Which changes a report finds, their kinds, the counts, the order of the rows and names, and the table's
  text. These are compared with a slow, plain model on generated panels, and the matching with every
  possible one on short lists. On large panels, each variety is rebuilt from the printed table.
- That `--short` changes nothing else. A map or report has to match the one for a file whose segments really
  have the short names, apart from the full names that pointing at a strand shows.
- That a report on 500 related varieties of 2,000 segments takes no longer than their map. Its time grows
  with the square of a list's length. At a million passes, each variety with a list of its own adds about
  45 seconds, so a panel takes minutes.

## The code

| In src/ | Job |
|-|-|
| panel | Reads the file |
| strands | Gathers matching varieties, and flips segments |
| order, columns | Order the segments, and stack alternatives |
| routes | Threads each strand through the columns |
| kinship, lanes | Decide what goes above what |
| plan | Runs the steps above |
| geometry | Places the columns, bends and turnarounds |
| picture, legend, style | Write the SVG |
| matching, changes | Match a variety with the reference, and find its changes |
| report | Chooses the reference, and writes the table of who shares each change |
| shortening | Chooses the names that are shown for the segments |
| order_proofs, lane_proofs | Hold the terms and lemmas for those proofs |
| samples, reader, collisions | Make panels for the tests, read the SVG back, and look for paint that meets |
| model | Makes the report slowly and plainly, for the tests to compare with |
