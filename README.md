# Plant Genome Strand Map

This command shows a genomics laboratory how its plant varieties differ. You describe each variety as an
ordered list of named DNA segments. The command draws an SVG map in which each variety is a colored strand
that threads through its segments, so you can see where it skips, repeats or reverses a stretch, and which
varieties do so together. It can also give a table of who shares each rearrangement.

![Twelve wheat varieties, with a shared inversion, deletion and repeat](examples/wheat.svg)

## Drawing a map

From the project's folder, these commands build the program as tmp/main, write a panel of four varieties,
and draw it. Open tmp/map.svg in a browser to see the map.

```sh
stet build
cat > tmp/panel.txt << 'END'
Col-0: A B C D
Ler-0: A C- B- D    # B C is reversed
Cvi-0: A C- B- D D  # and here D is repeated too
Bur-0: A B D        # C is missing
END
tmp/main tmp/panel.txt --title "Four varieties" --out tmp/map.svg
```

Each line has a variety's name, a colon, and its segments in order, separated by spaces or commas. `B-` is
read backward, and `B` or `B+` forward. A word that starts with `#` begins a comment.

Without a file, the command reads standard input, and without `--out`, it prints what it makes. The picture
at the top comes from [examples/wheat.txt](examples/wheat.txt):

```sh
tmp/main examples/wheat.txt --title "Twelve wheat varieties" --out tmp/wheat.svg
```

## Reading the map

- A box is a segment, and boxes above one another are alternatives.
- A strand runs from its dot to its arrowhead. It goes round the segments that it lacks, loops back
  to repeat one, and turns around to reverse one. In a browser, point at a strand to see its list.
- A strand that travels with a box's arrow reads that segment forward. Each time that a strand goes through
  a segment is called a pass.
- A dashed amber box is flipped, so its arrow points left. That means that most passes through it run backward.
- A thick strand is several varieties with the same list.
- Strands are grouped by their most widely shared rearrangement, which may be a lost start or end.
- Strands cross, but never merge or fork.

## Getting a report

`--report` gives a table in place of the map, with a row for each change from a reference variety. The
reference is the one that `--reference` names, or else the first whose list is among the commonest.

```sh
tmp/main tmp/panel.txt --report --reference Col-0
```

The table is separated by tabs, which are lined up here:

```text
reference  position  after  kind       from  to     count  varieties
Col-0      1         A      inversion  B C   C- B-  2      Ler-0:Cvi-0
Col-0      2         B      deletion   C     -      1      Bur-0
Col-0      4         D      repeat     -     D      1      Cvi-0
```

- `position` is how many of the reference's passes come before the change, and `after` is the last of
  them. `from` is the reference's stretch, and `to` replaces it. A `-` by itself means none.
- Directions are the file's, whatever the map flips.
- The kind is `inversion`, or else the words that the change's segments earn. One that's taken out is a
  `deletion` if the variety has fewer passes through it than the reference. One that's put in is an
  `insertion` if the reference has none, and a `repeat` if the variety has more. Any other is a `move`.
- A change inside an inversion has its own row, written as if the inversion were put back. To get a
  variety's list, make its other changes to the reference, and then turn its inversions. What's put in at
  an inversion's edge lies outside it.

NOTES.md has the steps that find the changes.

## Shortening long names

`--short N` shows a segment's name as `…` and its last N characters, on the map's boxes and in the report's
`after`, `from` and `to`. A column of the map is then only as wide as its short names need.

```sh
printf 'Julius: tel TraesCS1A02G000100\nMace: tel TraesCS1A02G000100-\n' | tmp/main --short 6 --report
```

```text
reference  position  after  kind       from     to        count  varieties
Julius     1         tel    inversion  …000100  …000100-  1      Mace
```

- A name of N + 1 characters or fewer is shown whole. A letter with its accents counts as one.
- So is a name that would look like another segment's. If a file has both `TraesCS1A02G000100` and
  `TraesCS1B02G000100`, `--short 6` leaves those two whole, and `--short 10` shortens them too.
- Pointing at a strand still shows the full names. Varieties' names, the title and messages are never cut.

## Names, mistakes and exit codes

Case matters in a name, but how its accents are stored doesn't. A name is shown as the file first writes it.

If a line has another colon outside a comment, the name's colon needs a plain space or a tab after it. So `a:A,B`
and `a: chr1:1-5` are fine, while `b chr1:1-5 chr1:6-9`, which has lost its colon, is refused.

The command won't save over your input. However the input arrives, an `--out` file that has one of its nonblank
lines is taken for it, and left alone.

| Exit code | What went wrong |
|-|-|
| 1 | The input has a mistake, and the message gives its line, or the input has no varieties. |
| 2 | An option is wrong, the reference is unknown, the input can't be read, or `--out` would overwrite it. |
| 3 | The map or report can't be written. |

## Limits and warnings

**You can still overwrite your input** with the shell's own `>` or `>>`, or by rewriting every line of the file
on its way in and then naming it in `--out`.

**Some slips in the file pass without a warning.**

- `b chr1:1-5`, which has lost its colon, is read as a variety `b chr1` with a segment `1-5`.
- `a: A,Bb:B,A`, where a line with a space after its colon has run into one without, is read as one variety.
- Stray punctuation becomes part of a name. So `B，C`, with a full-width comma, is one segment, `x: A; B-; C`
  has a segment `B-;` that's read forward, and `a, b: A` is one variety.
- A name can't start with `#`, so `b: A #2 B C` has only the segment `A`.

**The map can mislead.**

- The order of the segments comes from a vote. Unless most varieties have the very same list, it can miss an
  order that most of them follow. The strands read back exactly in any order.
- Since strands are grouped by their most widely shared rearrangement, two that share a rarer one may lie apart.
- On a tall map, a crossing can be long and shallow.
- Colors are used again on a map of more than 156 strands, so go by the names at the tips.
- Boxes aren't to scale, since the input has no lengths. The map is one row, however long.
- Names and the title have room for Latin, Greek and Cyrillic letters in bold Arial or Liberation Sans. Other
  fonts and scripts may not fit.

**The report is one exact account, and not a history.**

- Neighboring changes merge. Against `A B C D`, `A D` has one deletion of `B C`, so it shares no row with
  `A C D`.
- An inversion within an inversion can show as moves. Against `A B C D E`, `A D- C B- E` has two moves,
  since `C` still matches.
- So can one inversion, if it holds a segment that's read both ways. Against `A B T C T- D E`,
  `A D- T C- T- B- E` has two moves and an inversion of `C`.

**Names in a report aren't quoted,** so a spreadsheet may misread one that starts with `"`.

**Very long lists are slow.** A report's time grows with the square of a list's length. At a million passes,
each variety with a list of its own adds about 45 seconds, so a panel takes minutes. So does a map of a few
lists of 100,000 segments in unrelated orders.

## What's proved

The program reads the file, makes a plan of what's in which column and at what height, and draws that.
`stet prove` shows that the rules below hold for every input, unless the program panics. Those about the map
are proved of the plan and of the curves' measurements, and those about the report are proved of its rows.
Writing them out as SVG or text is only tested.

- No name counts as two segments or two varieties, however its accents are stored.
- Each variety is on exactly one strand. Varieties share a strand exactly when their whole lists
  match, and a strand is thick exactly when it's shared.
- A strand's route through the columns is unbroken, and gives back each of its varieties' exact
  segments, directions and repeats.
- A segment is flipped exactly when more than half of the passes through it run backward.
- No variety has two segments in one column, and boxes in one column don't touch.
- Wherever a strand crosses a column, it's wholly inside the box that it goes through. It's at least 6
  pixels from every other box there, from every other strand, and from its own other crossings.
- A list that more than half of the varieties have never goes left, unless it has a repeat or one of
  its segments is shown the other way. If some order lets every strand run from left to right, with no
  repeats, then they all do.
- However tall the map, a bend starts in the first third of the room for bends between two columns,
  and ends in the last third. That keeps a strand from arriving in a lane that another hasn't left yet.
- In a nest of turnarounds, the upright parts are clear of each other and of the column, and an outer
  one doesn't start to turn before an inner one.
- Each change that was found has one row of the report, which names exactly the varieties that have it.
  Varieties with the same list share all their rows.
- The default reference is the first variety whose list is among the commonest.
- With `--short`, a segment gets its short form, unless that's another segment's short form or whole name.
  Then it keeps its whole name. Two segments only get the same name if their whole names are the same, apart
  from how accents are stored. Without the option, every name is whole.
- No map or report is written until the input has been read without a mistake, and the `--out` file has passed
  the check that it isn't the input.

## What's checked on every run

The program checks three things as it goes, and panics if one fails. The proofs of the plan rest on the first two.

- The order has each segment once, and obeys the pairs that the vote settled.
- No segment or stretch of a strand is left without a place.
- In a report, each variety's changes give back its exact list.

## What's only tested

`stet test --scripts` tries the rest on examples and on generated panels.

- The three checks above pass, so the program doesn't panic. The third relies on turning a stretch around,
  which is only tested too.
- The file is read as it's written, each use of a name finds the right segment, and each kind of mistake gets
  its line number. `--reference` finds the variety that it names.
- Alternatives do get stacked, and related strands lie side by side.
- The order settles ties as NOTES.md says, and lets a strand run wholly from right to left. Only other
  varieties' repeats can flip a segment against the majority.
- The right turnarounds are put in one nest.
- The SVG shows the plan. The tests read it as a person would: the names at a strand's tips or in
  the key, the line from its dot to its arrowhead, and the small arrows on the way. They check that each
  strand gives back its list and grazes no box, that no straight part runs along another, and that two
  bends or two turnarounds only touch if they cross. They do so on generated and crowded panels, on one
  of 1,000 varieties and on one of a million passes.
- Nothing covers a dot, an arrowhead or a name, on panels of up to 100 strands.
- Names and the title have their room. Chromium measures a map for each Latin, Greek and Cyrillic letter,
  in Liberation Sans or Arial, whichever the machine has.
- A report has the right changes, kinds and counts, its rows and names are in order, and its text is right. It's
  compared with a slow, plain model on generated panels, and the matching with every possible one on short
  lists. On large panels, each variety is rebuilt from the printed table.
- A report on 500 related varieties of 2,000 segments takes no longer than their map.
- A short form is `…` and the last N characters, and a name of N + 1 characters or fewer isn't cut.
- `--short` changes nothing else. A map or report has to match the one for a file whose segments really
  have the short names, apart from the full names that pointing at a strand shows.
- The check on `--out` refuses the input itself, and any file that has one of its nonblank lines.
- A map or report is saved whole or not at all.

## The code

| In src/ | Job |
|-|-|
| main | Reads the options and the input, and saves the map or report |
| panel | Reads the file |
| strands | Gathers matching varieties, and flips segments |
| order, columns | Order the segments, and stack alternatives |
| routes | Threads each strand through the columns |
| kinship, lanes | Decide what goes above what |
| plan | Runs the steps from strands to lanes |
| geometry | Places the columns, bends and turnarounds |
| picture, legend, style | Write the SVG |
| matching, changes | Match a variety with the reference, and find its changes |
| report | Chooses the reference, and writes the table of who shares each change |
| shortening | Chooses the names that are shown for the segments |
| order_proofs, lane_proofs | Hold the terms and lemmas for those proofs |
| samples, ordering, tables | Make panels, their orders and expected reports for the tests |
| reader, collisions | Read the SVG back for the tests, and look for paint that meets |
| model | Makes the report slowly and plainly, for the tests to compare with |

| In test/ | Job |
|-|-|
| run.sh, overwrite.sh | Try the built command's options, and each way of sending it the input |
| large_maps.py, report.py, short.py | Check maps, reports and `--short` on large panels |
| lettering.py | Has Chromium measure the names and the title |
| panels.py, program.py | Make panels and run the program for those scripts |
| map_reader.py, collisions.py | Read a large map back, and look for paint that meets |
| pinches.py | Tests how collisions.py measures two bends |
| crowded/ | Holds panels that the tests of picture draw |
