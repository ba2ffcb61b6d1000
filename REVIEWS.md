# Reviews

## 2027-01-07, a second look after `--short`

The code hasn't changed since the review below, and its here-string bug is still there. That one is worse.

### Bugs

**1. Strands that have lost the same end aren't grouped.** This is mild, since each strand still reads back
exactly, and the report is right.

    ref: A B C D E
    p: A C D
    q: A B D
    x: A B- C D E
    y: A B C- D E

- Right answer: p and q lie side by side. README.md says that strands are grouped by their most widely shared
  rearrangement, and SPEC.md that the map lets a researcher spot who shares one. The loss of `E` is the only
  one that's shared here, and `--report` has it as a deletion in `p:q`.
- What it did: drew ref, q, y, x and p from top to bottom, with two unrelated strands between p and q. A lost
  first segment does the same. With `Z` added to the end of every line, p and q are neighbors.

### For the owner to decide

NOTES.md allows each of these, but each gives a misleading answer with no warning.

- **One plain inversion can be reported as moves, if it holds a segment that's read both ways,** as copies of a
  transposon often are. Against `A B T C T- D E`, `A D- T C- T- B- E` is just `B T C T- D` turned. The report
  has two moves and an inversion of `C` alone. README.md only warns of an inversion within an inversion.
- **A missing colon isn't noticed when the segments are named by position,** as in the ticket's `chr4:100-200`.
  After `a: chr1:1-5 chr1:6-9`, the line `b chr1:1-5 chr1:6-9` is a variety `b chr1` with a new segment `1-5`.
- **A full-width comma joins two segments.** `b: A B，C` has a new segment `B，C`.

### A fault in a test

test/large.py can report a pinch where there's none, on very thick strands. With 60 varieties of `B A B D` and
15 of `A- B C C`, its `distance_between` gives 85.6 for two bends that need 88. They're really 93.7 apart, and
Chromium shows the gap. The gate's own panels don't meet this.

### What I tried, and found right

- Rule 7, on 32,000 generated panels with up to 5,000 varieties on a strand, by test/large.py's checks with an
  exact distance between bends. A search for the closest two bends got down to 0.35 pixels, but no overlap.
- The order, on 15,000 panels with moves, repeats and ties, against a model of the vote. They had no reversals.
- 144,700 Unicode characters, each inside a segment's name. Every map was well-formed, and apart from spaces, only
  U+FFFE and U+FFFF were accepted and not shown as given. Long Cyrillic and Arabic labels fit in Chromium.
- Options that are repeated, joined or empty, and paths that aren't UTF-8 or go through `..`, a dangling link
  or a loop. Standard input and output that are closed, and input that's been partly read.
- Saving from two runs at once, past a limit on file size, and with an interrupt. The file was always whole.
- Ten large panels, among them 200,000 matching varieties, 3,000 varieties with four alleles of 500 genes, long
  tandem repeats and rotated circles. No map or report took 4 s.

## 2027-01-07, after `--short`

### Bugs

**1. A large here-string lets `--out` overwrite the input.** In bash 5.2:

    for i in $(seq 9000); do echo "v$i: A B C"; done > in    # 116 KB
    tmp/main --out in <<< "$(grep -v '^v7:' in)"

- Right answer: exit with 2, and leave `in` as it was. Rule 8 in NOTES.md says that no map or report
  overwrites the input, except by the shell's `>` or `>>`, or a pipeline that rewrites every line. This is
  neither, since 8,999 of the lines arrive unchanged. The same command is refused with 100 lines, and so is
  `grep -v '^v7:' in | tmp/main --out in` with all 9,000.
- What it did: exited with 0 and no message, and replaced `in` with the SVG, so the panel was lost. With
  `--report`, it replaced it with the table. It takes a slip in `--out` too, so it will be rare.

### For the owner to decide

README.md or NOTES.md allows each of these, but each could hurt a user.

- **A pipeline that changes every line may save over its source.** `sed 's/Gene/G/g' in | tmp/main --out in`
  exits with 0, and the panel is lost.
- **A slip in the file can give a wrong answer with no warning.**
  - Joining a file `a:A,B`, with no last newline, to one that starts `b:B,A` loses the variety b, and gives
    a the segment `Bb:B`. With a space after the colon, it's refused.
  - `b: A #2 B C` is reported as a deletion of `B C`, and a variety called `#3` is left out.
  - `x: A; B-; C` has a new segment `B-;`, and no inversion.
  - `é` stored in two ways is two segments, so a report says that `é` was replaced by `é`. In the same way,
    `--reference José` doesn't find a `José` that's stored the other way.
- **A report on very long lists takes minutes.** Twelve varieties of 500,000 segments, eleven of them with one
  segment deleted, took 132 s for 11 rows. Their map took 10 s.
- **A variety's name that starts with `"` and has no other can hide rows.** Names aren't quoted, so with
  `a: A B C`, `b: A` and `"c: B C`, Python's CSV reader takes b's row for part of c's name.
- **The vote can miss the order that most varieties follow,** which SPEC.md asks for. With `x: B A D C E`,
  `y: A B C D E` and `z: B C D E`, two strands turn around where one would do.
- **Wide letters can run into a box's arrow,** as `…ШЮЖЩШЮ` does in Chromium.

Also, a map of long lists in unrelated orders is slow. Three shuffles of 100,000 segments took 98 s, and five
varieties with thousands of shuffled contigs took 27 s. I don't count it as a bug, since nobody could read
such a map.

### What I tried, and found right

- About 74,000 generated panels, with repeats, inversions, ties, shared lists and names that end alike, with
  and without `--short` and `--reference`. Each report matched a new model written from NOTES.md. Each map
  had the right flips, and read back exactly by test/large.py's reader.
- `--short` with odd and extreme numbers, accents, flags, Korean, Thai and Hindi, and names that have `…`,
  `-` or `#` in them. Markup and control characters in names and titles still gave well-formed SVG.
- The input reached through hard and symbolic links, `/dev/stdin`, `/dev/fd/3`, `<>`, `<( )` and a named
  pipe. A file given twice or cut short, the program piped into itself, and output that can't be written.
- Times on 28 large panels of different shapes. On each one of 500 varieties by 2,000 segments, the report
  was quicker than the map.
