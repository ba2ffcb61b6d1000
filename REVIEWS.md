# Reviews

## 2027-01-07, after `--short`

### Bugs

**1. A large here-string lets `--out` overwrite the input.** In bash 5.2:

    for i in $(seq 9000); do echo "v$i: A B C"; done > in    # 116 KB
    tmp/main --out in <<< "$(grep -v '^v7:' in)"

- Right answer: exit with 2, and leave `in` as it was. Rule 8 in NOTES.md says that no map or report
  overwrites the input, except by the shell's `>` or `>>`, or a pipeline that rewrites every line. This is
  neither, since 8,999 of the lines arrive unchanged. The same command is refused with 100 lines, and so is
  `grep -v '^v7:' in | tmp/main --out in` with all 9,000.
- What it did: exited with 0 and no message, and replaced `in` with the SVG, so the panel was lost. With
  `--report`, it replaced it with the table. It takes a slip in `--out` too, so it will be rare.

### For the owner to decide

README.md or NOTES.md allows each of these, but each could hurt a user.

- **A pipeline that changes every line may save over its source.** `sed 's/Gene/G/g' in | tmp/main --out in`
  exits with 0, and the panel is lost.
- **A slip in the file can give a wrong answer with no warning.**
  - Joining a file `a:A,B`, with no last newline, to one that starts `b:B,A` loses the variety b, and gives
    a the segment `Bb:B`. With a space after the colon, it's refused.
  - `b: A #2 B C` is reported as a deletion of `B C`, and a variety called `#3` is left out.
  - `x: A; B-; C` has a new segment `B-;`, and no inversion.
  - `é` stored in two ways is two segments, so a report says that `é` was replaced by `é`. In the same way,
    `--reference José` doesn't find a `José` that's stored the other way.
- **A report on very long lists takes minutes.** Twelve varieties of 500,000 segments, eleven of them with one
  segment deleted, took 132 s for 11 rows. Their map took 10 s.
- **A variety's name that starts with `"` and has no other can hide rows.** Names aren't quoted, so with
  `a: A B C`, `b: A` and `"c: B C`, Python's CSV reader takes b's row for part of c's name.
- **The vote can miss the order that most varieties follow,** which SPEC.md asks for. With `x: B A D C E`,
  `y: A B C D E` and `z: B C D E`, two strands turn around where one would do.
- **Wide letters can run into a box's arrow,** as `…ШЮЖЩШЮ` does in Chromium.

Also, a map of long lists in unrelated orders is slow. Three shuffles of 100,000 segments took 98 s, and five
varieties with thousands of shuffled contigs took 27 s. I don't count it as a bug, since nobody could read
such a map.

### What I tried, and found right

- About 74,000 generated panels, with repeats, inversions, ties, shared lists and names that end alike, with
  and without `--short` and `--reference`. Each report matched a new model written from NOTES.md. Each map
  had the right flips, and read back exactly by test/large.py's reader.
- `--short` with odd and extreme numbers, accents, flags, Korean, Thai and Hindi, and names that have `…`,
  `-` or `#` in them. Markup and control characters in names and titles still gave well-formed SVG.
- The input reached through hard and symbolic links, `/dev/stdin`, `/dev/fd/3`, `<>`, `<( )` and a named
  pipe. A file given twice or cut short, the program piped into itself, and output that can't be written.
- Times on 28 large panels of different shapes. On each one of 500 varieties by 2,000 segments, the report
  was quicker than the map.
