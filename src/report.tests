import random
import ./model
import ./samples { SmallPanel }
import ./tables { table_of }

fn reference(text: Str, name: Str?) -> Text {
  find_reference(panel.parse(text).varieties, name)?.name else "unknown"
}

test reference {
  "x: A\ny: B\nz: B", none              => "y"
  "x: A\ny: B\nz: C", none              => "x"
  "w: C\nx: A\ny: B\nz: B\nzz: A", none => "x"  // The first variety wins, not the first pair.
  "x: A B\ny: B- A-\nz: B- A-", none    => "y"
  "x: A\ny: A\nz: B", "y"               => "y"
  "x: A\nCol \t 0: B", " Col  0 "       => "Col 0"
  "x: A", "X"                           => "unknown"
  "x: A", ""                            => "unknown"
}

test "the reference is found by any way of storing its name, and by no other name" {
  for forms in samples.spellings {
    for written in forms {
      for given in samples.spellings.flat_map(row => row) {
        expect reference("x: A\n{written}: B", given)
          == if forms.has(given) { written } else { "unknown" }
      }
    }
  }
}

fn report_on(text: Str, short: Kept? = none) -> Text {
  described = panel.parse(text)
  write(described, find_reference(described.varieties, none) else panic("there's a variety"), short)
}

test "the wheat panel's shared changes" {
  file = """
    Alder:    tel Rht1 Ppd Vrn1 Glu Lr34 Sr2 Cbf Psy- Gpc cen
    Birch:    tel Rht1 Ppd Vrn1 Glu Lr34 Sr2 Cbf Psy- Gpc cen
    Cedar:    tel Rht1 Ppd Vrn1 Glu Lr34 Sr2 Cbf Psy- Gpc cen
    Dune:     tel Rht1 Glu- Vrn1- Ppd- Lr34 Sr2 Cbf Psy- Gpc cen
    Ember:    tel Rht2 Glu- Vrn1- Ppd- Lr34 Sr2 Cbf Psy- Gpc cen
    Fallow:   tel Rht2 Glu- Vrn1- Ppd- Lr34 Sr2 Cbf Psy Gpc cen
    Garnet:   tel Rht1 Ppd Vrn1 Glu Cbf Psy- Gpc cen
    Harvest:  tel Rht1 Ppd Vrn1 Glu Cbf Psy- Gpc cen
    Ibis:     tel Rht1 Ppd Vrn1 Glu Cbf Psy- cen
    Juniper:  tel Rht1 Ppd Vrn1 Glu Lr34 Sr2 Cbf Cbf Psy- Gpc cen
    Kestrel:  tel Rht1 Ppd Vrn1 Glu Lr34 Sr2 Cbf Cbf Cbf Psy- Gpc cen
    Larkspur: tel Rht1 Ppd Vrn1 Glu Yr9 Sr31 Cbf Psy- Gpc cen
    """
  rows = """
    Alder | 1 | tel  | deletion+insertion | Rht1         | Rht2            | 2 | Ember:Fallow
    Alder | 2 | Rht1 | inversion          | Ppd Vrn1 Glu | Glu- Vrn1- Ppd- | 3 | Dune:Ember:Fallow
    Alder | 5 | Glu  | deletion           | Lr34 Sr2     | -               | 3 | Garnet:Harvest:Ibis
    Alder | 5 | Glu  | deletion+insertion | Lr34 Sr2     | Yr9 Sr31        | 1 | Larkspur
    Alder | 8 | Cbf  | repeat             | -            | Cbf             | 1 | Juniper
    Alder | 8 | Cbf  | repeat             | -            | Cbf Cbf         | 1 | Kestrel
    Alder | 8 | Cbf  | inversion          | Psy-         | Psy             | 1 | Fallow
    Alder | 9 | Psy- | deletion           | Gpc          | -               | 1 | Ibis
    """
  expect report_on(file) == table_of(rows)
}

test "ties go to the earliest passes, and a repeat counts in the whole list" {
  file = """
    swap: A C B D B E
    r1: A B C D B E
    r2: A B C D B E
    short: A B E
    twice: A B C B C D B E
    ends: X A B C D B
    short2: A B E
    """
  rows = """
    r1 | 0 | - | insertion | -     | X   | 1 | ends
    r1 | 1 | A | move      | -     | C   | 1 | swap
    r1 | 2 | B | move      | C     | -   | 1 | swap
    r1 | 2 | B | deletion  | C D B | -   | 2 | short:short2
    r1 | 3 | C | repeat    | -     | B C | 1 | twice
    r1 | 5 | B | deletion  | E     | -   | 1 | ends
    """
  expect report_on(file) == table_of(rows)
}

test "an inversion is shared whatever changed inside it or at its edge" {
  file = """
    ref: A B C D E F
    plain: A E- D- C- B- F
    inside: A E- D- X- B- F
    upright: A B X D E F
    edge: A Y E- D- C- B- F
    singles: A B- C- D E F
    """
  rows = """
    ref | 1 | A | insertion          | -       | Y           | 1 | edge
    ref | 1 | A | inversion          | B       | B-          | 1 | singles
    ref | 1 | A | inversion          | B C D E | E- D- C- B- | 3 | plain:inside:edge
    ref | 2 | B | deletion+insertion | C       | X           | 2 | inside:upright
    ref | 2 | B | inversion          | C       | C-          | 1 | singles
    """
  expect report_on(file) == table_of(rows)
}

test "the same stretch gets a row for each kind, and a nested inversion shows as moves" {
  file = """
    ref: A B C D E
    lost: A C D E
    moved: A C D E B-
    mixed: A C D E B X A
    nested: A D- C B- E
    """
  rows = """
    ref | 1 | A | deletion              | B | -     | 1 | lost
    ref | 1 | A | move                  | B | -     | 2 | moved:mixed
    ref | 1 | A | move                  | B | D-    | 1 | nested
    ref | 3 | C | move                  | D | B-    | 1 | nested
    ref | 5 | E | move                  | - | B-    | 1 | moved
    ref | 5 | E | insertion+move+repeat | - | B X A | 1 | mixed
    """
  expect report_on(file) == table_of(rows)
}

test "a panel with no changes has only the headings" {
  expect report_on("x: A B- A\ny: A+, B-, A") == table_of("")
}

test "directions are the file's, and names are in its order whichever strand they're on" {
  rows = """
    r | 1 | A | inversion | B | B- | 3 | z:y:x
    r | 3 | C | insertion | - | X  | 1 | y
    """
  expect report_on("r: A B C\nz: A B- C\ny: A B- C X\nx: A B- C\ns: A B C") == table_of(rows)
  expect report_on("r: A- B\ns: A- B\nx: A B") == table_of("r | 0 | - | inversion | A- | A | 1 | x")
}

test "it agrees with the model on a family" (seed: u64) {
  var rng = random.new(seed)
  var lists: List<List<Text>> = [samples.any_list(edit rng)]
  for _ in 0..rng.below(10) {
    parent = copy lists[rng.below(lists.size)]
    lists.push(
      if rng.below(3) == 0 { parent } else { samples.after_changes_of_any_size(parent, edit rng) }
    )
  }

  rng.shuffle(edit lists)
  expect report_on(samples.file(lists)) == model.report(lists)
}

test "it agrees with the model on unrelated lists" (small: SmallPanel) {
  expect report_on(small.file()) == model.report(small.lists())
}

test "changes to segments that end alike keep their own rows, and can be told apart" {
  file = """
    Chinese Spring: telomere Traes1A100 Traes1A200
    Julius: telomere Traes1B100 Traes1A200
    Norin 61: telomere Traes1D100 Traes1A200-
    """
  rows = """
    Chinese Spring | 1 | …ere       | deletion+insertion | Traes1A100 | Traes1B100 | 1 | Julius
    Chinese Spring | 1 | …ere       | deletion+insertion | Traes1A100 | Traes1D100 | 1 | Norin 61
    Chinese Spring | 2 | Traes1A100 | inversion          | …200       | …200-      | 1 | Norin 61
    """
  expect report_on(file, short: 3) == table_of(rows)
}

test "shortening changes nothing in a report but the segments' names" (small: SmallPanel) {
  (file, renamed) = samples.with_long_names(small.lists())
  expect report_on(file, short: 2) == report_on(renamed)
}
