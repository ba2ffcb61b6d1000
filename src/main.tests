// These tests run the real main on a simulated machine.
import random
import server/scenarios { CommandResult, check_all_or_nothing, read_file, run_command, write_file }
import ./reader
import ./samples { SmallPanel }
import ./tables { table_of }

const sample = "# Two varieties\nCol-0: A B+ C D\nLer-0: A, C-, B-, D, D\n"

// The machine starts with the sample in the file `in`.
fn with_tool(scene: fn()) {
  scenarios.run(main, autostart: false, files: [("in", sample)], scene)
}

// What the command makes, and the option that asks for it.
table Product | option: Str {
  map         | ""
  report      | "--report"
}

// Runs a command that should be refused. Expects that it prints nothing on standard output, and
// that it changes no file and makes none.
fn run_refused(arguments: Str, input: Str = "") -> CommandResult {
  before = all_files()
  ended = run_command(arguments, input)
  expect ended.stdout == "" and all_files() == before
  ended
}

fn all_files() -> Map<Text, List<u8>> { scenarios.main_host().edit_disk(disk => copy disk.files) }

fn refusal(exit_code: Int, message: Str) -> CommandResult {
  CommandResult { exit_code, stderr: "strandmap: {message}\n" }
}

// Reading the input

test "reads a file or standard input" with scenarios {
  with_tool(() => {
    expected = CommandResult {
      stdout: picture.draw(panel.parse(sample), "Plant genome strand map").xml(),
    }

    expect run_command("in") == expected
    expect run_command("", input: sample) == expected
    expect run_command("-", input: sample) == expected
  })
}

test "reads files from Windows that were joined, with their comments and odd names" with scenarios {
  with_tool(() => {
    first = "\u{feff}Col-0#1: A,B,C,#old\r\n"
    second = "\u{feff}# batch: two\r\nGolden   Promise:\tA; B- C\r\n"
    write_file("joined.txt", first + second)
    rows = """
      Col-0#1 | 0 | - | deletion+insertion | A | A; | 1 | Golden Promise
      Col-0#1 | 1 | A | inversion          | B | B- | 1 | Golden Promise
      """
    expect run_command("joined.txt --report") == CommandResult { stdout: table_of(rows) }
  })
}

test "a file that's missing is refused" with scenarios {
  with_tool(() => {
    expect run_refused("x") == refusal(2, "\"x\": no such file or folder")
  })
}

test "a mistake in the input is refused with its line number" with scenarios {
  with_tool(() => {
    expect run_refused("", input: "x: A\ny:") == refusal(1, "line 2: 'y' has no segments")
    expect run_refused("--report", input: "a: A B\nb: A B-\u{200b}\n")
      == refusal(1, "line 2: the line has an invisible character, U+200B")
  })
}

test "a missing colon or newline is refused, though the line has another colon" with scenarios {
  with_tool(() => {
    message =
      "a variety's name needs a colon and a space after it, since the line has another colon"
    expect run_refused("--report", input: "a: chr1:1-5 chr1:6-9\nb chr1:1-5 chr1:6-9\n")
      == refusal(1, "line 2: {message}")
    expect run_refused("", input: "# two files, joined\nc:A,B\na:A,Bb:B,A\n")
      == refusal(1, "line 3: {message}")
  })
}

test "a name's colon needs no space if any other is in a comment" with scenarios {
  with_tool(() => {
    input = "a:A,B # from chr1:1-9\nb: A chr1:1-5 B\nc:\tA,chr1:1-5,B\nd:A B\n"
    expect run_command("--report", input)
      == CommandResult { stdout: table_of("a | 1 | A | insertion | - | chr1:1-5 | 2 | b:c") }
  })
}

test "a name is one name however its accent is stored, and is shown as it's first written"
    with scenarios {
  with_tool(() => {
    input = """
      b: A cafe\u{301} C
      Jos\u{e9}: A caf\u{e9} C
      c: A caf\u{e9}- C
      d: A cafe\u{301}- C
      e: A cafe C
      """
    rows = """
      Jos\u{e9} | 1 | A | inversion          | cafe\u{301} | cafe\u{301}- | 2 | c:d
      Jos\u{e9} | 1 | A | deletion+insertion | cafe\u{301} | cafe         | 1 | e
      """
    expect run_command("--report --reference Jose\u{301}", input)
      == CommandResult { stdout: table_of(rows) }

    alike = "a: A caf\u{e9} C\nb: A cafe\u{301} C\n"
    expect run_command("--report", input: alike) == CommandResult { stdout: table_of("") }
    expect reader.lines(run_command("", input: alike).stdout).size == 1
  })
}

test "a variety that's named with its accent stored both ways is named twice" with scenarios {
  with_tool(() => {
    expect run_refused("", input: "Jos\u{e9}: A B\nJose: A B\nJose\u{301}: A B-\n")
      == refusal(1, "line 3: there's already a variety called 'Jos\u{e9}'")
  })
}

// Options of the map and the report

test "an unknown option is refused" with scenarios {
  with_tool(() => { expect run_refused("--wrong").exit_code == 2 })
}

test "the title can be chosen" with scenarios {
  with_tool(() => {
    expect run_command("in --title R&D").stdout.contains(">R&amp;D</text>")
  })
}

const sample_rows = """
  Col-0 | 1 | A | inversion | B C | C- B- | 1 | Ler-0
  Col-0 | 4 | D | repeat    | -   | D     | 1 | Ler-0
  """

test "--report gives a table in place of the map, and ignores the title" with scenarios {
  with_tool(() => {
    expect run_command("in --report") == CommandResult { stdout: table_of(sample_rows) }
    expect run_command("--report --title Ignored", input: "x: A B- A\ny: A+, B-, A\n")
      == CommandResult { stdout: table_of("") }
  })
}

test "an inversion that holds a segment read both ways is reported as moves" with scenarios {
  with_tool(() => {
    rows = """
      r | 1 | A  | move      | B | D- | 1 | v
      r | 3 | T  | inversion | C | C- | 1 | v
      r | 5 | T- | move      | D | B- | 1 | v
      """
    expect run_command("- --report --out -", input: "r: A B T C T- D E\nv: A D- T C- T- B- E\n")
      == CommandResult { stdout: table_of(rows) }
  })
}

test "--reference names the variety to compare with" with scenarios {
  with_tool(() => {
    input = "Ler-0: A C- B- D\nCvi-0: A C- B- D\nCol 0: A+ B C D\nBur-0: D- C- B- A-\n"
    rows = """
      Col 0 | 0 | - | inversion | A B C D | D- C- B- A- | 1 | Bur-0
      Col 0 | 1 | A | inversion | B C     | C- B-       | 2 | Ler-0:Cvi-0
      """
    expect run_command("--report --reference 'Col  0'", input)
      == CommandResult { stdout: table_of(rows) }
  })
}

test "--reference is refused for an unknown name, or without --report" with scenarios {
  with_tool(() => {
    write_file("table", "earlier")
    expect run_refused("in --report --reference col-0 -o table")
      == refusal(2, "there's no variety called 'col-0'")

    alone = run_refused("in --reference Col-0 -o table")
    expect alone.exit_code == 2 and alone.stderr.contains("--reference needs --report")
  })
}

test "a mistake in the input comes before an unknown reference" with scenarios {
  with_tool(() => {
    write_file("table", "earlier")
    expect run_refused("--report --reference z -o table", input: "x: A\ny:")
      == refusal(1, "line 2: 'y' has no segments")
    expect run_refused("--report --reference x", input: "# only a note\n\n")
      == refusal(1, "there are no varieties to draw")
  })
}

// Shortening names

const genes = """
  Chinese Spring: tel TraesCS1A02G000100 TraesCS1A02G000200 TraesCS1A02G000300 TraesCS1A02G000400
  Julius: tel TraesCS1A02G000100 TraesCS1A02G000200 TraesCS1A02G000300 TraesCS1A02G000400
  Norin 61: tel TraesCS1A02G000100 TraesCS1A02G000300- TraesCS1A02G000200- TraesCS1A02G000400
  Mace: tel TraesCS1A02G000200 TraesCS1A02G000300 TraesCS1A02G000400 TraesCS1A02G000400
  Lancer: tel TraesCS1A02G000100 TraesCS1A02G000300- TraesCS1A02G000200- TraesCS1A02G000400
  """

test "--short cuts the segments' names in a report" with scenarios {
  with_tool(() => {
    write_file("panel.txt", genes)
    rows = """
      Chinese Spring | 1 | tel     | deletion  | …000100         | -                 | 1 | Mace
      Chinese Spring | 2 | …000100 | inversion | …000200 …000300 | …000300- …000200- | 2 | Norin 61:Lancer
      Chinese Spring | 5 | …000400 | repeat    | -               | …000400           | 1 | Mace
      """
    expect run_command("panel.txt --report --short 6") == CommandResult { stdout: table_of(rows) }
  })
}

test "--short narrows a map, and leaves its title and varieties whole" with scenarios {
  with_tool(() => {
    write_file("panel.txt", genes)
    expect run_command("panel.txt --short 6 --out map.svg") == CommandResult {}
    svg = read_file("map.svg") else panic("the map was saved")
    expect reader.panes(svg).map(box => copy box.name)
      == ["tel", "…000100", "…000200", "…000300", "…000400"]
    expect reader.attribute(svg, "width")
      < reader.attribute(run_command("panel.txt").stdout, "width")
    expect svg.contains(">Plant genome strand map<") and svg.contains(">Norin 61, Lancer<")
  })
}

test "--short leaves a name whole if cutting it saves nothing, whatever its sign" with scenarios {
  with_tool(() => {
    input = """
      Landsberg erecta: FLC FRI1- PHYA2+ AT1G01010
      Columbia-0: FLC PHYA2- FRI1 AT1G01010
      Cape Verde Islands: FLC FRI1- PHYA2
      """
    rows = """
      Columbia-0 | 1 | FLC  | inversion | …YA2- FRI1 | FRI1- …YA2 | 2 | Landsberg erecta:Cape Verde Islands
      Columbia-0 | 3 | FRI1 | deletion  | …010       | -          | 1 | Cape Verde Islands
      """
    expect run_command("--report --short 3 --reference Columbia-0", input)
      == CommandResult { stdout: table_of(rows) }
  })
}

test "--short leaves names whole if they end alike" with scenarios {
  with_tool(() => {
    input = """
      x: tel TraesCS1A02G000100 TraesCS1A02G000200
      y: tel TraesCS1B02G000100 TraesCS1A02G000200-
      """
    rows = """
      x | 1 | tel                | deletion+insertion | TraesCS1A02G000100 | TraesCS1B02G000100 | 1 | y
      x | 2 | TraesCS1A02G000100 | inversion          | …000200            | …000200-           | 1 | y
      """
    expect run_command("--report --short 6", input) == CommandResult { stdout: table_of(rows) }
  })
}

test "--short counts a letter with its accents as one character" with scenarios {
  with_tool(() => {
    input = "x: re\u{301}gion cafe\u{301} pre\u{301}fe\u{301}re\u{301} сегмент\n"
      + "y: re\u{301}gion сегмент-\n"
    rows = """
      x | 1 | …ion               | deletion  | cafe\u{301} …e\u{301}re\u{301} | -     | 1 | y
      x | 3 | …e\u{301}re\u{301} | inversion | …ент                           | …ент- | 1 | y
      """
    expect run_command("--report --short 3", input) == CommandResult { stdout: table_of(rows) }
  })
}

test "--short can keep just one character" with scenarios {
  with_tool(() => {
    input = """
      x: chr4:100-200 Col-0#1#chr5 scaffold_7
      y: chr4:100-200 scaffold_7 scaffold_7
      z: scaffold_7
      """
    rows = """
      x | 0 | -  | deletion | …0 …5 | -  | 1 | z
      x | 1 | …0 | deletion | …5    | -  | 1 | y
      x | 3 | …7 | repeat   | -     | …7 | 1 | y
      """
    expect run_command("--report --short 1", input) == CommandResult { stdout: table_of(rows) }
  })
}

test "--short only takes a whole number from 1 up" with scenarios {
  command = "{each(Product.all).option} --short {each("0", "six", "-3", "2.5", "''", "")}"
  with_tool(() => {
    refused = run_refused(command, input: "x: A B\n")
    expect refused.exit_code == 2 and refused.stderr.contains("--short")
  })
}

test "--short doesn't cut a name in a message about a mistake" with scenarios {
  with_tool(() => {
    input = "x: TraesCS1A02G000100 TraesCS1A02G000200\ny: TraesCS1A02G000100 TraesCS1A02G000200--\n"
    problem = "in 'TraesCS1A02G000200--', expected a segment's name and then at most one + or -"
    expect run_refused("--short 6", input) == refusal(1, "line 2: {problem}")
  })
}

// Saving

test "--out saves what would have been printed" with scenarios {
  product = each(Product.all)
  with_tool(() => {
    expect run_command("in {product.option} --out saved") == CommandResult {}
    expect read_file("saved") == run_command("in {product.option} -o -").stdout
  })
}

test "a report replaces one that had another reference" with scenarios {
  with_tool(() => {
    expect run_command("in --report --reference Ler-0 --out table") == CommandResult {}
    expect run_command("--report --out table", input: sample) == CommandResult {}
    expect read_file("table") == table_of(sample_rows)
  })
}

test "whatever fails, a map or report is saved whole or not at all" with scenarios {
  product = each(Product.all)
  with_tool(() => {
    write_file("saved", "earlier")
    check_all_or_nothing("in {product.option} -o saved")
  })
}

test "a map or report that can't be written exits with 3" with scenarios {
  (product, source) = (each(Product.all), each("in", ""))
  with_tool(() => {
    unsaved = run_refused("{source} {product.option} --out missing/saved", input: "a: A B\n")
    expect unsaved.exit_code == 3 and unsaved.stderr.contains("can't write the {product.name}")
  })
}

test "a mistake in the input leaves an earlier map or report alone" with scenarios {
  product = each(Product.all)
  with_tool(() => {
    write_file("saved", "earlier")
    expect run_refused("{product.option} -o saved", input: "x").exit_code == 1
    expect run_refused("{product.option} --out saved", input: "a: A B\n\n# note\nb: A B–\n")
      == refusal(1, "line 4: 'B–' has a dash, but only a plain - after the name means backward")
  })
}

// Protecting the input from --out

fn expect_no_overwrite(product: Product, arguments: Str, input: Str = "") {
  expect run_refused("{product.option} {arguments}", input)
    == refusal(2, "--out names the input, which the {product.name} would overwrite")
}

test "the input isn't overwritten, whether it's named or piped in" with scenarios {
  product = each(Product.all)
  with_tool(() => {
    expect_no_overwrite(product, "in --out in")
    expect_no_overwrite(product, "in -o ./in")
    expect_no_overwrite(product, "-o in", input: sample)
  })
}

test "a file isn't overwritten when the input is an extract from it" with scenarios {
  with_tool(() => {
    write_file("panel.txt", "Col-0: A B C\nLer-0: A B- C\nCvi-0: A C\n")
    write_file("some.txt", "Col-0: A B C\nCvi-0: A C\n")
    expect_no_overwrite(:map, "some.txt --out panel.txt")
  })
}

test "a file isn't overwritten when it has just a comment of the input" with scenarios {
  with_tool(() => {
    write_file("new.txt", "# batch one\nx: A\n")
    write_file("old.txt", "  # batch one  \nold: B\n")
    expect_no_overwrite(:map, "new.txt --out old.txt")
  })
}

// What may be done to a file on its way in.
type Filter = unchanged | some_lines | reordered | joined_to_another | one_line_in_another

fn filtered(lines: [Str], filter: Filter, edit rng: random.Rng) -> Text {
  var kept = lines.map(line => "{line}")
  match filter {
    :unchanged => {}
    :some_lines => kept = samples.thinned(kept, edit rng)
    :reordered => rng.shuffle(edit kept)
    :joined_to_another => kept.insert(0, "other: A B")
    :one_line_in_another => kept = ["other: A B", "", copy kept[rng.below(kept.size)], "last: B"]
  }

  kept.join("\n")
}

test "however its lines arrive, a panel is never replaced, but an earlier map or report is" (
  small: SmallPanel,
  filter: Filter,
  is_from_windows: Bool,
  is_piped: Bool,
  product: Product,
  seed: u64,
) with scenarios {
  var rng = random.new(seed)
  plain = small.file()
  file = if is_from_windows { "\u{feff}{plain.replace("\n", "\r\n")}" } else { plain }
  extract = filtered(plain.lines(), filter, edit rng)
  (source, input) = if is_piped { ("", extract[..]) } else { ("extract", "") }
  with_tool(() => {
    write_file("in", file)
    write_file("extract", extract)
    expect_no_overwrite(product, "{source} -o in", input)

    expect run_command("in {product.option} -o saved") == CommandResult {}
    expect run_command("{source} {product.option} -o saved", input) == CommandResult {}
    expect read_file("saved") == run_command("{source} {product.option}", input).stdout
  })
}
